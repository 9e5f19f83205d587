// Reading levels, on whichever scale the school uses.

pub table Scale | noun: Str {
  number        | "a number"
  letter        | "a letter"
  word          | "a word"
}

// On one scale, a stronger reader has a higher rank.
pub data Level { scale: Scale, rank: Int, label: Text }

type Score = Decimal(3)

table Word | rank: Int {
  low      | 0
  below    | 0
  middle   | 1
  medium   | 1
  on       | 1
  high     | 2
  above    | 2
}

pub fn parse(text: Str) -> Level? {
  if Score.read(text) is some(score) {
    return Level { scale: :number, rank: score.units, label: score.text().without_trailing_zeros() }
  }

  if text.size == 1 and text[0].is_letter() {
    label = text.upper_ascii()
    return Level { scale: :letter, rank: Int(label[0]), label }
  }

  word = try Word.from_name(text.lower_ascii())
  Level { scale: :word, rank: word.rank, label: word.name }
}

// A run of neighboring levels that's spread over the classes as one.
pub data Band { lowest: Level, highest: Level }

pub fn Band.has(self, level: Level) -> Bool { @lowest.rank <= level.rank <= @highest.rank }

pub fn Band.label(self) -> Text {
  if @lowest.rank == @highest.rank { @lowest.label } else { "{@lowest.label} to {@highest.label}" }
}

const max_bands = 5

// Takes each child's level. On a fine scale few children share a level, so spreading each level by
// itself could still put all the weakest readers in one class. Such a scale is cut into bands whose
// sizes are as near to equal as its levels allow.
pub fn bands(levels: [Level]) -> List<Band> {
  sorted = levels.sorted_by(level => level.rank)
  var distinct = List<Level>(), below: List<Int> = [0]
  for same in sorted.chunks_by(level => level.rank) {
    below.push(below[distinct.size] + same.size)
    distinct.push(same[0])
  }

  if distinct.size <= max_bands {
    return distinct.map(level => Band { lowest: level, highest: level })
  }

  cuts = evenest_cuts(below)
  List.filled_by(max_bands, at => {
    Band { lowest: distinct[cuts[at]], highest: distinct[cuts[at + 1] - 1] }
  })
}

// Bands for the levels from some level up. The cuts are where each begins, and where the last ends.
data Banding { cuts: List<Size>, squares: Int }

// The cuts for which the squares of the bands' sizes add up to the least, and of those, the lowest.
// `below` has the number of children below each level, and then the number in all.
fn evenest_cuts(below: [Int]) -> List<Size> {
  top = below.size - 1

  // The best banding from each level up, with one band at first and then with one more each time.
  var best = List.filled_by(top, start => {
    Banding { cuts: [start, top], squares: (below[top] - below[start]).pow(2) }
  })

  for _ in 1..max_bands {
    best = List.filled_by(best.size - 1, start => with_band_from(start, best, below))
  }

  best[0].cuts
}

// The best banding that has one band from `start`, and then one of these.
fn with_band_from(start: Size, higher: [Banding], below: [Int]) -> Banding {
  rests = higher[start + 1..]
  totals = rests.map(rest => (below[rest.cuts[0]] - below[start]).pow(2) + rest.squares)
  first_best = totals.find_min_by(total => total) else panic("there's a level above the start")
  Banding { cuts: [start] + rests[first_best].cuts, squares: totals[first_best] }
}
