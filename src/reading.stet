// Reading levels, on whichever scale the school uses.

pub table Scale | noun: Str {
  number        | "a number"
  letter        | "a letter"
  word          | "a word"
}

// On one scale, a stronger reader has a higher rank.
pub data Level { scale: Scale, rank: Int, label: Text }

type Score = Decimal(3)

table Word | rank: Int {
  low      | 0
  below    | 0
  middle   | 1
  medium   | 1
  on       | 1
  high     | 2
  above    | 2
}

pub fn parse(text: Str) -> Level? {
  if Score.read(text) is some(score) {
    return Level { scale: :number, rank: score.units, label: score.text().without_trailing_zeros() }
  }

  if text.size == 1 and text[0].is_letter() {
    label = text.upper_ascii()
    return Level { scale: :letter, rank: Int(label[0]), label }
  }

  word = try Word.from_name(text.lower_ascii())
  Level { scale: :word, rank: word.rank, label: word.name }
}

// A run of neighboring levels that's spread over the classes as one.
pub data Band { lowest: Level, highest: Level }

pub fn Band.has(self, level: Level) -> Bool { @lowest.rank <= level.rank <= @highest.rank }

pub fn Band.label(self) -> Text {
  if @lowest.rank == @highest.rank { @lowest.label } else { "{@lowest.label} to {@highest.label}" }
}

const max_bands = 5

// Takes each child's level. On a fine scale few children share a level, so spreading each level by
// itself could still put all the weakest readers in one class. Such a scale is cut into bands of
// about equal size.
pub fn bands(levels: [Level]) -> List<Band> {
  sorted = levels.sorted_by(level => level.rank)
  is_fine = Set.of(levels.map(level => level.rank)).size > max_bands
  var bands = List<Band>(), below = 0, last_part = -1
  for same in sorted.chunks_by(level => level.rank) {
    // The part of the grade, from the weakest readers up, that this level's middle child is in.
    part = (below + same.size / 2) * max_bands / levels.size
    if is_fine and part == last_part {
      bands[bands.size - 1].highest = same[0]
    } else {
      bands.push(Band { lowest: same[0], highest: same[0] })
    }

    below += same.size
    last_part = part
  }

  bands
}
