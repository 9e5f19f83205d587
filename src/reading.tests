import random

fn levels_in(text: Str) -> List<Level> {
  text.words().map(word => parse(word) else panic("{word} is a level"))
}

fn band_labels(text: Str) -> Text { bands(levels_in(text)).map(band => band.label()).join(", ") }

test band_labels {
  ""                      => ""
  "10 9 2.50 2.5"         => "2.5, 9, 10"
  "m C c"                 => "C, M"
  "High low on middle"    => "low, on, high"
  "1 1 1 1 1 1 1 2 3 4 5" => "1, 2, 3, 4, 5"
  "a b c d e f g h i j"   => "A to B, C to D, E to F, G to H, I to J"
  "1 2 3 4 4 4 4 5 6 7"   => "1, 2 to 3, 4, 5, 6 to 7"
}

expect parse(each("good", "3?", "AB", "é")) is none

test "each child is in exactly one of at most five bands" (scores: List<u8>) {
  levels = levels_in(scores.map(score => "{score}").join(" "))
  all = bands(levels)
  expect all.size <= 5
  expect levels.all(level => all.count(band => band.has(level)) == 1)
}

test "one odd level doesn't hide the weakest readers in a large band" {
  counts = [("1", 8), ("2", 22), ("3", 39), ("3.5", 1), ("4", 22), ("5", 8)]
  expect band_labels(counts.map(((level, count)) => "{level} ".repeat(count)).join(""))
    == "1, 2, 3, 3.5 to 4, 5"
}

// The slow model: the bands' sizes, for every way to cut these levels' counts into so many bands.
fn every_banding(counts: [Int], band_count: Int) -> List<List<Int>> {
  if band_count == 1 { return [[counts.sum()]] }
  var all = List<List<Int>>()
  for cut in 1..counts.size {
    all += every_banding(counts[cut..], band_count - 1).map(rest => [counts[..cut].sum()] + rest)
  }

  all
}

test "of all the ways to make five bands, it takes the evenest, and then the lowest" (seed: u32) {
  var rng = random.new(seed)
  most = each(2, 5, 40)  // Small counts make many ties.
  counts = List.filled_by(rng.between(1, 12), _ => rng.between(1, most))
  var levels = levels_in(List.filled_by(counts.size, at => "{at} ".repeat(counts[at])).join(""))
  rng.shuffle(edit levels)

  ranked =
    every_banding(counts, min(counts.size, 5)).map(sizes => (sizes.sum(size => size * size), sizes))
  expect bands(levels).map(band => levels.count(level => band.has(level))) == ranked.min()?.1
}
