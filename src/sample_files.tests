// What the tests of reading files share.
import random
import unicode
import ./grade { SpreadColumn, Class }
import ./roster

pub fn three_classes() -> List<Class> {
  ["Ms Ito", "Ray, Mr", "Class 3"].map(name => Class { name, limit: 9 })
}

pub fn mistakes_in(text: Str, spread: [Text] = []) -> List<Text> {
  _ = roster.read(text, three_classes(), spread) catch e {
    return e.all.map(mistake => "{mistake.row}: {mistake.message}")
  }

  []
}

// Zero-width spaces and joiners, a byte-order mark, a soft hyphen, a variation selector and a
// filler.
pub const invisible = "\u{200b}\u{200c}\u{200d}\u{2060}\u{feff}\u{ad}\u{fe0f}\u{3164}"

// The text as another keyboard, or a paste from elsewhere, might give it.
pub fn retyped(text: Str, seed: Int) -> Text {
  var rng = random.new(seed), out = ""
  for char in text.chars {
    alike: Text = match char {
      '\'' => "'‘’\u{2bc}"
      '-' => "-\u{2010}\u{2011}–"
      ' ' => " \u{a0}\u{2009}"
      else => "{char}{unicode.upper_char(char)}"
    }

    out.push_char(rng.choice(alike.char_list()) else panic("there's a choice"))
    if rng.chance(0.2) {
      out.push_char(rng.choice(invisible.char_list()) else panic("there's a choice"))
    }
  }

  out
}

pub fn spread_columns_in(text: Str, spread: [Text]) -> List<SpreadColumn> {
  roster.read(text, three_classes(), spread).spread_columns
}

pub fn spread_column(heading: Str, values: [Str]) -> SpreadColumn {
  value_of = values.map(value => if value == "" { none } else { some("{value}") })
  SpreadColumn { heading, value_of }
}
