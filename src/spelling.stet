// Says which texts match, for names, classes, needs, values and headings alike, and splits a cell
// into the texts that it lists.
import unicode

// Whether there's nothing to see. Pasted text often has zero-width spaces and the like.
pub fn looks_blank(text: Str) -> Bool {
  text.chars.all(char => char.is_space() or unicode.is_default_ignorable(char))
}

// Trims the text, and makes each run of whitespace inside it one space.
pub fn tidy(text: Str) -> Text {
  if looks_blank(text) { return "" }
  var spaced = ""
  for char in text.chars {
    spaced.push_char(if char.is_space() { ' ' } else { char })
  }

  spaced.words().list().join(" ")
}

// Texts have the same key if they differ only in case, spacing, invisible characters, or how an
// accent, an apostrophe or a hyphen was typed.
pub fn key_of(text: Str) -> Text {
  var plain = ""
  for char in text.chars {
    if not unicode.is_default_ignorable(char) { plain.push_char(plain_form(char)) }
  }

  unicode.name_key(tidy(plain))
}

fn plain_form(char: Char) -> Char {
  match char {
    '‘' | '’' | '\u{2bc}' => '\''
    '\u{2010}'..='\u{2014}' => '-'
    else => char
  }
}

pub fn is_among(text: Str, others: [Text]) -> Bool {
  key = key_of(text)
  others.any(other => key_of(other) == key)
}

const name_separators = ascii_set(";\n")  // A name may have a comma in it, as in "Lee, Bo".
pub const need_separators = ascii_set(";,\n")

pub fn names_in(cell: Str) -> List<Text> { items_in(cell, name_separators) }

pub fn items_in(cell: Str, separators: AsciiSet) -> List<Text> {
  cell.split_in(separators).map(item => tidy(item)).filter(item => not item.is_empty())
}
