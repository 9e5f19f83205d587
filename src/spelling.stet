// Says which texts match, for names, classes, needs, values and headings alike.
import unicode

// Whether there's nothing to see. Pasted text often has zero-width spaces and the like.
pub fn looks_blank(text: Str) -> Bool {
  text.chars.all(char => char.is_space() or unicode.is_default_ignorable(char))
}

// Trims the text, and makes each run of whitespace inside it one space.
pub fn tidy(text: Str) -> Text {
  if looks_blank(text) { return "" }
  var spaced = ""
  for char in text.chars {
    spaced.push_char(if char.is_space() { ' ' } else { char })
  }

  spaced.words().list().join(" ")
}

// Texts have the same key if they differ only in case, spacing, invisible characters, or how an
// accent, an apostrophe or a hyphen was typed.
pub fn key_of(text: Str) -> Text {
  var plain = ""
  for char in text.chars {
    if not unicode.is_default_ignorable(char) { plain.push_char(plain_form(char)) }
  }

  unicode.name_key(tidy(plain))
}

fn plain_form(char: Char) -> Char {
  match char {
    '‘' | '’' | '\u{2bc}' => '\''
    '\u{2010}'..='\u{2014}' => '-'
    else => char
  }
}

pub fn is_among(text: Str, others: [Text]) -> Bool {
  key = key_of(text)
  others.any(other => key_of(other) == key)
}
