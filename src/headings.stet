// The headings that the program knows.
import ./spelling { key_of, tidy }

// The columns of the grade's file.
pub table Column | heading: Str {
  name           | "name"
  reading        | "reading"
  support        | "support"
  friends        | "friends"
  together       | "together"
  apart          | "apart"
  place_in       | "place in"
  keep_out_of    | "keep out of"
  notes          | "notes"
}

pub fn column_for(heading: Str) -> Column? {
  key = key_of(heading)
  Column.all.first_where(column => column.heading == key)
}

pub fn is_heading(text: Str) -> Bool { column_for(text) is not none }

// What a heading makes of its column in the grade's file. One that isn't known can only be spread,
// and --spread has to name it. Spreadsheets often leave unheaded columns at the right.
pub type Role = known(Column) | spread | unheaded

pub fn role_of(heading: Str) -> Role {
  claim every column: Column {
    (result == :known(column)) == (column_for(heading) == column)
  }

  claim result is :known(_) or (result == :unheaded) == (tidy(heading) == "")

  if column_for(heading) is some(column) { return :known(column) }
  if tidy(heading).is_empty() { :unheaded } else { :spread }
}

pub const saved_headings: List<Text> = ["name", "class"]

// What can be wrong with the headings of either file.

pub fn unknown_heading(heading: Str, known: [Text]) -> Text {
  "\"{tidy(heading)}\" isn't one of the headings: {known.join(", ")}"
}

pub fn doubled_heading(heading: Str) -> Text { "there are two \"{tidy(heading)}\" columns" }

pub fn missing_heading(heading: Str) -> Text { "there's no \"{heading}\" column" }
