// The headings that the program knows.
import ./spelling { key_of }

pub table Column | heading: Str {
  name           | "name"
  reading        | "reading"
  support        | "support"
  friends        | "friends"
  together       | "together"
  apart          | "apart"
  place_in       | "place in"
  keep_out_of    | "keep out of"
  notes          | "notes"
  class          | "class"
}

pub fn column_for(heading: Str) -> Column? {
  key = key_of(heading)
  Column.all.first_where(column => column.heading == key)
}

// Only the grade's headings count, since a child may be called Class.
pub fn is_heading(text: Str) -> Bool { column_for(text) is some(column) and column != :class }
