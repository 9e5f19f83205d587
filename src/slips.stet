// Finds the slips that would cost a child or a request though the file is still valid CSV: stray
// quotes, ditto marks, cells that have no heading, and a second row of headings.
import csv
import unicode
import ./headings { is_heading }
import ./mistakes { Mistake, stop_at }
import ./sheet { Record, Sheet }
import ./spelling { items_in, need_separators, tidy }

// What a column holds, which decides what's a slip in it.
pub type Content =
  | nothing     // It has no heading.
  | references  // Names of children or classes, each of which will be looked up.
  | words       // A name, a level or some needs.
  | value       // One value, which is the whole cell.
  | anything

pub data Field { heading: Text, content: Content }

// Fails with every row's slips. There's a field for each of the sheet's columns. A row repeats the
// headings if it has a known one for its name, or if the caller says that it looks like them.
pub fn check_rows(
  sheet: Sheet,
  fields: [Field],
  name_at: Size,
  looks_like_headings: fn(Record) -> Bool,
) {
  require name_at < fields.size
  claim if succeeds {
    every record in sheet.records {
      fits(record, fields) and not is_heading(tidy(record.cells[name_at]))
    }
  }

  var mistakes = List<Mistake>()
  for record in sheet.records {
    has_heading_for_name = record.cells.get(name_at) is some(name) and is_heading(tidy(name))
    problems: List<Text> = if has_heading_for_name or looks_like_headings(record) {
      [repeated_headings]
    } else {
      problems_with_row(record, fields, sheet.separator)
    }

    mistakes += problems.map(message => Mistake { row: record.number, message })
  }

  stop_at(mistakes)
}

// The row has a cell for each column, and those that have no heading are blank.
pub spec fn fits(record: Record, fields: [Field]) -> Bool {
  record.cells.size == fields.size and every at, cell in record.cells {
    if fields[at].content == :nothing { tidy(cell) == "" }
  }
}

const repeated_headings = "it seems to repeat the headings"
  + "; keep one row of them, with every child's cells in its order"

fn problems_with_row(record: Record, fields: [Field], separator: csv.Separator) -> List<Text> {
  claim if result.is_empty() { fits(record, fields) }

  if record.cells.size != fields.size {
    count = record.cells.size.with_noun("cell", "cells")
    return ["it has {count}, but the row of headings has {fields.size}"]
  }

  var problems = List<Text>()
  for at, cell in record.cells {
    if problem_with_cell(cell, at, fields, separator) is some(problem) { problems.push(problem) }
  }

  problems
}

fn problem_with_cell(cell: Str, at: Size, fields: [Field], separator: csv.Separator) -> Text? {
  claim if result is none and fields[at].content == :nothing { tidy(cell) == "" }

  Field { heading, content } = fields[at]
  if content == :nothing {
    return if tidy(cell).is_empty() { none } else { "\"{tidy(cell)}\" has no heading above it" }
  }

  if not content.exposes_swallowed_rows(separator)
      and may_hide_rows(cell, separator, at, fields.size) {
    return "the cell under {heading} {runs_on}"
  }

  if not content.refuses_as_ditto(cell) { return none }
  "the cell under {heading} has a ditto mark; write out what it stands for"
}

// A heading of the school's own can hide rows, or be a ditto mark, just as a cell can.
pub fn problem_with_heading(sheet: Sheet, at: Size) -> Text? {
  headings = sheet.headings.cells
  if may_hide_rows(headings[at], sheet.separator, at, headings.size) {
    return "the heading of column {at + 1} {runs_on}"
  }

  if not is_ditto(headings[at]) { return none }
  "the heading of column {at + 1} is a ditto mark; give each column a heading of its own"
}

// Stray quotes

const runs_on = "seems to run on into the rows below"
  + "; remove any stray \" or ditto mark, or put the cell's text on one line"

// A row that's swallowed by a cell of names keeps its commas, so it shows up as an unknown child or
// class. Semicolons and tabs don't stay in a name, so there it could pass for a request.
fn Content.exposes_swallowed_rows(self, separator: csv.Separator) -> Bool {
  self == :references and separator == ','
}

// Two stray quotes in one column, such as ditto marks, are valid CSV for one cell that holds all
// that's between them. So a cell of several lines is only trusted if it doesn't look like rows.
fn may_hide_rows(cell: Str, separator: csv.Separator, column: Size, column_count: Size) -> Bool {
  lines = cell.trim_chars(" ").split('\n').list()
  if lines.size == 1 { return false }

  counts = lines.map(line => line.bytes.count(byte => byte == separator))
  last = lines.size - 1

  // Either row may have cells to spare, since a quote is usually opened for a separator.
  joins_two_rows = counts[0] >= column_count - 1 - column and counts[last] >= column

  // These two still show when a row with a stray quote also has too few cells.
  holds_a_row = counts[1..last].has(column_count - 1)
  has_ditto_mark = lines[0].bytes.first() == separator or lines[last].bytes.last() == separator
  joins_two_rows or holds_a_row or has_ditto_mark
}

// Ditto marks

fn Content.refuses_as_ditto(self, cell: Str) -> Bool {
  match self {
    :references | :words => items_in(cell, need_separators).any(item => is_ditto(item))
    :value => is_ditto(cell)
    :nothing | :anything => false
  }
}

// The last two are the double prime and Unicode's own ditto mark.
const quote_marks = "\"'‘’“”„\u{2033}\u{3003}"

// A spreadsheet saves a ditto mark as sound CSV, so it swallows nothing, but it isn't a name or a
// need.
fn is_ditto(item: Str) -> Bool {
  chars = item.char_list()
  chars.any(char => quote_marks.char_list().has(char))
    and not chars.any(char => unicode.is_letter(char) or unicode.is_digit(char))
}
