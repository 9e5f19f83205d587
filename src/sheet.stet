// Splits a CSV file into rows and cells, by whichever separator it was saved with.
import csv
import ./headings { Role, column_for, is_heading, role_of, saved_headings }
import ./mistakes { one_mistake }
import ./spelling { is_among, looks_blank }

// The file's cells, without its blank rows.
pub data Sheet { separator: csv.Separator, headings: Record, records: List<Record> }
pub data Record { number: Int, cells: List<Text> }

const leniency = csv.Leniency { trim_around_quotes: true }

// What each column is for, if the sheet is the grade's.
pub spec fn roles_in(sheet: Sheet) -> [Role] {
  sheet.headings.cells.map(heading => role_of(heading))
}

// `to_spread` has any headings of the school's own that the file is expected to have.
pub fn split_into_cells(text: Str, to_spread: [Text] = []) -> Sheet {
  lines = with_plain_line_endings(text)
  separator = separator_of(lines, to_spread)
  repaired = csv.repair(lines, separator, leniency)
  var reader = csv.reader(repaired, separator), records = List<Record>()
  while next_filled_row(edit reader) {
    records.push(Record { number: reader.row_number, cells: reader.row })
  }

  if records.is_empty() { fail one_mistake(1, "the file is empty") }
  headings = records.remove(0)
  Sheet { separator, headings, records }
}

// Every kind of line ending becomes LF, so that a stray CR can't join two rows or two names.
fn with_plain_line_endings(text: Str) -> Text {
  text.replace("\r\r\n", "\n").replace("\r\n", "\n").replace("\r", "\n")
}

fn next_filled_row(edit reader: csv.Reader) -> Bool {
  loop {
    has_row = reader.next() catch e { fail one_mistake(reader.row_number, "{e.kind.message()}") }
    if not has_row { return false }
    if reader.row.any(cell => not looks_blank(cell)) { return true }
  }
}

// A heading may hold a separator that isn't the file's, and "Teacher, name" even gives that one a
// name column. So the file's separator is the one that makes sense of every heading. If none does,
// the file will be refused, and the nearest gives the best message.
fn separator_of(text: Str, to_spread: [Text]) -> csv.Separator {
  likeliest = likeliest_separator(text)
  choices: List<csv.Separator> = [likeliest, '\t', ';', ',']
  var near = List<(csv.Separator, Int)>()
  for separator in choices {
    headings = headings_by(separator, text)
    if not headings.any(heading => column_for(heading) == :name) { continue }
    expected = headings.count(heading => makes_sense(heading, to_spread))
    if expected == headings.size { return separator }
    near.push((separator, expected))
  }

  // Of the three, a comma is the likeliest to be part of a heading.
  near.max_by(((separator, expected)) => (expected, separator != ','))?.0 else likeliest
}

// The headings of both files count, so that one which is given in the other's place is still split
// as it was saved, and is refused for the headings that it really has.
fn makes_sense(heading: Str, to_spread: [Text]) -> Bool {
  looks_blank(heading)
    or is_heading(heading)
    or is_among(heading, saved_headings)
    or is_among(heading, to_spread)
}

// There are none if the text can't be read with this separator.
fn headings_by(separator: csv.Separator, text: Str) -> List<Text> {
  repaired = csv.repair(text, separator, leniency)
  var reader = csv.reader(repaired, separator)
  has_row = next_filled_row(edit reader) catch _ { false }
  if has_row { reader.row } else { [] }
}

// Only the headings are looked at, since the cells below may be full of semicolons.
fn likeliest_separator(text: Str) -> csv.Separator {
  headings = text.split('\n').first_where(line => not looks_blank(line)) else return ','
  if headings.has(',') { return ',' }
  if headings.has('\t') { '\t' } else if headings.has(';') { ';' } else { ',' }
}
