// The school's own columns, such as gender, which --spread names to have them spread over the
// classes. Any column could hold requests, so none is ever spread on a guess.
import ./grade { SpreadColumn }
import ./headings { Column, doubled_heading, is_heading, role_of, unknown_heading }
import ./mistakes { Mistake }
import ./sheet { Sheet, roles_in }
import ./slips
import ./spelling { is_among, key_of, tidy }

part spread_proof

// Why a column whose heading isn't known can't be spread, if it can't. `to_spread` has the headings
// that --spread names.
pub fn problem_with_heading(sheet: Sheet, at: Size, to_spread: [Text]) -> Text? {
  claim if result is none { is_named(sheet.headings.cells[at], to_spread) }

  if slips.problem_with_heading(sheet, at) is some(problem) { return problem }

  heading = tidy(sheet.headings.cells[at])
  key = key_of(heading)
  if sheet.headings.cells[..at].first_where(earlier => key_of(earlier) == key) is some(earlier) {
    return doubled_heading(earlier)
  }

  if is_among(heading, to_spread) { return none }
  unknown_heading(heading, Column.all.map(column => column.heading))
    + "; correct it, remove the column, or use --spread to spread it over the classes"
}

// Why --spread can't name this heading, if it can't.
pub fn problem_with_naming(named: Str, sheet: Sheet) -> Text? {
  claim if result is none { has_spread_column(sheet, named) }

  if is_heading(named) {
    return "--spread can't name \"{tidy(named)}\", since it's one of the known headings"
  }

  own = sheet.headings.cells.filter(heading => role_of(heading) is :spread)
  if is_among(named, own.map(heading => tidy(heading))) { return none }
  "--spread names \"{tidy(named)}\", but there's no such column"
}

const max_values = 20

// Every row has to have a cell for each heading.
pub fn read_columns(sheet: Sheet, edit mistakes: List<Mistake>) -> List<SpreadColumn> {
  claim every at, role in roles_in(sheet) {
    if role is :spread { is_read_into(result, sheet, at) }
  }

  claim every column in result {
    any at, role in roles_in(sheet) { role is :spread and is_column_of(sheet, at, column) }
  }

  roles = sheet.headings.cells.map(heading => role_of(heading))
  columns = List
    .filled_by(roles.size, at => Size(at))
    .filter(at => roles[at] is :spread)
    .map(at => read_column(sheet, at))
  for column in columns {
    if problem_with_values(column) is some(message) {
      mistakes.push(Mistake { row: sheet.headings.number, message })
    }
  }

  columns
}

fn problem_with_values(column: SpreadColumn) -> Text? {
  count = column.values().size
  if count <= max_values { return none }
  "the \"{column.heading}\" column has {count} different values"
    + ", but at most {max_values} can be spread"
}

// Each value is spelled as it first appears in the column.
fn read_column(sheet: Sheet, at: Size) -> SpreadColumn {
  claim is_column_of(sheet, at, result)

  var spellings = Map<Text, Text>(), value_of = List<Text?>()
  for record in sheet.records {
    value = tidy(record.cells[at])
    if value.is_empty() {
      value_of.push(none)
    } else {
      value_of.push(spellings.get_or_insert(key_of(value), value))
    }
  }

  SpreadColumn { heading: tidy(sheet.headings.cells[at]), value_of }
}
