// Checks the headings and rows of the grade's file, and files each cell under its known heading.
import ./headings {
  Column, Role, column_for, doubled_heading, is_heading, missing_heading, role_of,
}
import ./mistakes { Mistake, one_mistake, stop_at }
import ./names { NameCell }
import ./sheet { Record, Sheet, roles_in }
import ./slips { Content, Field }
import ./spelling { is_among, items_in, looks_blank, tidy }
import ./spread

pub type Row { pub readonly number: Int, cells: Map<Column, Text> }

pub fn Row.cell(self, column: Column) -> Str { @cells.get(column) else "" }

pub fn Row.name_cell(self) -> NameCell { NameCell { row: @number, name: tidy(@cell(:name)) } }

// `to_spread` has the headings that --spread names.
pub fn read_rows(sheet: Sheet, to_spread: [Text]) -> List<Row> {
  claim if succeeds { are_rows_of(sheet, result) }
  claim if succeeds { roles_in(sheet).has(:known(:name)) }
  claim if succeeds { spread.names_just_spread_columns(to_spread, sheet) }

  claim if succeeds {
    every row in result { not is_heading(tidy(row.cell(:name))) }
  }

  roles = read_headings(sheet, to_spread)
  if sheet.records.is_empty() {
    fail one_mistake(sheet.headings.number, "there are no children below the headings")
  }

  fields = sheet.headings.cells.map(heading => field_for(role_of(heading), heading))
  name_at = roles.find(:known(:name)) else panic("there's a name column")
  slips.check_rows(sheet, fields, name_at, record => {
    looks_like_headings(record, roles, sheet.headings.cells)
  })

  sheet.records.map(record => row_of(record, roles))
}

fn read_headings(sheet: Sheet, to_spread: [Text]) -> List<Role> {
  claim if succeeds { result == roles_in(sheet) and are_distinct(result) }
  claim if succeeds { result.has(:known(:name)) }
  claim if succeeds { spread.names_just_spread_columns(to_spread, sheet) }

  row = sheet.headings.number
  var roles = List<Role>(), mistakes = List<Mistake>()
  for at, heading in sheet.headings.cells {
    invariant if mistakes.is_empty() { are_distinct(roles) }
    invariant if mistakes.is_empty() {
      every done, role in roles {
        if role is :spread { spread.is_named(sheet.headings.cells[done], to_spread) }
      }
    }

    role = role_of(heading)
    problem: Text? = match role {
      :known(column) if roles.has(role) => doubled_heading(column.heading)
      :spread => spread.problem_with_heading(sheet, at, to_spread)
      else => none
    }

    if problem is some(message) { mistakes.push(Mistake { row, message }) }
    roles.push(role)
  }

  if not roles.has(:known(:name)) {
    mistakes.push(Mistake { row, message: missing_heading("name") })
  }

  problems = to_spread.filter_map(named => spread.problem_with_naming(named, sheet))
  stop_at(mistakes + Set.of(problems).map(message => Mistake { row, message }))
  roles
}

fn field_for(role: Role, heading: Str) -> Field {
  claim if role is :unheaded { result.content == :nothing }

  match role {
    :known(column) => Field { heading: column.heading, content: content_of(column) }
    :spread => Field { heading: tidy(heading), content: :value }
    :unheaded => Field { heading: "", content: :nothing }
  }
}

table content_of(column: Column) -> Content {
  :name or :reading or :support   => :words
  :friends or :together or :apart => :references
  :place_in or :keep_out_of       => :references
  :notes                          => :anything
}

fn row_of(record: Record, roles: [Role]) -> Row {
  claim if record.cells.size == roles.size and are_distinct(roles) {
    has_known_cells(result, record, roles)
  }

  var row = Row { number: record.number, cells: Map() }
  for at, cell in record.cells {
    if roles[at] is :known(column) { row.cells[column] = cell }
  }

  row
}

// A sheet that's pasted below another may have other columns, or another separator. So a row of
// nothing but headings counts too, even if none of them falls in the name column by itself.
fn looks_like_headings(record: Record, roles: [Role], headings: [Text]) -> Bool {
  items = record.cells.flat_map(cell => items_in(cell, cell_separators))
  if not items.any(item => column_for(item) == :name) { return false }
  if items.all(item => is_heading_in(headings, item)) { return true }

  // A school that has columns of its own may have others again in a second sheet. So there, one
  // heading is enough, unless it's a note.
  if not roles.has(:spread) { return false }
  for at, cell in record.cells {
    if roles.get(at) is not some(:known(:notes)) and is_heading_in(headings, cell) { return true }
  }

  false
}

// Whether it's a known heading, or one of this file's own.
fn is_heading_in(headings: [Text], text: Str) -> Bool {
  is_heading(text) or (not looks_blank(text) and is_among(text, headings))
}

const cell_separators = ascii_set(",;\t")

// What it means for the cells to be filed

// The rows hold the cells of the sheet's known columns, each under its heading, and nothing else.
pub spec fn are_rows_of(sheet: Sheet, rows: [Row]) -> Bool {
  rows.size == sheet.records.size
    and every at, row in rows { is_filed(sheet.records[at], roles_in(sheet), row) }
}

spec fn is_filed(record: Record, roles: [Role], row: Row) -> Bool {
  has_known_cells(row, record, roles) and every at, cell in record.cells {
    if roles[at] is :unheaded { tidy(cell) == "" }
  }
}

spec fn has_known_cells(row: Row, record: Record, roles: [Role]) -> Bool {
  record.cells.size == roles.size
    and (every at, cell in record.cells {
      if roles[at] is :known(column) { row.cell(column) == cell }
    })
    and every column: Column { roles.has(:known(column)) or row.cell(column) == "" }
}

spec fn are_distinct(roles: [Role]) -> Bool {
  every later, role in roles { role is not :known(_) or not roles[..later].has(role) }
}
