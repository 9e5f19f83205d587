// The file of saved lists, which has a name and a class for each child.
import csv
import ./grade { Child, Class, Earlier }
import ./headings { doubled_heading, is_heading, missing_heading, saved_headings, unknown_heading }
import ./mistakes { Mistake, stop_at }
import ./names { NameCell, class_called, index_names, is_called }
import ./placement { Placement }
import ./sheet { Sheet, split_into_cells }
import ./slips { Field }
import ./spelling { key_of, looks_blank, tidy }

part saved_lists_proof

pub fn as_csv(placement: Placement) -> Text {
  var writer = csv.Writer.for_programs(',', line_ending: :lf)
  writer.write_row(saved_headings)
  for at, child in placement.grade.children {
    writer.write_row([child.name, placement.grade.classes[placement.class_of[at]].name])
  }

  // Without a byte-order mark, Excel would garble the accents, and so change the children's names.
  text = writer.take_text()
  if text.is_ascii() { text } else { "\u{feff}{text}" }
}

// Whether a file has just the two headings of saved lists, and nothing that isn't under them. Its
// children and classes may be anyone, and in any encoding that has ASCII in it.
pub fn holds_only_lists(contents: [u8]) -> Bool {
  sheet = split_into_cells(contents.utf8_lossy()) catch _ { return false }
  columns = find_columns(sheet) catch _ { return false }
  for record in sheet.records {
    for at, cell in record.cells {
      if at != columns.name and at != columns.class and not looks_blank(cell) { return false }
    }
  }

  true
}

// Fails with as many mistakes as it can find, as reading the grade does.
pub fn read(text: Str, children: [Child], classes: [Class]) -> Earlier {
  claim if succeeds {
    split_into_cells(text) returns sheet
      and read_rows(sheet) returns rows
      and are_rows_of(sheet, rows)
      and says_just_what_rows_do(result, rows, children, classes)
  }

  earlier_from_rows(read_rows(split_into_cells(text)), children, classes)
}

// Where the two columns are. Any others have no heading.
data Columns { name: Size, class: Size }

fn find_columns(sheet: Sheet) -> Columns {
  claim if succeeds { are_columns_of(sheet, result) }

  keys = sheet.headings.cells.map(heading => key_of(heading))
  (name, class) = (keys.find("name"), keys.find("class"))
  var problems = List<Text>()
  for at, heading in sheet.headings.cells {
    invariant if problems.is_empty() {
      every done in 0..at {
        done == name or done == class or tidy(sheet.headings.cells[done]) == ""
      }
    }

    if at == name or at == class or tidy(heading).is_empty() { continue }
    problems.push(
      if saved_headings.has(keys[at]) {
        doubled_heading(keys[at])
      } else {
        unknown_heading(heading, saved_headings)
      }
    )
  }

  if name is none { problems.push(missing_heading("name")) }
  if class is none { problems.push(missing_heading("class")) }
  stop_at(problems.map(message => Mistake { row: sheet.headings.number, message }))
  Columns {
    name: name else panic("a missing column is a mistake"),
    class: class else panic("a missing column is a mistake"),
  }
}

// A row's two cells, as they were typed.
data Row { number: Int, name: Text, class: Text }

fn read_rows(sheet: Sheet) -> List<Row> {
  claim if succeeds { are_rows_of(sheet, result) }
  claim if succeeds {
    every row in result { not is_heading(tidy(row.name)) }
  }

  columns = find_columns(sheet)
  var fields = List.filled(sheet.headings.cells.size, Field { heading: "", content: :nothing })
  fields[columns.name] = Field { heading: "name", content: :words }

  // A class's name may be anything, and a ditto mark that isn't one is an unknown class anyway.
  fields[columns.class] = Field { heading: "class", content: :anything }

  // A row that only looks like headings has an unknown class, unless it's really a child's.
  slips.check_rows(sheet, fields, columns.name, _ => false)
  sheet.records.map(record => Row {
    number: record.number,
    name: record.cells[columns.name],
    class: record.cells[columns.class],
  })
}

fn earlier_from_rows(rows: [Row], children: [Child], classes: [Class]) -> Earlier {
  claim if succeeds { says_just_what_rows_do(result, rows, children, classes) }

  var mistakes = List<Mistake>()
  names = rows.map(row => NameCell { row: row.number, name: tidy(row.name) })
  row_of = index_names(names, edit mistakes)
  listed = read_listed_classes(rows, classes, edit mistakes)
  stop_at(mistakes)

  keys = children.map(child => key_of(child.name))
  class_of = keys.map(key => class_for(key, row_of, listed))
  prove every at, class in class_of { is_class_for(keys[at], rows, classes, class) }

  departed = rows.map(row => tidy(row.name)).filter(name => not keys.has(key_of(name)))
  Earlier { class_of, departed }
}

fn class_for(key: Str, row_of: Map<Text, Size>, listed: [Size?]) -> Size? {
  listed[try row_of.get(key)]
}

// Each row's class, or none if it's blank.
fn read_listed_classes(rows: [Row], classes: [Class], edit mistakes: List<Mistake>) -> List<Size?> {
  claim result.size == rows.size and mistakes.size >= old mistakes.size
  claim if mistakes.is_empty() {
    every at, row in rows { is_class_on(row, classes, result[at]) }
  }

  var listed = List<Size?>()
  for row in rows {
    name = tidy(row.class)
    listed.push(
      if name.is_empty() {
        none
      } else {
        class_called(name, row.number, "class", classes, edit mistakes)
      }
    )
  }

  listed
}
