// The file of saved lists, which has a name and a class for each child.
part of roster

pub fn lists_as_csv(placement: Placement) -> Text {
  var writer = csv.Writer.for_programs(',', line_ending: :lf)
  writer.write_row(["name", "class"])
  for at, child in placement.grade.children {
    writer.write_row([child.name, placement.grade.classes[placement.class_of[at]].name])
  }

  // Without a byte-order mark, Excel would garble the accents, and so change the children's names.
  text = writer.take_text()
  if text.is_ascii() { text } else { "\u{feff}{text}" }
}

// Fails with as many mistakes as it can find, as reading the grade does.
pub fn read_lists(text: Str, children: [Child], classes: [Class]) -> Earlier {
  claim if succeeds {
    split_into_cells(text) returns sheet
      and read_rows(sheet, :lists) returns rows
      and fits_kind(roles_in(sheet, :lists), :lists)
      and are_rows_of(sheet, :lists, rows)
      and says_just_what_rows_do(result, rows, children, classes)
  }

  earlier_from_rows(read_rows(split_into_cells(text), :lists), children, classes)
}

fn earlier_from_rows(rows: [Row], children: [Child], classes: [Class]) -> Earlier {
  claim if succeeds { says_just_what_rows_do(result, rows, children, classes) }

  var mistakes = List<Mistake>()
  row_of = index_names(rows.map(row => row.name_cell()), edit mistakes)
  listed = read_listed_classes(rows, classes, edit mistakes)
  stop_at(mistakes)

  keys = children.map(child => key_of(child.name))
  class_of = keys.map(key => class_for(key, row_of, listed))
  prove every at, class in class_of { is_class_for(keys[at], rows, classes, class) }

  departed = rows.map(row => tidy(row.cell(:name))).filter(name => not keys.has(key_of(name)))
  Earlier { class_of, departed }
}

fn class_for(key: Str, row_of: Map<Text, Size>, listed: [Size?]) -> Size? {
  listed[try row_of.get(key)]
}

// Each row's class, or none if it's blank.
fn read_listed_classes(rows: [Row], classes: [Class], edit mistakes: List<Mistake>) -> List<Size?> {
  claim result.size == rows.size and mistakes.size >= old mistakes.size
  claim if mistakes.is_empty() {
    every at, row in rows { is_class_on(row, classes, result[at]) }
  }

  var listed = List<Size?>()
  for row in rows {
    name = tidy(row.cell(:class))
    listed.push(
      if name.is_empty() {
        none
      } else {
        class_called(name, row.number, "class", classes, edit mistakes)
      }
    )
  }

  listed
}

// Whether a file has just the two headings of saved lists, and nothing that isn't under them. Its
// children and classes may be anyone, and in any encoding that has ASCII in it.
pub fn holds_only_lists(contents: [u8]) -> Bool {
  sheet = split_into_cells(contents.utf8_lossy()) catch _ { return false }
  roles = read_headings(sheet, :lists) catch _ { return false }
  for record in sheet.records {
    for at, cell in record.cells {
      if (at >= roles.size or roles[at] is :unheaded) and not looks_blank(cell) { return false }
    }
  }

  true
}
