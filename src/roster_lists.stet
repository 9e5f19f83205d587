// The file of saved lists, which has a name and a class for each child.
part of roster

pub fn lists_as_csv(placement: Placement) -> Text {
  var writer = csv.Writer.for_programs(',', line_ending: :lf)
  writer.write_row(["name", "class"])
  for at, child in placement.grade.children {
    writer.write_row([child.name, placement.grade.classes[placement.class_of[at]].name])
  }

  // Without a byte-order mark, Excel would garble the accents, and so change the children's names.
  text = writer.take_text()
  if text.is_ascii() { text } else { "\u{feff}{text}" }
}

// Whether a file has just the two headings of saved lists, and nothing that isn't under them. Its
// children and classes may be anyone, and in any encoding that has ASCII in it.
pub fn holds_only_lists(contents: [u8]) -> Bool {
  sheet = split_into_cells(contents.utf8_lossy()) catch _ { return false }
  columns = read_headings(sheet.headings, :lists) catch _ { return false }
  for record in sheet.records {
    for at, cell in record.cells {
      if (at >= columns.size or columns[at] is none) and not looks_blank(cell) { return false }
    }
  }

  true
}
