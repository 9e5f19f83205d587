// The school's own columns, such as gender, which are spread over the classes.
part of roster

const max_values = 20

// A column whose heading isn't one of ours, with each child's cell as it was typed.
data OtherColumn { heading: Text, cells: List<Text> }

fn other_columns(sheet: Sheet) -> List<OtherColumn> {
  claim every at, role in roles_in(sheet, :grade) {
    if role is :other {
      any other in result { is_column_of(sheet, at, other) }
    }
  }

  var others = List<OtherColumn>()
  for at, heading in sheet.headings.cells {
    if FileKind.grade.role_of(heading) is :other {
      cells = sheet.records.map(record => record.cells[at])
      others.push(OtherColumn { heading: tidy(heading), cells })
    }
  }

  others
}

// Each value is spelled as it first appears in the column.
fn OtherColumn.attribute(self) -> Attribute {
  claim is_attribute_of(self, result)

  var spellings = Map<Text, Text>(), value_of = List<Text?>()
  for cell in @cells {
    value = tidy(cell)
    if value.is_empty() {
      value_of.push(none)
    } else {
      value_of.push(spellings.get_or_insert(key_of(value), value))
    }
  }

  Attribute { heading: @heading, value_of }
}

// Why the column can't be spread, if it can't.
fn OtherColumn.problem(self, position_of: Map<Text, Size>, classes: [Class]) -> Text? {
  if @has_misspelled_heading(position_of, classes) or @mostly_names_children(position_of) {
    return FileKind.grade.unknown(@heading)
      + "; it seems to hold requests or friends, so correct the heading, or remove the column"
  }

  count = @attribute().values().size
  if count <= max_values { return none }
  "the \"{@heading}\" column has {count} different values, but at most {max_values} can be spread"
}

// Spreading "appart" would drop its separations. But "Part" and "Apartment" are sound headings, so
// one that's less alike only counts if a cell reads as a request.
fn OtherColumn.has_misspelled_heading(
  self,
  position_of: Map<Text, Size>,
  classes: [Class],
) -> Bool {
  typed = letters_of(@heading)
  meant = Column.all.filter(column => column.holds_names()).map(each => letters_of(each.heading))
  if meant.any(word => word.first() == typed.first() and is_within_typos(1, typed, word)) {
    return not @cells.all(cell => looks_blank(cell))
  }

  meant.any(word => resembles(typed, word)) and @cells.any(cell => {
    readings_of(cell).flat_map(names => names).map(name => key_of(name)).any(key => {
      position_of.has(key) or classes.any(class => key_of(class.name) == key)
    })
  })
}

// Under a heading such as "Separate from", only the cells show that they're requests. Classes there
// show nothing, since this year's may have the same names as next year's.
fn OtherColumn.mostly_names_children(self, position_of: Map<Text, Size>) -> Bool {
  var values = Set<Text>(), ordinary = Set<Text>()
  for child, cell in @cells {
    if looks_blank(cell) { continue }
    values.add(key_of(cell))
    if not readings_of(cell).any(names => are_other_children(names, child, position_of)) {
      ordinary.add(key_of(cell))
    }
  }

  2 * ordinary.size < values.size
}

// Children may go by an initial or a number, and so may a gender or a bus.
fn are_other_children(names: [Text], child: Size, position_of: Map<Text, Size>) -> Bool {
  not names.is_empty() and names.all(name => {
    position_of.get(key_of(name)) is some(other) and other != child and letters_of(name).size > 1
  })
}

// A comma may be part of a name, or have been typed between two.
fn readings_of(cell: Str) -> List<List<Text>> { [names_in(cell), items_in(cell, need_separators)] }

fn letters_of(text: Str) -> List<Char> {
  key_of(text).char_list().filter(char => unicode.is_letter(char))
}

fn resembles(typed: [Char], meant: [Char]) -> Bool {
  is_within_typos(2, typed, meant) or is_part_of(typed, meant) or is_part_of(meant, typed)
}

fn is_part_of(piece: [Char], whole: [Char]) -> Bool {
  if piece.is_empty() { return false }
  for end in piece.size..=whole.size {
    if whole[end - piece.size..end] == piece { return true }
  }

  false
}

// A typo is a letter that's added, left out or changed, or two that are swapped.
fn is_within_typos(count: Int, typed: [Char], meant: [Char]) -> Bool {
  if typed.is_empty() or meant.is_empty() { return typed.size + meant.size <= count }
  if typed[0] == meant[0] { return is_within_typos(count, typed[1..], meant[1..]) }
  if count == 0 { return false }

  is_swap = typed.get(1) == meant[0] and meant.get(1) == typed[0]
  is_within_typos(count - 1, typed[1..], meant)
    or is_within_typos(count - 1, typed, meant[1..])
    or is_within_typos(count - 1, typed[1..], meant[1..])
    or (is_swap and is_within_typos(count - 1, typed[2..], meant[2..]))
}
