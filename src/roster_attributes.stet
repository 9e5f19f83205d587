// The school's own columns, such as gender, which --spread names to have them spread over the
// classes. Any column could hold requests, so none is ever spread on a guess.
part of roster

const max_values = 20

// A column whose heading isn't one of ours, with each child's cell as it was typed.
data OtherColumn { heading: Text, cells: List<Text> }

fn other_columns(sheet: Sheet) -> List<OtherColumn> {
  claim every at, role in roles_in(sheet) {
    if role is :other {
      any other in result { is_column_of(sheet, at, other) }
    }
  }

  claim every other in result {
    any at, role in roles_in(sheet) { role is :other and is_column_of(sheet, at, other) }
  }

  var others = List<OtherColumn>()
  for at, heading in sheet.headings.cells {
    if role_of(heading) is :other {
      cells = sheet.records.map(record => record.cells[at])
      others.push(OtherColumn { heading: tidy(heading), cells })
    }
  }

  others
}

// Each value is spelled as it first appears in the column.
fn OtherColumn.attribute(self) -> Attribute {
  claim is_attribute_of(self, result)

  var spellings = Map<Text, Text>(), value_of = List<Text?>()
  for cell in @cells {
    value = tidy(cell)
    if value.is_empty() {
      value_of.push(none)
    } else {
      value_of.push(spellings.get_or_insert(key_of(value), value))
    }
  }

  Attribute { heading: @heading, value_of }
}

// Why the column can't be spread, if it can't.
fn OtherColumn.problem(self) -> Text? {
  count = @attribute().values().size
  if count <= max_values { return none }
  "the \"{@heading}\" column has {count} different values, but at most {max_values} can be spread"
}

fn is_named_in(spread: [Text], heading: Str) -> Bool { is_among(tidy(heading), spread) }

// Why --spread can't name this heading, if it can't.
fn problem_with_spreading(named: Str, sheet: Sheet) -> Text? {
  claim if result is none { has_other_column(sheet, named) }

  if is_heading(named) {
    return "--spread can't name \"{tidy(named)}\", since it's one of the known headings"
  }

  for heading in sheet.headings.cells {
    if role_of(heading) is :other and key_of(tidy(heading)) == key_of(named) { return none }
  }

  "--spread names \"{tidy(named)}\", but there's no such column"
}
