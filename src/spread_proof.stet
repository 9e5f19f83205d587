// What it means for just the named columns to be spread, and for each to be read whole. None of
// this runs.
part of spread

// No column is spread unless it was named, and each that was named is spread.
pub spec fn are_just_those_named(columns: [SpreadColumn], to_spread: [Text]) -> Bool {
  (every column in columns {
    any named in to_spread { key_of(named) == key_of(column.heading) }
  })
    and every named in to_spread {
      any column in columns { key_of(named) == key_of(column.heading) }
    }
}

// The same, of the headings in the file.
pub spec fn names_just_spread_columns(to_spread: [Text], sheet: Sheet) -> Bool {
  (every at, role in roles_in(sheet) {
    if role is :spread { is_named(sheet.headings.cells[at], to_spread) }
  }) and every named in to_spread { has_spread_column(sheet, named) }
}

pub spec fn is_named(heading: Str, to_spread: [Text]) -> Bool {
  any named in to_spread { key_of(named) == key_of(tidy(heading)) }
}

spec fn has_spread_column(sheet: Sheet, named: Str) -> Bool {
  any at, role in roles_in(sheet) {
    role is :spread and key_of(tidy(sheet.headings.cells[at])) == key_of(named)
  }
}

pub spec fn is_read_into(columns: [SpreadColumn], sheet: Sheet, at: Size) -> Bool {
  any column in columns { is_column_of(sheet, at, column) }
}

spec fn is_column_of(sheet: Sheet, at: Size, column: SpreadColumn) -> Bool {
  at < sheet.headings.cells.size
    and column.heading == tidy(sheet.headings.cells[at])
    and every child, record in sheet.records {
      at < record.cells.size and has_value(column, child, record.cells[at])
    }
}

spec fn has_value(column: SpreadColumn, child: Size, cell: Str) -> Bool {
  child < column.value_of.size and match column.value_of[child] {
    some(value) => tidy(cell) != "" and key_of(value) == key_of(tidy(cell))
    none => tidy(cell) == ""
  }
}
