// What it means for saved lists to be read as they stand. None of this runs.
part of saved_lists

// The file has both headings, and no other.
spec fn are_columns_of(sheet: Sheet, columns: Columns) -> Bool {
  headings = sheet.headings.cells
  columns.name < headings.size
    and columns.class < headings.size
    and key_of(headings[columns.name]) == "name"
    and key_of(headings[columns.class]) == "class"
    and every at, heading in headings {
      at == columns.name or at == columns.class or tidy(heading) == ""
    }
}

// The rows hold the cells under those headings, and every other cell is blank.
spec fn are_rows_of(sheet: Sheet, rows: [Row]) -> Bool {
  any columns: Columns {
    are_columns_of(sheet, columns) and are_rows_under(sheet, columns, rows)
  }
}

spec fn are_rows_under(sheet: Sheet, columns: Columns, rows: [Row]) -> Bool {
  rows.size == sheet.records.size and every nth, record in sheet.records {
    record.cells.size == sheet.headings.cells.size and every at, cell in record.cells {
      if at == columns.name {
        rows[nth].name == cell
      } else if at == columns.class {
        rows[nth].class == cell
      } else {
        tidy(cell) == ""
      }
    }
  }
}

// Each child has the class on their row, and none if they have no row. The other rows' names are
// the departed, in order.
spec fn says_just_what_rows_do(
  earlier: Earlier,
  rows: [Row],
  children: [Child],
  classes: [Class],
) -> Bool {
  keys = children.map(child => key_of(child.name))
  earlier.class_of.size == children.size
    and (every child, class in earlier.class_of { is_class_for(keys[child], rows, classes, class) })
    and earlier.departed
      == rows.map(row => tidy(row.name)).filter(name => not keys.has(key_of(name)))
}

spec fn is_class_for(key: Str, rows: [Row], classes: [Class], class: Size?) -> Bool {
  (every row in rows {
    if is_row_for(key, row) { is_class_on(row, classes, class) }
  }) and (class is none or any row in rows { is_row_for(key, row) })
}

spec fn is_row_for(key: Str, row: Row) -> Bool { key_of(tidy(row.name)) == key }

spec fn is_class_on(row: Row, classes: [Class], listed: Size?) -> Bool {
  name = tidy(row.class)
  if listed is some(class) { name != "" and is_called(classes, class, name) } else { name == "" }
}
