// What it means for no child or request in the file to be dropped. None of this runs.
part of roster

// Nothing in the sheet is passed over. Each row is a child, and each cell is under a known heading
// and is read, or else is blank.
spec fn accounts_for(roster: Roster, sheet: Sheet) -> Bool {
  roster.children.size == sheet.records.size and every child, record in sheet.records {
    record.cells.size == sheet.headings.cells.size and every at, cell in record.cells {
      match column_for(sheet.headings.cells[at]) {
        some(column) => has_read(roster, child, column, cell)
        none => tidy(cell) == ""
      }
    }
  }
}

spec fn has_read(roster: Roster, child: Size, column: Column, cell: Str) -> Bool {
  require child < roster.children.size

  match column {
    :name => roster.children[child].name == tidy(cell)
    :friends => every name in names_in(cell) {
      any friend in roster.children[child].friends {
        has_key(roster.children, friend, key_of(name))
      }
    }
    :together => has_requests(roster.children, roster.requests, :together, child, cell)
    :apart => has_requests(roster.children, roster.requests, :apart, child, cell)
    :reading | :support | :notes => true
  }
}

spec fn has_requests(
  children: [Child],
  requests: [Request],
  need: Need,
  child: Size,
  cell: Str,
) -> Bool {
  every name in names_in(cell) {
    any request in requests { is_request_for(children, request, need, child, key_of(name)) }
  }
}

spec fn is_request_for(
  children: [Child],
  request: Request,
  need: Need,
  child: Size,
  key: Str,
) -> Bool {
  request.need == need
    and ((request.first == child and has_key(children, request.second, key))
      or (request.second == child and has_key(children, request.first, key)))
}

spec fn have_distinct_names(children: [Child]) -> Bool {
  every later, child in children {
    every earlier in 0..later { key_of(children[earlier].name) != key_of(child.name) }
  }
}

spec fn has_key(children: [Child], child: Size, key: Str) -> Bool {
  child < children.size and key_of(children[child].name) == key
}

spec fn is_child_of(row: Row, position_of: Map<Text, Size>, child: Child) -> Bool {
  child.name == tidy(row.cell(:name))
    and has_everyone(child.friends, row.cell(:friends), position_of)
}

spec fn has_everyone(named: [Size], cell: Str, position_of: Map<Text, Size>) -> Bool {
  every name in names_in(cell) {
    position_of.get(key_of(name)) is some(other) and named.has(other)
  }
}

proof fn pairs_are_kept(
  row: Row,
  child: Size,
  position_of: Map<Text, Size>,
  earlier: Set<Request>,
  later: Set<Request>,
) {
  require has_pairs_of(row, child, position_of, earlier),
    every request in earlier { later.has(request) }
  claim has_pairs_of(row, child, position_of, later)
}

spec fn has_pairs_of(
  row: Row,
  child: Size,
  position_of: Map<Text, Size>,
  requests: Set<Request>,
) -> Bool {
  (every name in names_in(row.cell(:together)) {
    position_of.get(key_of(name)) is some(other) and requests.has(pair(:together, child, other))
  })
    and every name in names_in(row.cell(:apart)) {
      position_of.get(key_of(name)) is some(other) and requests.has(pair(:apart, child, other))
    }
}

proof fn row_is_read(
  roster: Roster,
  row: Row,
  child: Size,
  position_of: Map<Text, Size>,
  requests: Set<Request>,
) {
  require child < roster.children.size, is_child_of(row, position_of, roster.children[child])
  require has_pairs_of(row, child, position_of, requests)
  require every request in requests { roster.requests.has(request) }
  require every key, at in position_of { has_key(roster.children, at, key) }
  claim every column: Column { has_read(roster, child, column, row.cell(column)) }

  prove has_read(roster, child, :friends, row.cell(:friends))
  prove has_read(roster, child, :together, row.cell(:together))
}

spec fn is_filed(record: Record, columns: [Column?], row: Row) -> Bool {
  record.cells.size == columns.size and every at, cell in record.cells {
    if columns[at] is some(column) { row.cell(column) == cell } else { tidy(cell) == "" }
  }
}

spec fn are_distinct(columns: [Column?]) -> Bool {
  every later, column in columns { column is none or not columns[..later].has(column) }
}

spec fn is_index_of(rows: [Row], position_of: Map<Text, Size>) -> Bool {
  (every key, at in position_of { at < rows.size and key_of(tidy(rows[at].cell(:name))) == key })
    and every at, row in rows { position_of.get(key_of(tidy(row.cell(:name)))) == at }
}
