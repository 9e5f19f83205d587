// What it means for no child or request in the file to be dropped, and none made up. None of this
// runs.
part of roster

// Nothing in the sheet is passed over. Each row is a child, and each cell is under a heading and
// is read, or else is blank.
spec fn accounts_for(roster: Roster, classes: [Class], sheet: Sheet) -> Bool {
  roster.children.size == sheet.records.size and every child, record in sheet.records {
    record.cells.size == sheet.headings.cells.size and every at, cell in record.cells {
      match roles_in(sheet)[at] {
        :known(column) => has_read(roster, classes, child, column, cell)
        :spread => spread.is_read_into(roster.spread_columns, sheet, at)
        :unheaded => tidy(cell) == ""
      }
    }
  }
}

spec fn has_read(roster: Roster, classes: [Class], child: Size, column: Column, cell: Str) -> Bool {
  require child < roster.children.size

  match column {
    :name => roster.children[child].name == tidy(cell)
    :friends => every name in names_in(cell) {
      any friend in roster.children[child].friends {
        has_key(roster.children, friend, key_of(name))
      }
    }
    :together => has_requests(roster.children, roster.requests, :together, child, cell)
    :apart => has_requests(roster.children, roster.requests, :apart, child, cell)
    :place_in => has_place_in(roster.requests, classes, child, cell)
    :keep_out_of => has_keep_outs(roster.requests, classes, child, cell)
    :reading | :support | :notes => true
  }
}

spec fn has_requests(
  children: [Child],
  requests: [Request],
  need: Need,
  child: Size,
  cell: Str,
) -> Bool {
  every name in names_in(cell) {
    any request in requests { is_request_for(children, request, need, child, key_of(name)) }
  }
}

spec fn is_request_for(
  children: [Child],
  request: Request,
  need: Need,
  child: Size,
  key: Str,
) -> Bool {
  request is :pair(two)
    and two.need == need
    and ((two.first == child and has_key(children, two.second, key))
      or (two.second == child and has_key(children, two.first, key)))
}

// Each friend is named on that child's row, each pair on one of their rows, and each class request
// on its child's.
spec fn adds_nothing(roster: Roster, classes: [Class], rows: [Row]) -> Bool {
  (every at, child in roster.children {
    every friend in child.friends { is_on_row(roster.children, rows, at, :friends, friend) }
  })
    and every request in roster.requests {
      match request {
        :pair(two) => is_on_row(roster.children, rows, two.first, column_of(two.need), two.second)
          or is_on_row(roster.children, rows, two.second, column_of(two.need), two.first)
        :class(asked) => is_asked_in(rows, classes, asked)
      }
    }
}

spec fn column_of(need: Need) -> Column {
  if need == :apart { :apart } else { :together }
}

spec fn is_on_row(
  children: [Child],
  rows: [Row],
  child: Size,
  column: Column,
  other: Size,
) -> Bool {
  child < rows.size
    and any name in names_in(rows[child].cell(column)) { has_key(children, other, key_of(name)) }
}

spec fn points_to(cell: Str, position_of: Map<Text, Size>, other: Size) -> Bool {
  any name in names_in(cell) { position_of.get(key_of(name)) == other }
}

spec fn is_pair_in(rows: [Row], position_of: Map<Text, Size>, request: Request) -> Bool {
  :pair(two) = request else return false
  column = column_of(two.need)
  (two.first < rows.size and points_to(rows[two.first].cell(column), position_of, two.second))
    or (two.second < rows.size and points_to(rows[two.second].cell(column), position_of, two.first))
}

spec fn have_distinct_names(children: [Child]) -> Bool {
  every later, child in children {
    every earlier in 0..later { key_of(children[earlier].name) != key_of(child.name) }
  }
}

spec fn has_key(children: [Child], child: Size, key: Str) -> Bool {
  child < children.size and key_of(children[child].name) == key
}

spec fn is_child_of(row: Row, position_of: Map<Text, Size>, child: Child) -> Bool {
  child.name == tidy(row.cell(:name))
    and has_everyone(child.friends, row.cell(:friends), position_of)
}

spec fn has_everyone(named: [Size], cell: Str, position_of: Map<Text, Size>) -> Bool {
  every name in names_in(cell) {
    position_of.get(key_of(name)) is some(other) and named.has(other)
  }
}

proof fn pairs_are_kept(
  row: Row,
  child: Size,
  position_of: Map<Text, Size>,
  earlier: Set<Request>,
  later: Set<Request>,
) {
  require has_pairs_of(row, child, position_of, earlier),
    every request in earlier { later.has(request) }
  claim has_pairs_of(row, child, position_of, later)
}

spec fn has_pairs_of(
  row: Row,
  child: Size,
  position_of: Map<Text, Size>,
  requests: Set<Request>,
) -> Bool {
  (every name in names_in(row.cell(:together)) {
    position_of.get(key_of(name)) is some(other) and requests.has(pair(:together, child, other))
  })
    and every name in names_in(row.cell(:apart)) {
      position_of.get(key_of(name)) is some(other) and requests.has(pair(:apart, child, other))
    }
}

proof fn row_is_read(
  roster: Roster,
  classes: [Class],
  row: Row,
  child: Size,
  position_of: Map<Text, Size>,
  requests: Set<Request>,
  class_requests: [Request],
) {
  require child < roster.children.size, is_child_of(row, position_of, roster.children[child])
  require has_pairs_of(row, child, position_of, requests)
  require every request in requests { roster.requests.has(request) }
  require has_class_requests_of(class_requests, classes, child, row)
  require every request in class_requests { roster.requests.has(request) }
  require every key, at in position_of { has_key(roster.children, at, key) }
  claim every column: Column { has_read(roster, classes, child, column, row.cell(column)) }

  prove has_read(roster, classes, child, :friends, row.cell(:friends))
  prove has_read(roster, classes, child, :together, row.cell(:together))
  prove has_read(roster, classes, child, :apart, row.cell(:apart))

  class_requests_are_kept(class_requests, roster.requests, classes, child, row)
}

// Class requests

spec fn has_class_requests_of(
  requests: [Request],
  classes: [Class],
  child: Size,
  row: Row,
) -> Bool {
  has_place_in(requests, classes, child, row.cell(:place_in))
    and has_keep_outs(requests, classes, child, row.cell(:keep_out_of))
}

proof fn class_requests_are_kept(
  some_of: [Request],
  all: [Request],
  classes: [Class],
  child: Size,
  row: Row,
) {
  require has_class_requests_of(some_of, classes, child, row)
  require every request in some_of { all.has(request) }
  claim has_class_requests_of(all, classes, child, row)
}

// One request has all of the cell's classes.
spec fn has_place_in(requests: [Request], classes: [Class], child: Size, cell: Str) -> Bool {
  names_in(cell).size == 0 or any request in requests {
    request is :class(asked)
      and asked.need == :place_in
      and asked.child == child
      and has_every_class(asked.classes, classes, cell)
  }
}

// Each of the cell's classes has a request of its own.
spec fn has_keep_outs(requests: [Request], classes: [Class], child: Size, cell: Str) -> Bool {
  every name in names_in(cell) {
    any request in requests { is_keep_out(request, classes, child, name) }
  }
}

spec fn is_keep_out(request: Request, classes: [Class], child: Size, name: Str) -> Bool {
  request is :class(asked)
    and asked.need == :keep_out_of
    and asked.child == child
    and asked.classes.size == 1
    and is_called(classes, asked.classes[0], name)
}

spec fn is_asked_in(rows: [Row], classes: [Class], asked: ClassRequest) -> Bool {
  asked.child < rows.size and is_asked_on(rows[asked.child], classes, asked)
}

spec fn is_asked_on(row: Row, classes: [Class], asked: ClassRequest) -> Bool {
  cell = row.cell(if asked.need == :place_in { :place_in } else { :keep_out_of })
  asked.classes.size > 0 and every class in asked.classes { names_class(cell, classes, class) }
}

spec fn has_every_class(named: [Size], classes: [Class], cell: Str) -> Bool {
  every name in names_in(cell) {
    any class in named { is_called(classes, class, name) }
  }
}

spec fn names_class(cell: Str, classes: [Class], class: Size) -> Bool {
  any name in names_in(cell) { is_called(classes, class, name) }
}
