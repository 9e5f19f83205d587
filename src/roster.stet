// Reads the teachers' spreadsheet, which has a row for each child. Anything that might hide a
// request is a mistake, since lists that silently ignored one would look just as good.
import ./grade { Child, Class, ClassRequest, Need, Pair, Request, SpreadColumn }
import ./grade_rows { Row, are_rows_of, read_rows }
import ./headings { Column, is_heading }
import ./mistakes { Mistake, stop_at }
import ./names { class_called, index_names, is_called }
import ./reading { Level }
import ./sheet { Sheet, roles_in, split_into_cells }
import ./spelling { items_in, key_of, names_in, need_separators, tidy }
import ./spread

part roster_proof

pub data Roster {
  children: List<Child>,
  requests: List<Request>,
  spread_columns: List<SpreadColumn> = [],
}

// Fails with as many mistakes as it can find, so that they can be mended in one go.
// `to_spread` has the headings of the columns that are to be spread.
pub fn read(text: Str, classes: [Class] = [], to_spread: [Text] = []) -> Roster {
  claim if succeeds {
    split_into_cells(text, to_spread) returns sheet and accounts_for(result, classes, sheet)
  }

  claim if succeeds {
    split_into_cells(text, to_spread) returns sheet
      and read_rows(sheet, to_spread) returns rows
      and are_rows_of(sheet, rows)
      and adds_nothing(result, classes, rows)
  }

  // Every column whose heading isn't known is among these, so none escapes this.
  claim if succeeds {
    spread.are_just_those_named(result.spread_columns, to_spread)
  }

  claim if succeeds { have_distinct_names(result.children) }
  claim if succeeds {
    every child in result.children { not is_heading(child.name) }
  }

  cells = split_into_cells(text, to_spread)
  filed = read_rows(cells, to_spread)
  var mistakes = List<Mistake>()
  spread_columns = spread.read_columns(cells, edit mistakes)
  roster = Roster { ..from_rows(filed, classes, edit mistakes), spread_columns }
  stop_at(mistakes)
  roster
}

// The children and their requests.
fn from_rows(rows: [Row], classes: [Class], edit mistakes: List<Mistake>) -> Roster {
  claim if mistakes.is_empty() {
    result.children.size == rows.size and every child, row in rows {
      every column: Column { has_read(result, classes, child, column, row.cell(column)) }
    }
  }

  claim if mistakes.is_empty() { adds_nothing(result, classes, rows) }
  claim if mistakes.is_empty() { have_distinct_names(result.children) }

  position_of = index_names(rows.map(row => row.name_cell()), edit mistakes)
  children = read_children(rows, position_of, edit mistakes)
  pairs = read_pairs(rows, position_of, edit mistakes)
  class_requests = read_class_requests(rows, classes, edit mistakes)

  spec asked = class_requests
  roster = Roster { children, requests: pairs.keys() + class_requests }
  prove every child, row in rows {
    if mistakes.is_empty() {
      every column: Column { has_read(roster, classes, child, column, row.cell(column)) }
    }
  } by {
    row_is_read(roster, classes, row, child, position_of, pairs, asked)
  }

  roster
}

// Children

fn read_children(
  rows: [Row],
  position_of: Map<Text, Size>,
  edit mistakes: List<Mistake>,
) -> List<Child> {
  claim result.size == rows.size and mistakes.size >= old mistakes.size
  claim if mistakes.is_empty() {
    every at, child in result { is_child_of(rows[at], position_of, child) }
  }

  claim every at, child in result {
    every friend in child.friends { points_to(rows[at].cell(:friends), position_of, friend) }
  }

  levels = read_levels(rows, edit mistakes)
  needs = read_support(rows)
  var children = List<Child>()
  for at, row in rows {
    friends = children_named(row, :friends, at, position_of, edit mistakes)
    children.push(Child {
      name: tidy(row.cell(:name)),
      reading: levels[at],
      support: needs[at],
      friends,
    })
  }

  children
}

// Each row's reading level. They all have to be on the same scale as the first.
fn read_levels(rows: [Row], edit mistakes: List<Mistake>) -> List<Level?> {
  claim mistakes.size >= old mistakes.size

  levels = rows.map(row => reading.parse(tidy(row.cell(:reading))))
  first = levels.filter_map(level => level).first()
  for at, row in rows {
    cell = tidy(row.cell(:reading))
    problem: Text = match (levels[at], first) {
      (none, _) if not means_nothing(cell) => "isn't a number, a letter, low, middle or high"
      (some(level), some(model)) if level.scale != model.scale =>
        "is {level.scale.noun}, but the first one is {model.scale.noun}"
      else => continue
    }

    mistakes.push(Mistake { row: row.number, message: "the reading level \"{cell}\" {problem}" })
  }

  levels
}

// Each row's support needs, spelled as they first appear in the file.
fn read_support(rows: [Row]) -> List<List<Text>> {
  var spellings = Map<Text, Text>(), needs = List.filled(rows.size, List<Text>())
  for at, row in rows {
    for need in items_in(row.cell(:support), need_separators) {
      if not means_no_need(need) {
        needs[at].push_unique(spellings.get_or_insert(key_of(need), need))
      }
    }
  }

  needs
}

fn means_nothing(cell: Str) -> Bool { key_of(cell) is "" | "-" | "no" | "none" | "n/a" }

// Support may be a yes-or-no column, but under reading, N and 0 are levels.
fn means_no_need(item: Str) -> Bool { means_nothing(item) or key_of(item) is "n" | "0" | "false" }

// The other children whom a cell in the row of `child` names.
fn children_named(
  row: Row,
  column: Column,
  child: Size,
  position_of: Map<Text, Size>,
  edit mistakes: List<Mistake>,
) -> List<Size> {
  claim mistakes.size >= old mistakes.size
  claim if mistakes.is_empty() { has_everyone(result, row.cell(column), position_of) }
  claim every other in result { points_to(row.cell(column), position_of, other) }

  var named = List<Size>()
  for name in names_in(row.cell(column)) {
    problem: Str = match position_of.get(key_of(name)) {
      none if name.has(',') => "isn't in the name column; put semicolons between names"
      none => "isn't in the name column"
      some(other) if other == child => "is this row's own child"
      some(other) => {
        named.push_unique(other)
        continue
      }
    }

    mistakes.push(Mistake {
      row: row.number,
      message: "\"{name}\", under {column.heading}, {problem}",
    })
  }

  named
}

// Requests

// It's a set, since a pair is often written on both children's rows.
fn read_pairs(
  rows: [Row],
  position_of: Map<Text, Size>,
  edit mistakes: List<Mistake>,
) -> Set<Request> {
  claim mistakes.size >= old mistakes.size
  claim if mistakes.is_empty() {
    every at, row in rows { has_pairs_of(row, at, position_of, result) }
  }

  claim every request in result { is_pair_in(rows, position_of, request) }

  var requests = Set<Request>()
  for at, row in rows {
    invariant if mistakes.is_empty() {
      every done in 0..at { has_pairs_of(rows[done], done, position_of, requests) }
    }

    together = children_named(row, :together, at, position_of, edit mistakes)
    apart = children_named(row, :apart, at, position_of, edit mistakes)
    spec earlier = requests
    add_pairs(edit requests, :together, at, together)
    add_pairs(edit requests, :apart, at, apart)
    prove every done in 0..at {
      if mistakes.is_empty() { has_pairs_of(rows[done], done, position_of, requests) }
    } by {
      pairs_are_kept(rows[done], done, position_of, earlier, requests)
    }
  }

  requests
}

fn add_pairs(edit requests: Set<Request>, need: Need, child: Size, others: [Size]) {
  claim every request in old requests { requests.has(request) }
  claim every other in others { requests.has(pair(need, child, other)) }
  claim every request in requests {
    (old requests).has(request) or any other in others { request == pair(need, child, other) }
  }

  for other in others { requests.add(pair(need, child, other)) }
}

fn pair(need: Need, child: Size, other: Size) -> Request {
  :pair(Pair { need, first: min(child, other), second: max(child, other) })
}

// They're in the order that a conflict shows them in.
fn read_class_requests(
  rows: [Row],
  classes: [Class],
  edit mistakes: List<Mistake>,
) -> List<Request> {
  claim mistakes.size >= old mistakes.size
  claim if mistakes.is_empty() {
    every child, row in rows { has_class_requests_of(result, classes, child, row) }
  }

  claim every request in result {
    request is :class(asked) and is_asked_in(rows, classes, asked)
  }

  var requests = List<Request>()
  for child, row in rows {
    requests += class_requests_on(row, child, classes, edit mistakes)
  }

  requests
}

fn class_requests_on(
  row: Row,
  child: Size,
  classes: [Class],
  edit mistakes: List<Mistake>,
) -> List<Request> {
  claim mistakes.size >= old mistakes.size
  claim if mistakes.is_empty() { has_class_requests_of(result, classes, child, row) }
  claim every request in result {
    request is :class(asked) and asked.child == child and is_asked_on(row, classes, asked)
  }

  var requests = List<Request>()
  wanted = classes_named(row, :place_in, classes, edit mistakes)
  if not wanted.is_empty() {
    requests.push(:class(ClassRequest { need: :place_in, child, classes: wanted }))
  }

  for class in classes_named(row, :keep_out_of, classes, edit mistakes) {
    requests.push(:class(ClassRequest { need: :keep_out_of, child, classes: [class] }))
  }

  requests
}

// The classes that a cell names, in the command line's order.
fn classes_named(
  row: Row,
  column: Column,
  classes: [Class],
  edit mistakes: List<Mistake>,
) -> List<Size> {
  claim mistakes.size >= old mistakes.size
  claim if mistakes.is_empty() { has_every_class(result, classes, row.cell(column)) }
  claim every class in result { names_class(row.cell(column), classes, class) }

  var named = List<Size>()
  for name in names_in(row.cell(column)) {
    if class_called(name, row.number, column.heading, classes, edit mistakes) is some(class) {
      named.push_unique(class)
    }
  }

  named.sorted()
}
