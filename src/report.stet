// What the teachers read, as lines of text.
import unicode
import ./conflict { Conflict }
import ./grade { Child, Grade, Request }
import ./mix
import ./placement {
  Placement, children_in, children_moved, children_newly_placed, children_without_friend,
}
import ./shortage { Shortage }

// The sections of a report on class lists, each as its lines.
pub data Report {
  lists: List<List<Text>>,
  balance: List<Text>,
  friends: List<Text>,
  changes: List<Text>,  // Each of its three parts begins with a blank line.
}

pub fn of_placement(placement: Placement) -> Report {
  claim shows(result, placement)

  Report {
    lists: List.filled_by(placement.grade.classes.size, class => class_list(placement, class)),
    balance: balance_table(placement),
    friends: friends_section(placement),
    changes: changes_section(placement),
  }
}

pub fn Report.lines(self) -> List<Text> {
  claim result == lines_of(self)

  var lines = List<Text>()
  for list in @lists { lines += list + [""] }
  lines + @balance + [""] + @friends + @changes
}

// The sections come in order, with a blank line between them.
pub spec fn lines_of(report: Report) -> [Text] {
  report.lists.flat_map(list => list + [""])
    + report.balance
    + [""]
    + report.friends
    + report.changes
}

pub spec fn shows(report: Report, placement: Placement) -> Bool {
  report.lists.size == placement.grade.classes.size
    and (every class, list in report.lists { is_list_of(list, placement, class) })
    and report.balance.size > 0
    and report.balance[0] == "Balance"
    and is_friends_section(report.friends, placement)
    and is_changes_section(report.changes, placement)
}

// The class's name and size, the columns' headings, and a row for each of its children and no more.
spec fn is_list_of(lines: [Text], placement: Placement, class: Size) -> Bool {
  require class < placement.grade.classes.size

  members = children_in(placement, class)
  title = "{placement.grade.classes[class].name}: ".bytes + decimal_with_commas(members.size) + " "
  lines.size == (if members.size == 0 { 1 } else { 2 + members.size })
    and lines[0].starts_with(title)
    and (members.size == 0 or is_row_of(lines[1], "Name"))
    and every at, child in members {
      is_row_of(lines[2 + at], placement.grade.children[child].name)
    }
}

// The name is the whole of the first column, which ends at two spaces.
spec fn is_row_of(line: [u8], name: [u8]) -> Bool {
  line == "  " + name or line.starts_with("  " + name + "  ")
}

// A heading with the right counts, and below it a line for each child without a friend, which has
// their name and class. Nobody else is named, except under the heading for those who chose none.
spec fn is_friends_section(lines: [Text], placement: Placement) -> Bool {
  (children, classes) = (placement.grade.children, placement.grade.classes)
  lonely = children_without_friend(placement)
  choosers = children.count(child => child.friends.size > 0)
  lines.size > lonely.size
    and lines[0] == "Placed without a chosen friend: {lonely.size} of the {choosers} who chose"
    and (every at, child in lonely {
      class = classes[placement.class_of[child]]
      lines[1 + at].starts_with("  {children[child].name} ({class.name}) chose ")
    })
    and lists_who_chose_none(lines[1 + lonely.size..], children)
}

spec fn lists_who_chose_none(lines: [Text], children: [Child]) -> Bool {
  others = children.filter(child => child.friends.size == 0)
  if others.size == 0 { return lines.size == 0 }
  lines.size == 2 + others.size
    and lines[0] == ""
    and lines[1] == "Chose no friends: {others.size}"
    and every at, child in others { lines[2 + at] == "  {child.name}" }
}

// If lists were revised, the children who were moved, who are new and who have left, each under a
// heading with their count. Nobody else is named.
spec fn is_changes_section(lines: [Text], placement: Placement) -> Bool {
  earlier = placement.grade.earlier else return lines.size == 0
  (moved, added) = (children_moved(placement).size, children_newly_placed(placement).size)
  (added_at, departed_at) = (2 + moved, 4 + moved + added)
  lines.size == departed_at + 2 + earlier.departed.size
    and lines[0] == ""
    and lines[1] == "Moved: {moved}"
    and names_the_moved(lines[2..added_at], placement)
    and lines[added_at] == ""
    and lines[added_at + 1] == "Newly placed: {added}"
    and names_the_newly_placed(lines[added_at + 2..departed_at], placement)
    and lines[departed_at] == ""
    and lines[departed_at + 1] == "No longer in the grade: {earlier.departed.size}"
    and every at, name in earlier.departed { lines[departed_at + 2 + at] == "  {name}" }
}

spec fn names_the_moved(lines: [Text], placement: Placement) -> Bool {
  (children, classes) = (placement.grade.children, placement.grade.classes)
  moved = children_moved(placement)
  lines.size == moved.size and every at, child in moved {
    now = classes[placement.class_of[child]]
    placement.grade.earlier is some(earlier)
      and earlier.class_of[child] is some(was)
      and lines[at] == "  {children[child].name} ({classes[was].name} to {now.name})"
  }
}

spec fn names_the_newly_placed(lines: [Text], placement: Placement) -> Bool {
  (children, classes) = (placement.grade.children, placement.grade.classes)
  added = children_newly_placed(placement)
  lines.size == added.size and every at, child in added {
    lines[at] == "  {children[child].name} ({classes[placement.class_of[child]].name})"
  }
}

fn class_list(placement: Placement, class: Size) -> List<Text> {
  require class < placement.grade.classes.size
  claim is_list_of(result, placement, class)

  grade = placement.grade
  members = placement.members(class)
  heading =
    "{grade.classes[class].name}: {child_count(members.size)}, limit {grade.classes[class].limit}"
  if members.is_empty() { return [heading] }

  var details: List<List<Text>> = [["Reading", "Support", "Chosen friends here"]]
  for member in members {
    child = grade.children[member]
    friends = child.friends.filter(friend => placement.class_of[friend] == class)
    details.push([child.reading?.label else "", child.support.join(", "), names(grade, friends)])
  }

  [heading] + named_rows(["Name"] + members.map(member => grade.children[member].name), details)
}

// A table whose first column is laid out here, so that the names are known to come out whole.
fn named_rows(labels: [Text], details: [List<Text>]) -> List<Text> {
  require labels.size == details.size
  claim result.size == labels.size and every at, line in result { is_row_of(line, labels[at]) }

  width = labels.map(label => unicode.display_width(label)).max() else 0
  table = unicode.format_table(details, [])
  rests = table.lines()
  List.filled_by(labels.size, at => named_row(labels[at], width, rests[at].trim_end()))
}

fn named_row(label: Str, width: Int, rest: Str) -> Text {
  claim is_row_of(result, label)

  if rest.is_empty() { return "  {label}" }
  "  {label}  " + " ".repeat(width - unicode.display_width(label)) + rest
}

fn balance_table(placement: Placement) -> List<Text> {
  claim result.size > 0 and result[0] == "Balance"

  grade = placement.grade
  everyone = List.filled_by(grade.children.size, child => Size(child))
  var rows: List<List<Text>> = [[""] + grade.classes.map(class => class.name) + ["Total"]]
  rows.push(counts_row(placement, "Children", everyone))
  for category in mix.categories(grade) {
    rows.push(counts_row(placement, category.label, category.children))
  }

  alignments = [unicode.Align.left] + List.filled(grade.classes.size + 1, unicode.Align.right)
  ["Balance"] + indented_table(rows, alignments)
}

// How many of these children are in each class, and in all.
fn counts_row(placement: Placement, label: Str, children: [Size]) -> List<Text> {
  var row: List<Text> = [label]
  for class in 0..placement.grade.classes.size {
    row.push("{children.count(child => placement.class_of[child] == class)}")
  }

  row + ["{children.size}"]
}

fn friends_section(placement: Placement) -> List<Text> {
  claim is_friends_section(result, placement)

  lonely = placement.without_friend()
  choosers = placement.grade.children.count(child => not child.friends.is_empty())
  heading = "Placed without a chosen friend: {lonely.size} of the {choosers} who chose"
  [heading]
    + lonely.map(child => without_friend_line(placement, child))
    + who_chose_none(placement.grade.children)
}

fn who_chose_none(children: [Child]) -> List<Text> {
  claim lists_who_chose_none(result, children)

  others = children.filter(child => child.friends.is_empty())
  if others.is_empty() { return [] }
  ["", "Chose no friends: {others.size}"] + others.map(child => "  {child.name}")
}

fn without_friend_line(placement: Placement, child: Size) -> Text {
  claim result.starts_with(
    "  {placement.grade.children[child].name} ({class_name(placement, child)}) chose "
  )

  grade = placement.grade
  chosen = grade.children[child].friends.map(friend => {
    "{grade.children[friend].name} ({class_name(placement, friend)})"
  })

  "  {grade.children[child].name} ({class_name(placement, child)}) chose " + chosen.join("; ")
}

fn changes_section(placement: Placement) -> List<Text> {
  claim is_changes_section(result, placement)

  earlier = placement.grade.earlier else return []
  counted("Moved", moved_lines(placement))
    + counted("Newly placed", newly_placed_lines(placement))
    + counted("No longer in the grade", earlier.departed.map(name => "  {name}"))
}

fn moved_lines(placement: Placement) -> List<Text> {
  claim names_the_moved(result, placement)

  grade = placement.grade
  placement.moved().map(child => {
    was = grade.earlier_class(child) else panic("a child who was moved had a class")
    "  {grade.children[child].name} ({grade.classes[was].name} to {class_name(placement, child)})"
  })
}

fn newly_placed_lines(placement: Placement) -> List<Text> {
  claim names_the_newly_placed(result, placement)

  placement.newly_placed()
    .map(child => "  {placement.grade.children[child].name} ({class_name(placement, child)})")
}

fn counted(heading: Str, lines: [Text]) -> List<Text> { ["", "{heading}: {lines.size}"] + lines }

fn class_name(placement: Placement, child: Size) -> Str {
  placement.grade.classes[placement.class_of[child]].name
}

pub fn of_grade_too_large(grade: Grade, seats: Int) -> List<Text> {
  claim shows_grade_too_large(result, grade, seats)

  [
    "No lists are possible. There are {grade.children.size} children, but the classes can only hold {seats}.",
    "Raise a limit or add a class.",
  ]
}

pub spec fn shows_grade_too_large(lines: [Text], grade: Grade, seats: Int) -> Bool {
  lines.size == 2
    and lines[0]
      == "No lists are possible. There are {grade.children.size} children, but the classes can only hold {seats}."
}

pub fn of_shortage(grade: Grade, shortage: Shortage) -> List<Text> {
  claim shows_shortage(result, grade, shortage)

  classes = any_of(grade, shortage.classes)
  [
    "No lists are possible. {shortage.children} children can only be in {classes}, which can only hold {shortage.seats}.",
    "Raise a limit or drop a class request.",
  ]
}

pub spec fn shows_shortage(lines: [Text], grade: Grade, shortage: Shortage) -> Bool {
  classes = any_of(grade, shortage.classes)
  lines.size == 2
    and lines[0]
      == "No lists are possible. {shortage.children} children can only be in {classes}, which can only hold {shortage.seats}."
}

pub fn of_conflict(grade: Grade, conflict: Conflict) -> List<Text> {
  claim shows_conflict(result, grade, conflict)

  classes = grade.classes.size.with_noun("class", "classes")
  limits = grade.classes.map(class => "{class.limit}").join(", ")
  var lines: List<Text> = [
    "No lists are possible. With {classes} of at most {limits}, these requests conflict:",
  ]
  for request in conflict.requests { lines.push(request_line(grade, request)) }
  if conflict.is_minimal {
    lines.push("Dropping any one of them ends this conflict, though there may be others.")
  } else {
    lines.push(
      "Some of them may not be needed for the conflict. A higher --effort may narrow it down."
    )
  }

  lines
}

// A line for each request and for no other, and a promise about dropping one only if it's known.
pub spec fn shows_conflict(lines: [Text], grade: Grade, conflict: Conflict) -> Bool {
  lines.size == conflict.requests.size + 2
    and lines[0].starts_with("No lists are possible.")
    and (every at, request in conflict.requests { states(lines[1 + at], grade, request) })
    and lines[lines.size - 1].starts_with("Dropping any one") == conflict.is_minimal
}

spec fn states(line: [u8], grade: Grade, request: Request) -> Bool {
  children = grade.children
  match request {
    :pair(pair) => {
      need = if pair.need == :apart { "apart" } else { "together" }
      pair.first < children.size
        and pair.second < children.size
        and line == "  {children[pair.first].name} and {children[pair.second].name} must be {need}"
    }
    :class(asked) => {
      must = if asked.need == :keep_out_of { "must not" } else { "must" }
      asked.child < children.size
        and line == "  {children[asked.child].name} {must} be in {any_of(grade, asked.classes)}"
    }
  }
}

fn request_line(grade: Grade, request: Request) -> Text {
  claim states(result, grade, request)

  match request {
    :pair(pair) => {
      (first, second) = (grade.children[pair.first], grade.children[pair.second])
      "  {first.name} and {second.name} must be {pair.need.name}"
    }
    :class(asked) => {
      must = if asked.need == :place_in { "must" } else { "must not" }
      "  {grade.children[asked.child].name} {must} be in {any_of(grade, asked.classes)}"
    }
  }
}

fn any_of(grade: Grade, classes: [Size]) -> Text {
  classes.map(class => grade.classes[class].name).join(" or ")
}

fn names(grade: Grade, children: [Size]) -> Text {
  children.map(child => grade.children[child].name).join("; ")
}

fn child_count(count: Int) -> Text { count.with_noun("child", "children") }

fn indented_table(rows: [List<Text>], alignments: [unicode.Align]) -> List<Text> {
  unicode.format_table(rows, alignments).lines().map(line => "  {line.trim_end()}")
}
