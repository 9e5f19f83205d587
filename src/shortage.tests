// These tests run the real main on a simulated machine.
import random
import server/scenarios { CommandResult, run_command, write_file }
import ./scenes { printed, with_file }

fn shortage_report(children: Int, classes: Str, seats: Int) -> CommandResult {
  report = """
    No lists are possible. {children} children can only be in {classes}, which can only hold {seats}.
    Raise a limit or drop a class request.
    """
  printed(report, exit_code: 1)
}

// Mr Ray is just full, and Ola is allowed no class.
test "says which classes are short of seats, unless the whole grade is" with scenarios {
  text = """
    name,place in,keep out of
    Ava,Ms Diaz,
    Ben,Ms Diaz,
    Cal,Ms Diaz,
    Dee,Ms Diaz,
    Eve,Ms Diaz,
    Fay,Ms Ito,
    Gus,Ms Ito,
    Hal,Ms Ito,
    Ivy,Ms Ito,
    Jon,Ms Ito,
    Kit,,Mr Ray; Ms Diaz; Mr Fox
    Leo,Mr Ray,
    Mia,Mr Ray,
    Ned,Mr Ray,
    Ola,Ms Ito,Ms Ito
    Pam,,
    Quin,,
    """
  command = "grade.csv 'Ms Ito=5' 'Mr Ray=3' 'Ms Diaz=4'"
  with_file(text, () => {
    write_file("lists.csv", "name,class\nPam,Ms Ito\nAva,Mr Fox\n")
    expect run_command("{command} 'Mr Fox=9' {each("", "--from lists.csv")}")
      == shortage_report(11, "Ms Ito or Ms Diaz", 9)
    expect run_command("{command} 'Mr Fox=4'").stdout
      .starts_with("No lists are possible. There are 17 children")
  })
}

test "ten children who are short of seats are still a conflict, but eleven aren't" with scenarios {
  names = "Ava Ben Cal Dee Eve Fay Gus Hal Ivy Jon".words().list()
  text = "name,place in\n" + names.map(name => "{name},Ms Ito\n").join("") + "Kit,"
  expected = """
    No lists are possible. With 2 classes of at most 9, 9, these requests conflict:
    {names.map(name => "  {name} must be in Ms Ito").join("\n")}
    Dropping any one of them ends this conflict, though there may be others.
    """
  command = "grade.csv 'Ms Ito=9' 'Mr Ray=9'"
  with_file(text + "\n", () => {
    expect run_command(command) == printed(expected, exit_code: 1)

    write_file("grade.csv", text + "Ms Ito\n")
    expect run_command(command) == shortage_report(11, "Ms Ito", 9)
  })
}

// The slow model tries every set of classes. `allowed` has the classes that each child may be in.
fn worst_shortage(allowed: [List<Int>], limits: [Int]) -> CommandResult? {
  var sets: List<List<Int>> = [[]]
  for class in 0..limits.size { sets += sets.map(set => set + [class]) }

  counted = sets.map(set => {
    children = allowed.count(own => not own.is_empty() and own.all(class => set.has(class)))
    (set, children, set.sum(class => limits[class]))
  })

  (set, children, seats) =
    try counted.min_by(((set, children, seats)) => (seats - children, set.size))
  if children <= seats or children <= 10 { return none }
  shortage_report(children, class_names(set, " or "), seats)
}

fn class_names(classes: [Int], between: Str) -> Text {
  classes.map(class => "Class {class + 1}").join(between)
}

test "the fewest classes that are short of the most seats are counted" (seed: u32) with scenarios {
  var rng = random.new(seed), allowed = List<List<Int>>(), text = "name,place in,keep out of\n"
  limits = List.filled_by(rng.between(3, 5), _ => rng.between(3, 7))
  classes = List.filled_by(limits.size, class => class)
  cells = List.filled_by(rng.between(2, 4), _ => rng.sample(classes, rng.between(1, 2)))
  for child in 0..limits.sum() - rng.below(2) {
    wanted: List<Int> = if rng.chance(0.85) { cells[rng.below(cells.size)] } else { [] }
    unwanted = rng.sample(classes, Int(rng.chance(0.15)))
    text += "k{child},{class_names(wanted, ";")},{class_names(unwanted, ";")}\n"
    allowed.push(
      classes.filter(class => (wanted.is_empty() or wanted.has(class)) and not unwanted.has(class))
    )
  }

  with_file(text, () => {
    ended = run_command("grade.csv " + limits.map(limit => "{limit}").join(" "))
    if worst_shortage(allowed, limits) is some(expected) {
      expect ended == expected
    } else {
      expect ended.exit_code is 0 | 1 and not ended.stdout.contains("can only")
    }
  })
}
