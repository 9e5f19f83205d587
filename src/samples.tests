// Grades for the tests to work on.
import random
import ./grade { SpreadColumn, Child, Class, ClassRequest, Earlier, Grade, Pair, Request }
import ./reading

pub fn together(first: Size, second: Size) -> Request {
  :pair(Pair { need: :together, first, second })
}

pub fn apart(first: Size, second: Size) -> Request { :pair(Pair { need: :apart, first, second }) }

pub fn place_in(child: Size, classes: [Size]) -> Request {
  :class(ClassRequest { need: :place_in, child, classes: copy classes })
}

pub fn keep_out(child: Size, class: Size) -> Request {
  :class(ClassRequest { need: :keep_out_of, child, classes: [class] })
}

// A grade whose children differ only in their requests.
pub fn plain_grade(child_count: Size, limits: [Int], requests: [Request] = []) -> Grade {
  Grade {
    children: List.filled_by(child_count, child => Child { name: "child {child}" }),
    requests: copy requests,
    classes: List.filled_by(limits.size, at => Class { name: "class {at}", limit: limits[at] }),
  }
}

// The same grade, where each pair is a child and a friend whom they chose.
pub fn with_choices(grade: Grade, choices: [(Size, Size)]) -> Grade {
  var children = copy grade.children
  for (child, friend) in choices { children[child].friends.push(friend) }
  Grade { ..grade, children }
}

// Requests to keep every two of these children apart.
pub fn all_apart(from: Size, to: Size) -> List<Request> {
  var requests = List<Request>()
  for first in from..to {
    for second in first + 1..to { requests.push(apart(first, second)) }
  }

  requests
}

// A grade that's small enough to try every placement of, with tight limits and many requests.
pub fn small_grade(seed: Int) -> Grade {
  var rng = random.new(seed), requests = List<Request>(), choices = List<(Size, Size)>()
  child_count = rng.between(2, 7)
  class_count = rng.between(1, 3)
  limits = List.filled_by(class_count, _ => max(child_count / class_count + rng.between(-1, 3), 1))
  for _ in 0..rng.below(class_count * child_count) {
    (first, second) = two_children(child_count, edit rng)
    requests.push_unique(
      if rng.chance(0.25) { together(first, second) } else { apart(first, second) }
    )
  }

  for _ in 0..rng.below(2 * child_count) {
    choices.push_unique(two_children(child_count, edit rng))
  }

  with_choices(plain_grade(child_count, limits, requests), choices)
}

// The same grade, with a word from each text as each child's reading level and need. "-" is none.
pub fn with_mix(grade: Grade, levels: Str, needs: Str) -> Grade {
  var children = copy grade.children
  for at, level in levels.words().list().first_items(children.size) {
    children[at].reading = reading.parse(level)
  }

  for at, need in needs.words().list().first_items(children.size) {
    if need != "-" { children[at].support.push(need) }
  }

  Grade { ..grade, children }
}

// A small grade whose children have reading levels and needs too.
pub fn small_mixed_grade(seed: Int) -> Grade {
  with_mix(small_grade(seed), "1 2 2 - 3 1 1", "IEP - ELL IEP")
}

// The same grade with one more column, whose cells are these words over and over. "-" is blank.
pub fn with_spread_column(grade: Grade, heading: Str, cells: Str) -> Grade {
  values = cells.words().map(word => if word == "-" { none } else { some("{word}") })
  value_of = List.filled_by(grade.children.size, child => values[child % values.size])
  Grade { ..grade, spread_columns: grade.spread_columns + [SpreadColumn { heading, value_of }] }
}

// The same grade, with a few class requests after its pairs.
pub fn with_class_requests(grade: Grade, seed: Int) -> Grade {
  var rng = random.new(seed + 1), requests = copy grade.requests
  classes = List.filled_by(grade.classes.size, class => Size(class))
  for _ in 0..rng.between(1, grade.children.size / 2 + 1) {
    child = rng.below(grade.children.size)
    named = rng.sample(classes, rng.between(1, classes.size)).sorted()
    requests.push_unique(
      if rng.chance(0.5) {
        place_in(child, named)
      } else {
        keep_out(child, rng.below(classes.size))
      }
    )
  }

  Grade { ..grade, requests }
}

// The same grade, as a revision of lists in which each child had this class.
pub fn revising(grade: Grade, class_of: [Size?]) -> Grade {
  Grade { ..grade, earlier: Earlier { class_of: copy class_of, departed: [] } }
}

// The same grade, with earlier lists that pay no heed to its rules, and leave some children out.
pub fn with_earlier_lists(grade: Grade, seed: Int) -> Grade {
  var rng = random.new(seed + 2)
  revising(grade, grade.children.map(_ => if rng.chance(0.25) {
    none
  } else {
    Size(rng.below(grade.classes.size))
  }))
}

pub fn two_children(child_count: Size, edit rng: random.Rng) -> (Size, Size) {
  first = rng.below(child_count)
  (first, (first + 1 + rng.below(child_count - 1)) % child_count)
}

// A grade of up to 14 children in up to five classes, with few seats to spare. It has enough
// requests that about half of them are impossible, and often only after some backtracking.
pub fn tight_grade(seed: Int) -> Grade {
  var rng = random.new(seed), requests = List<Request>()
  child_count = rng.between(8, 14)
  var limits = List.filled(rng.between(2, 5), 1)
  for _ in limits.size..child_count + rng.below(3) { limits[rng.below(limits.size)] += 1 }
  for _ in 0..rng.below(child_count / 2) {
    (first, second) = two_children(child_count, edit rng)
    requests.push_unique(together(first, second))
  }

  for _ in 0..rng.below(limits.size * child_count * 2 / 3) {
    (first, second) = two_children(child_count, edit rng)
    requests.push_unique(apart(first, second))
  }

  plain_grade(child_count, limits, requests)
}
