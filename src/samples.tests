// Grades for the tests to work on.
import random
import ./grade { Child, Class, Grade, Request }
import ./reading

pub fn together(first: Size, second: Size) -> Request { Request { need: :together, first, second } }
pub fn apart(first: Size, second: Size) -> Request { Request { need: :apart, first, second } }

// A grade whose children differ only in their requests.
pub fn plain_grade(child_count: Size, limits: [Int], requests: [Request] = []) -> Grade {
  Grade {
    children: List.filled_by(child_count, child => Child { name: "child {child}" }),
    requests: copy requests,
    classes: List.filled_by(limits.size, at => Class { name: "class {at}", limit: limits[at] }),
  }
}

// The same grade, where each pair is a child and a friend whom they chose.
pub fn with_choices(grade: Grade, choices: [(Size, Size)]) -> Grade {
  var children = copy grade.children
  for (child, friend) in choices { children[child].friends.push(friend) }
  Grade { ..grade, children }
}

// Requests to keep every two of these children apart.
pub fn all_apart(from: Size, to: Size) -> List<Request> {
  var requests = List<Request>()
  for first in from..to {
    for second in first + 1..to { requests.push(apart(first, second)) }
  }

  requests
}

// A grade that's small enough to try every placement of, with tight limits and many requests.
pub fn small_grade(seed: Int) -> Grade {
  var rng = random.new(seed), requests = List<Request>(), choices = List<(Size, Size)>()
  child_count = rng.between(2, 7)
  class_count = rng.between(1, 3)
  limits = List.filled_by(class_count, _ => max(child_count / class_count + rng.between(-1, 3), 1))
  for _ in 0..rng.below(class_count * child_count) {
    (first, second) = two_children(child_count, edit rng)
    requests.push_unique(
      if rng.chance(0.25) { together(first, second) } else { apart(first, second) }
    )
  }

  for _ in 0..rng.below(2 * child_count) {
    choices.push_unique(two_children(child_count, edit rng))
  }

  with_choices(plain_grade(child_count, limits, requests), choices)
}

// The same grade, with a word from each text as each child's reading level and need. "-" is none.
pub fn with_mix(grade: Grade, levels: Str, needs: Str) -> Grade {
  var children = copy grade.children
  for at, level in levels.words().list().first_items(children.size) {
    children[at].reading = reading.parse(level)
  }

  for at, need in needs.words().list().first_items(children.size) {
    if need != "-" { children[at].support.push(need) }
  }

  Grade { ..grade, children }
}

pub fn two_children(child_count: Size, edit rng: random.Rng) -> (Size, Size) {
  first = rng.below(child_count)
  (first, (first + 1 + rng.below(child_count - 1)) % child_count)
}

// The slow model: tries each class for each child, and keeps the placements that obey the spec.
pub fn every_placement(grade: Grade) -> List<List<Size>> {
  var partial: List<List<Size>> = [[]]
  for _ in grade.children {
    var longer = List<List<Size>>()
    for start in partial {
      for class, each in grade.classes {
        if start.count(other => other == class) < each.limit { longer.push(start + [class]) }
      }
    }

    partial = longer
  }

  partial.filter(class_of => grade.requests.all(request => {
    (class_of[request.first] == class_of[request.second]) == (request.need == :together)
  }))
}
