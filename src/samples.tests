// Grades for the tests to work on.
import ./grade { Child, Class, Grade, Request }

pub fn together(first: Size, second: Size) -> Request { Request { need: :together, first, second } }
pub fn apart(first: Size, second: Size) -> Request { Request { need: :apart, first, second } }

// A grade whose children differ only in their requests.
pub fn plain_grade(child_count: Size, limits: [Int], requests: [Request] = []) -> Grade {
  Grade {
    children: List.filled_by(child_count, child => Child { name: "child {child}" }),
    requests: copy requests,
    classes: List.filled_by(limits.size, at => Class { name: "class {at}", limit: limits[at] }),
  }
}

// The same grade, where each pair is a child and a friend whom they chose.
pub fn with_choices(grade: Grade, choices: [(Size, Size)]) -> Grade {
  var children = copy grade.children
  for (child, friend) in choices { children[child].friends.push(friend) }
  Grade { ..grade, children }
}
