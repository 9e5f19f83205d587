import ./samples { apart, keep_out, place_in, plain_grade, together, with_choices }

test "a proposal that keeps the rules becomes lists" {
  grade = plain_grade(4, [3, 2], [together(0, 2), apart(0, 1)])
  placement = Placement.checked(grade, [0, 1, 0, 0]) else panic("it keeps the rules")
  expect placement.members(0) == [0, 2, 3]
  expect placement.members(1) == [1]
}

test "a proposal that breaks any one rule is refused" {
  grade = plain_grade(4, [3, 2], [together(0, 2), apart(0, 1)])
  expect Placement.checked(grade, [0, 1, 0]) is none     // A child is left out.
  expect Placement.checked(grade, [0, 1, 0, 2]) is none  // There's no third class.
  expect Placement.checked(grade, [1, 0, 1, 1]) is none  // The second class is over its limit.
  expect Placement.checked(grade, [0, 0, 0, 1]) is none  // 0 and 1 aren't apart.
  expect Placement.checked(grade, [0, 1, 1, 0]) is none  // 0 and 2 aren't together.
}

test "a proposal that puts a child in a class that's ruled out is refused" {
  grade = plain_grade(2, [2, 2, 2], [place_in(0, [0, 2]), keep_out(1, 0)])
  (first, second) = (each(0..3), each(0..3))
  expect (Placement.checked(grade, [first, second]) is none) == (first == 1 or second == 0)
}

test "one chosen friend is enough, and being chosen isn't" {
  grade = with_choices(plain_grade(4, [2, 2]), [(0, 1), (0, 2), (1, 3)])
  placement = Placement.checked(grade, [0, 0, 1, 1]) else panic("it keeps the rules")
  expect placement.without_friend() == [1]
}
