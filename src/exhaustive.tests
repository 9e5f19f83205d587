import ./samples { keep_out, place_in, plain_grade, with_choices }

test "every placement is tried up to the budget, and none past it" {
  grade = with_choices(plain_grade(4, [2, 2]), [(0, 1), (2, 3)])
  start = Placement.checked(grade, [0, 1, 0, 1]) else panic("it keeps the rules")
  expect improve(start, 16).without_friend().is_empty()
  expect improve(start, 15).class_of == start.class_of
}

test "only the classes that a child may be in count toward the budget of placements" {
  requests = [place_in(0, [0]), place_in(2, [1]), keep_out(1, 2)]
  grade = with_choices(plain_grade(4, [2, 2, 2], requests), [(0, 1), (2, 3)])
  start = Placement.checked(grade, [0, 1, 1, 0]) else panic("it keeps the rules")
  expect improve(start, 6).class_of == [0, 0, 1, 1]
  expect improve(start, 5).class_of == start.class_of
}
