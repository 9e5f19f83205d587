import ./samples {
  plain_grade, revising, small_mixed_grade, with_class_requests, with_earlier_lists,
}
import ./slow_models { every_placement, rank }

test "chains keep the rules, and never end worse than they began" (seed: u32, chain_count: u8) {
  mixed = small_mixed_grade(seed)
  grade = with_earlier_lists(each(mixed, with_class_requests(mixed, seed)), seed)
  class_of = every_placement(grade).last() else return
  start = Placement.checked(grade, class_of) else panic("it keeps the rules")
  expect rank(grade, improve(start, chain_count, 1).class_of) <= rank(grade, class_of)
}

test "a single class leaves a chain nowhere to go" {
  start = Placement.checked(revising(plain_grade(1, [1]), [none]), [0]) else panic("it has a seat")
  expect improve(start, 1, 1) == start
}
