import ./samples { apart, plain_grade }

test "a class with no children is still shown" {
  placement = Placement.checked(plain_grade(1, [1, 1]), [0]) else panic("it keeps the rules")
  expect of_placement(placement).has("class 1: 0 children, limit 1")
}

test "a conflict that isn't known to be minimal doesn't promise that one change will end it" {
  requests = [apart(0, 1), apart(1, 2)]
  expect of_conflict(plain_grade(3, [3], requests), Conflict { requests, is_minimal: false }) == [
    "No lists are possible. With 1 class of at most 3, these requests conflict:",
    "  child 0 and child 1 must be apart",
    "  child 1 and child 2 must be apart",
    "Some of them may not be needed for the conflict. A higher --effort may narrow it down.",
  ]
}
