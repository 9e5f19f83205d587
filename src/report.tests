import ./samples { apart, plain_grade, with_mix }

test "a class with no children is still shown" {
  placement = Placement.checked(plain_grade(1, [1, 1]), [0]) else panic("it keeps the rules")
  expect of_placement(placement).lines().has("class 1: 0 children, limit 1")
}

test "a conflict that isn't known to be minimal doesn't promise that one change will end it" {
  requests = [apart(0, 1), apart(1, 2)]
  expect of_conflict(plain_grade(3, [3], requests), Conflict { requests, is_minimal: false }) == [
    "No lists are possible. With 1 class of at most 3, these requests conflict:",
    "  child 0 and child 1 must be apart",
    "  child 1 and child 2 must be apart",
    "Some of them may not be needed for the conflict. A higher --effort may narrow it down.",
  ]
}

test "the columns line up after names of any width, and a row with only a name is kept" {
  grade = with_mix(plain_grade(3, [3]), "1 2", "")
  var children = copy grade.children
  for at, name in ["李小龙", "Zoe\u{308}", "Bo"] { children[at].name = name }
  placement = Placement.checked(Grade { ..grade, children }, [0, 0, 0]) else panic("it's valid")
  expect of_placement(placement).lists[0] == [
    "class 0: 3 children, limit 3",
    "  Name    Reading  Support  Chosen friends here",
    "  李小龙  1",
    "  Zoe\u{308}     2",
    "  Bo",
  ]
}
