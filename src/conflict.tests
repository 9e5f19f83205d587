import random
import ./samples {
  all_apart, apart, plain_grade, small_grade, together, two_children, with_class_requests,
}
import ./slow_models { every_placement }

fn conflict_in(grade: Grade, patience: Int = 10_000_000, work: Int = 2_000_000_000) -> Conflict {
  find_conflict(grade, Allowance(patience, work))
}

fn has_placement(grade: Grade, requests: [Request]) -> Bool {
  not every_placement(Grade { ..grade, requests: copy requests }).is_empty()
}

test "a conflict's requests really conflict, and each of them is needed" (seed: u32) {
  for offset in 0..10 {
    grade = small_grade(Int(seed) * 10 + offset)
    expect_sound_conflict(grade)
    expect_sound_conflict(with_class_requests(grade, Int(seed) + offset))
  }
}

fn expect_sound_conflict(grade: Grade) {
  if has_placement(grade, grade.requests) { return }
  conflict = conflict_in(grade)
  expect conflict.is_minimal
  expect conflict.requests == grade.requests.filter(request => conflict.requests.has(request))
  expect not has_placement(grade, conflict.requests)
  for dropped in conflict.requests {
    expect has_placement(grade, conflict.requests.filter(request => request != dropped))
  }
}

test "a group that's too large for any class" {
  chain = [together(0, 1), together(1, 2), together(2, 3)]
  grade = plain_grade(9, [3, 3, 3], [apart(4, 5)] + chain + [together(6, 7)])
  expect conflict_in(grade) == Conflict { requests: chain, is_minimal: true }
}

test "three children are shown in place of a ring of nine, in either order" {
  ring = List.filled_by(9, child => apart(child, (child + 1) % 9))
  triangle = all_apart(9, 12)
  requests = each(ring + triangle, triangle + ring)
  expect conflict_in(plain_grade(12, [12, 12], requests)).requests == triangle
}

test "a knot of five is narrowed down even if the whole grade used up the patience" {
  var rng = random.new(1), requests = all_apart(30, 35)
  for _ in 0..150 {
    (first, second) = two_children(30, edit rng)
    requests.push_unique(apart(first, second))
  }

  conflict = conflict_in(plain_grade(35, [35, 35, 35, 35], requests), patience: 2000)
  expect conflict == Conflict { requests: all_apart(30, 35), is_minimal: true }
}

test "with no patience the conflict is still real, but isn't called minimal" {
  grade = plain_grade(7, [2, 3, 4, 5], all_apart(0, 5) + [apart(5, 6)])
  conflict = conflict_in(grade, patience: 0)
  expect not conflict.is_minimal
  expect not has_placement(grade, conflict.requests)
}

test "however soon the work runs out, the conflict is real, and only minimal if it says so" (
  seed: u32,
) {
  grade = with_class_requests(small_grade(seed), seed)
  if has_placement(grade, grade.requests) { return }
  expect conflict_in(grade, work: 0) == Conflict { requests: grade.requests, is_minimal: false }

  for power in 8..18 {
    conflict = conflict_in(grade, work: 1 << power)
    expect not has_placement(grade, conflict.requests)
    expect not conflict.is_minimal or conflict.requests.all(dropped => {
      has_placement(grade, conflict.requests.filter(request => request != dropped))
    })
  }
}
