import random
import ./placement { Placement }
import ./samples {
  apart, keep_out, place_in, plain_grade, revising, small_grade, tight_grade, together,
  two_children, with_class_requests, with_earlier_lists,
}
import ./slow_models { can_be_placed, every_placement, moves_in }
import ./grade { Request }

// The lists that are found also have to keep the rules.
fn fewest_moves(grade: Grade, patience: Int = 100_000_000) -> Int? {
  class_of = try fewest(grade, Meter(patience))
  (Placement.checked(grade, class_of) else panic("{class_of} breaks a rule")).moved().size
}

test "agrees with trying every placement" (seed: u32) {
  for offset in 0..20 {
    small = small_grade(Int(seed) * 20 + offset)
    grade = with_earlier_lists(
      if offset % 2 == 0 { small } else { with_class_requests(small, seed) },
      Int(seed) + offset,
    )
    expect fewest_moves(grade)
      == every_placement(grade).map(class_of => moves_in(grade, class_of)).min()
  }
}

test "finds lists for a nearly full grade if there are any" (seed: u32) {
  set_time_limit(120s)
  grade = with_earlier_lists(tight_grade(seed), seed)
  expect (fewest_moves(grade) is not none) == can_be_placed(grade)
}

// Eight classes of 25, where each child was in the class of their number's last octal digit.
fn moves_for(limit: Int, requests: [Request]) -> Int? {
  earlier = List.filled_by(200, child => some(Size(child % 8)))
  fewest_moves(revising(plain_grade(200, List.filled(8, limit), requests), earlier))
}

test "a request moves one child, and one more if that's the only way to make room" {
  request = each(apart(0, 8), together(0, 1), place_in(0, [5]), keep_out(0, 0))
  expect moves_for(26, [request]) == 1
  expect moves_for(25, [request]) == 2
}

test "children who have to move make room for each other" {
  expect moves_for(25, [apart(0, 8), apart(5, 13)]) == 2
  expect moves_for(25, [place_in(0, [1]), place_in(1, [2]), keep_out(2, 2)]) == 3
}

test "one child moves in place of several" {
  expect moves_for(26, [apart(0, 8), apart(8, 16), apart(8, 24)]) == 1
  expect moves_for(28, [together(0, 8), together(8, 16), apart(16, 24)]) == 1
}

// Every seat is needed, and the separations fit lists that are two swaps from the earlier ones.
test "a few moves are found among many separations and newcomers" {
  var rng = random.new(each(0..20))
  pairs = List.filled_by(400, _ => two_children(100, edit rng))
  requests = pairs.filter(((a, b)) => a % 4 != b % 4).map(((a, b)) => apart(a, b))
  var earlier = List.filled_by(100, child => if child < 70 { some(Size(child % 4)) } else { none })
  earlier.swap(0, 1)
  earlier.swap(2, 3)
  grade = revising(plain_grade(100, [25, 25, 25, 25], requests), earlier)
  expect fewest_moves(grade, patience: 2_000_000) is some(count) and count <= 4
}

test "with no patience there are no lists" {
  expect fewest_moves(revising(plain_grade(2, [1, 1]), [0, 0]), patience: 0) is none
}
