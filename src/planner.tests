import random
import ./grade { Request }
import ./samples {
  all_apart, apart, keep_out, plain_grade, revising, small_mixed_grade, together, two_children,
  with_choices, with_class_requests, with_earlier_lists, with_mix, with_spread_column,
}
import ./slow_models { every_placement, rank }

// No trades are made, so that they can't hide a placement that's never tried.
fn lists_for(grade: Grade, budget: Budget = Budget { trades_per_child: 0 }) -> Placement {
  :placed(placement) = plan(grade, budget, 1) else panic("the grade is possible")
  placement
}

fn sizes_of(placement: Placement) -> List<Int> {
  List.filled_by(placement.grade.classes.size, class => placement.members(class).size)
}

// New lists

test "the best lists are found even if every trade toward them is a bad one" {
  requests = [together(0, 1), together(2, 4), apart(3, 0), apart(3, 4)]
  choices: List<(Size, Size)> = [(2, 1), (2, 3), (2, 4), (3, 0), (3, 1), (3, 4)]
  lists = lists_for(with_choices(plain_grade(5, [4, 2, 1], requests), choices), Budget {})
  expect sizes_of(lists) == [2, 2, 1]
  expect lists.without_friend() == [3]
}

test "any small grade gets the best lists that there are" (seed: u32) {
  mixed = small_mixed_grade(seed)
  grade = each(mixed, with_class_requests(mixed, seed))
  best = every_placement(grade).map(class_of => rank(grade, class_of)).min() else return
  expect rank(grade, lists_for(grade).class_of) == best
}

// Nine or ten children in two classes. The first five are alike, and children choose and must be
// with their own kind, so that ranges pull against friends and requests.
fn cliquish_grade(seed: Int) -> Grade {
  var rng = random.new(seed), choices = List<(Size, Size)>(), requests = List<Request>()
  child_count = rng.between(9, 10)
  for (first, size) in [(0, 5), (5, child_count - 5)] {
    for child in 0..size {
      pair = (Size(first + child), Size(first + (child + rng.between(1, size - 1)) % size))
      if rng.chance(0.3) { requests.push(together(pair.0, pair.1)) } else { choices.push(pair) }
    }
  }

  grade = plain_grade(child_count, [rng.between(4, 7), 6], requests)
  with_mix(with_choices(grade, choices), "1 1 1 1 1 2 2 2 2 -", "IEP IEP IEP ELL IEP")
}

test "a small grade gets the best lists when friends or requests pull a count out of range" (
  seed: u32,
) {
  cliques = cliquish_grade(seed)
  grade = each(cliques, with_spread_column(cliques, "Gender", "F F F - M M M M M M"))
  best = every_placement(grade).map(class_of => rank(grade, class_of)).min() else return
  expect rank(grade, lists_for(grade).class_of) == best
}

test "a grade with more placements than an Int can count is still placed" {
  expect sizes_of(lists_for(plain_grade(64, [32, 32]))) == [32, 32]
}

// Grades that are hard to decide

test "running out of patience gives neither lists nor a conflict" {
  grade = plain_grade(5, [2, 3, 4, 5], all_apart(0, 5))
  expect plan(grade, Budget { patience: 1 }, 1) is :undecided
}

fn expect_knot_is_found(seed: Int) {
  var rng = random.new(seed)
  class_count = rng.between(4, 6)
  limits = List.filled_by(class_count, class => 12 + class)
  knot = all_apart(0, class_count + 1)
  budget = Budget { patience: 200_000 }
  expect plan(plain_grade(48, limits, knot), budget, 1) is :conflicting(_)

  var requests = copy knot
  for _ in 0..rng.below(60) {
    (first, second) = two_children(48, edit rng)
    requests.push_unique(apart(min(first, second), max(first, second)))
  }

  expect plan(plain_grade(48, limits, requests), budget, 1) is :conflicting(_)
}

test "a knot that's found by itself isn't hidden by the rest of the grade" (seed: u32) {
  expect_knot_is_found(seed)
}

test "a knot isn't hidden by other requests about its own children" {
  expect_knot_is_found(2112866779)
}

// Revisions

test "a small revision gets the best lists, or the conflict that it has anyway" (seed: u32) {
  mixed = small_mixed_grade(seed)
  afresh = each(mixed, with_class_requests(mixed, seed), cliquish_grade(seed))
  grade = with_earlier_lists(afresh, seed)
  if every_placement(grade).map(class_of => rank(grade, class_of)).min() is some(best) {
    expect rank(grade, lists_for(grade).class_of) == best
  } else {
    expect plan(grade, Budget {}, 1) == plan(afresh, Budget {}, 1)
  }
}

test "when nobody need move, only the newly placed count toward being small" {
  choices = List.filled_by(4, at => (Size(96 + at), Size(3 - at)))
  grade = with_choices(plain_grade(100, [25, 25, 25, 25]), choices)
  earlier = List.filled_by(100, child => if child < 96 { some(Size(child % 4)) } else { none })
  lists = lists_for(revising(grade, earlier), Budget { trades_per_child: 0, placements: 256 })
  expect lists.moved().is_empty() and lists.class_of[96..] == [3, 2, 1, 0]
}

test "nobody is moved for the sake of sizes, ranges or friends" {
  grade = with_choices(with_mix(plain_grade(60, [60, 60, 60]), "1 ".repeat(30), ""), [(0, 59)])
  earlier = List.filled_by(60, child => some(Size(child / 50)))
  expect sizes_of(lists_for(revising(grade, earlier), Budget {})) == [50, 10, 0]
}

test "if it can't tell whether anyone has to move, it gives up" {
  // Five newcomers must all be apart, and the fifth class is full of children who were there.
  grade = plain_grade(7, [2, 3, 4, 5, 2], all_apart(0, 5))
  revision = revising(grade, [none, none, none, none, none, 4, 4])
  expect plan(revision, Budget { patience: 1 }, 1) is :unsure_of_moves
  expect lists_for(revision).moved().size == 1
}

// The best rank of any lists that are one swap from these.
fn best_swap(grade: Grade, class_of: [Size]) -> (Int, Int, Int, Int, Int)? {
  var ranks = List<(Int, Int, Int, Int, Int)>()
  for second in 0..class_of.size {
    for first in 0..second {
      var swapped = copy class_of
      swapped.swap(first, second)
      if Placement.checked(grade, swapped) is not none { ranks.push(rank(grade, swapped)) }
    }
  }

  ranks.min()
}

test "in full classes of a larger grade, a new separation gets the best swap that there is" {
  var rng = random.new(each(0..10))
  choices = List.filled_by(40, _ => two_children(40, edit rng))
  levels = List.filled_by(40, _ => "{rng.below(3)}").join(" ")
  mixed =
    with_mix(with_choices(plain_grade(40, [10, 10, 10, 10], [apart(0, 4)]), choices), levels, "")
  earlier = List.filled_by(40, child => Size(child % 4))
  grade = revising(mixed, earlier.map(class => some(class)))
  expect rank(grade, lists_for(grade, Budget {}).class_of) == best_swap(grade, earlier)
}

test "newcomers are placed well even where somebody has to move" {
  // Each of the last 20 children chose the one whose number is 40 less.
  choices = List.filled_by(20, at => (Size(40 + at), Size(at)))
  grade = with_choices(plain_grade(60, [15, 15, 15, 15], [keep_out(39, 3)]), choices)
  earlier = List.filled_by(60, child => if child < 40 { some(Size(child % 4)) } else { none })
  lists = lists_for(revising(grade, earlier), Budget {})
  expect lists.moved() == [39] and lists.without_friend().size == 1
}
