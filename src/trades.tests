import random
import ./grade { Grade, Request }
import ./samples {
  apart, keep_out, place_in, plain_grade, small_mixed_grade, together, with_choices,
  with_class_requests, with_mix, with_spread_column,
}
import ./slow_models { every_placement }

fn improved(grade: Grade, start: [Size], trade_count: Int = 1000) -> Placement {
  improve(Placement.checked(grade, start) else panic("the start keeps the rules"), trade_count, 1)
}

fn score_of(grade: Grade, class_of: [Size]) -> Score { Board(grade, class_of).score }

test "readers and needs are spread evenly" {
  grade = with_mix(plain_grade(12, [4, 4, 4]), "1 1 1 2 2 2 3 3 3 4 4 4", "A A A B B B")
  lists = improved(grade, [0, 0, 0, 0, 1, 1, 1, 1, 2, 2, 2, 2])
  for class in 0..3 {
    expect lists.members(class).map(child => child / 3) == [0, 1, 2, 3]
  }
}

test "a separation is kept even though giving it up would balance the classes" {
  grade = with_mix(plain_grade(4, [2, 2], [apart(0, 2), apart(0, 3)]), "1 1 2 2", "")
  lists = improved(grade, [0, 0, 1, 1])
  expect lists.class_of[0] == lists.class_of[1]
}

test "a separation is kept even between children who chose each other" {
  grade = with_choices(plain_grade(2, [2, 2], [apart(0, 1)]), [(0, 1), (1, 0)])
  expect improved(grade, [0, 1]).without_friend() == [0, 1]
}

test "friends come before the mix" {
  grade = with_choices(with_mix(plain_grade(4, [2, 2]), "1 1 2 2", ""), [(0, 1)])
  expect improved(grade, [0, 1, 0, 1]).without_friend().is_empty()
}

test "a child whom everyone chose doesn't empty a class" {
  grade =
    with_choices(plain_grade(8, [8, 8]), List.filled_by(7, child => (Size(child + 1), Size(0))))
  lists = improved(grade, [0; 8])
  expect lists.members(lists.class_of[0]).size == 5
}

test "trading keeps the rules, and never ends worse than it began" (seed: u32, trade_count: u8) {
  mixed = small_mixed_grade(seed)
  grade = each(mixed, with_class_requests(mixed, seed))
  start = every_placement(grade).last() else return
  expect score_of(grade, improved(grade, start, trade_count).class_of) <= score_of(grade, start)
}

test "the trades alone find the best lists for these hundred small grades" {
  for seed in 0..100 {
    grade = small_mixed_grade(seed)
    all = every_placement(grade)
    best = all.map(class_of => score_of(grade, class_of)).min() else continue
    expect score_of(grade, improved(grade, all[0]).class_of) == best
  }
}

// Each child chose the next one round a ring, so trading single children always costs a friend.
fn rings(ring_count: Size, ring_size: Size) -> List<(Size, Size)> {
  List.filled_by(ring_count * ring_size, child => {
    (Size(child), Size(child / ring_size * ring_size + (child + 1) % ring_size))
  })
}

test "whole friendship clusters are traded to even out the mix" {
  levels = "1 ".repeat(16) + "2 ".repeat(16) + "3 ".repeat(16) + "4 ".repeat(16)
  grade = with_choices(with_mix(plain_grade(64, [16, 16, 16, 16]), levels, ""), rings(16, 4))
  lists = improved(grade, List.filled_by(64, child => Size(child / 16)), trade_count: 5000)
  expect score_of(grade, lists.class_of) == Score {}
}

fn three_levels_of_24(limit: Int, requests: [Request] = []) -> Grade {
  levels = "1 ".repeat(24) + "2 ".repeat(24) + "3 ".repeat(24)
  with_mix(plain_grade(72, [limit, limit, limit], requests), levels, "")
}

fn by_level() -> List<Size> { List.filled_by(72, child => Size(child / 24)) }

test "the mix is evened out around clusters that can't be split evenly" {
  // The weakest readers form rings of 7, 8 and 9. That's in range, and evening it costs friends.
  choices = List.filled_by(24, child => {
    next = match child {
      6 => 0
      14 => 7
      23 => 15
      else => child + 1
    }

    (Size(child), Size(next))
  })

  grade = with_choices(three_levels_of_24(24), choices)
  lists = improved(grade, by_level(), trade_count: 5000)
  expect score_of(grade, lists.class_of) == Score { imbalance: 4 * one_child_out }
}

test "friends follow a child who has to be in a class, and the rest are evened out" {
  requests = [place_in(0, [2]), keep_out(24, 0), keep_out(24, 2), place_in(48, [0, 1])]
  grade = with_choices(three_levels_of_24(24, requests), rings(18, 4))
  start = by_level().map(class => Size(2 - class))
  expect score_of(grade, improved(grade, start, trade_count: 5000).class_of) == Score {}
}

test "a cluster that's too large for the range is cut, as few times as it can be" {
  grade = with_choices(three_levels_of_24(24), rings(1, 24))
  score = score_of(grade, improved(grade, by_level(), trade_count: 20_000).class_of)
  expect (score.lopsided, score.out_of_range, score.without_friend) == (0, 0, 3)
}

test "no request or limit is given up for a range, and the counts come as near as they can" {
  // Twelve of the weakest readers share a class, which is three too many, and leaves two too few.
  // That class needs 26 seats for its other levels, but its limit or near-even sizes allow fewer.
  (limit, nearest) = each((24, 7), (30, 6))
  grade = three_levels_of_24(limit, List.filled_by(11, child => together(child, child + 1)))
  lists = improved(grade, by_level(), trade_count: 5000)
  expect lists.class_of[..12].all(class => class == lists.class_of[0])
  score = score_of(grade, lists.class_of)
  expect (score.lopsided, score.out_of_range) == (0, nearest)
}

// Three classes' worth of children at three reading levels, who each chose one friend at their own
// level. So everyone can have a friend, though seldom with the levels in range.
fn like_chooses_like(seed: Int, class_size: Size) -> Grade {
  var rng = random.new(seed)
  choices = List.filled_by(3 * class_size, child => {
    friend = (child + 3 * rng.between(1, class_size - 1)) % (3 * class_size)
    (Size(child), Size(friend))
  })

  grade = plain_grade(3 * class_size, List.filled(3, class_size + 3))
  with_choices(with_mix(grade, "1 2 3 ".repeat(class_size), ""), choices)
}

test "ranges come before friends in a grade of real size too" {
  grade = like_chooses_like(6, 25)
  lists = improved(grade, List.filled_by(75, child => Size(child / 25)), trade_count: 30_000)
  expect score_of(grade, lists.class_of).out_of_range == 0
}

// The same grade with many needs, each of which two friends share. No class can be out of range for
// those, but parting a pair evens out enough rows to tempt the annealing.
fn with_needs_in_pairs(grade: Grade) -> Grade {
  var children = copy grade.children
  for at, child in grade.children[..2] {
    for need in 0..25 {
      for holder in [at, child.friends[0]] { children[holder].support.push("{at} {need}") }
    }
  }

  Grade { ..grade, children }
}

fn rank_before_evenness(grade: Grade, class_of: [Size]) -> Score {
  Score { ..score_of(grade, class_of), imbalance: 0 }
}

test "no need that's in range costs a friend, or makes a class lopsided" (seed: u32) {
  class_size = 6 + Int(seed) % 10
  start = List.filled_by(3 * class_size, child => Size(child / class_size))
  unmixed = without_mix(like_chooses_like(seed, class_size))
  mixed = with_needs_in_pairs(unmixed)
  expect rank_before_evenness(mixed, improved(mixed, start).class_of)
    <= rank_before_evenness(mixed, improved(unmixed, start).class_of)
}

test "no level or need makes a class lopsided, and only a range costs a friend" (seed: u32) {
  class_size = 6 + Int(seed) % 10
  start = List.filled_by(3 * class_size, child => Size(child / class_size))
  mixed = with_mix(like_chooses_like(seed, class_size), "", "IEP - ELL ".repeat(class_size))
  unmixed = with_mix(like_chooses_like(seed, class_size), "- ".repeat(3 * class_size), "")

  rank = rank_before_evenness(mixed, improved(mixed, start).class_of)
  blind = rank_before_evenness(mixed, improved(unmixed, start).class_of)
  just_ranges = rank_before_evenness(mixed, trade(mixed, start, :ranges, 1000, 1))
  expect rank.lopsided <= blind.lopsided
  expect rank <= blind or rank <= just_ranges
}

test "a column's values are traded just as the same needs would be" (seed: u32) {
  // Everyone has a need, so "Any support" counts as a column with one value does.
  cells = "A B B C A ".repeat(6)
  grade = like_chooses_like(seed, 10)
  spread = with_spread_column(with_spread_column(grade, "Bus", cells), "Any", "yes")
  start = List.filled_by(30, child => Size(child / 10))
  expect improved(spread, start).class_of == improved(with_mix(grade, "", cells), start).class_of
}

test "a column that's all blank changes nothing" (seed: u32) {
  grade = without_mix(like_chooses_like(seed, 10))
  start = List.filled_by(30, child => Size(child / 10))
  expect improved(with_spread_column(grade, "Bus", "-"), start, trade_count: 20).class_of
    == improved(grade, start, trade_count: 20).class_of
}
