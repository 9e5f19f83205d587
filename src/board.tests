import random
import ./placement { Placement }
import ./samples {
  plain_grade, small_mixed_grade, with_class_requests, with_earlier_lists, with_mix,
  with_spread_column,
}
import ./slow_models { every_placement }

test "a perfect split scores nothing, and a worse one scores each child that's out" {
  grade = with_mix(plain_grade(4, [4, 4]), "1 1 2 2", "")
  expect Board(grade, [0, 1, 0, 1]).score == Score {}
  expect Board(grade, [0, 0, 1, 1]).score == Score { imbalance: 4 * one_child_out }
}

test "sizes are lopsided once they're more than a child from even" {
  grade = plain_grade(6, [6, 6])
  expect Board(grade, [0, 0, 0, 0, 1, 1]).score.lopsided == 0
  expect Board(grade, [0, 0, 0, 0, 0, 1]).score.lopsided == 2
}

test "each child outside a range counts, in every row and class" {
  grade = with_mix(plain_grade(12, [6, 6]), "1 1 1 1 1 1 2 2 2 2 2 2", "")
  expect Board(grade, [0, 0, 0, 0, 1, 1, 0, 0, 1, 1, 1, 1]).score.out_of_range == 0
  expect Board(grade, [0, 0, 0, 0, 0, 1, 0, 1, 1, 1, 1, 1]).score.out_of_range == 4
  expect Board(grade, [0, 0, 0, 0, 0, 0, 1, 1, 1, 1, 1, 1]).score.out_of_range == 8
}

test "after any moves, the running counts match a fresh look" (seed: u32) {
  mixed = small_mixed_grade(seed)
  grade = each(
    mixed,
    with_spread_column(mixed, "Bus", "1 - 2"),
    with_earlier_lists(with_class_requests(mixed, seed), seed),
  )
  start = every_placement(grade).first() else return
  var board = Board(grade, start), rng = random.new(seed)
  for _ in 0..30 {
    group = rng.choice(board.movable_groups()) else return
    board.move(group, rng.below(grade.classes.size))
    class_of = board.class_of_each()
    expect board.score == Board(grade, class_of).score

    placement = Placement.checked(grade, class_of)
    expect board.keeps_rules() == (placement is not none)
    if placement is some(valid) {
      expect board.score.without_friend == valid.without_friend().size
      expect board.score.moved == valid.moved().size
    }
  }
}
