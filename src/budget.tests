import ./samples { plain_grade }

fn limits_of(allowance: Allowance) -> (Int, Int) {
  (allowance.patience.left(), allowance.work.left())
}

test "a limit runs out once all of it is spent, and not before" {
  var meter = Meter(10)
  meter.spend(9)
  expect not meter.has_run_out()
  meter.spend(1)
  expect meter.has_run_out()
}

test "the work grows with the effort, and with a grade of more than 100" {
  budget = Budget { patience: 5, conflict_work_per_child: 2 }.times(10)
  expect limits_of(budget.allowance(plain_grade(3, [3]))) == (50, 2000)
  expect limits_of(budget.allowance(plain_grade(101, [101]))) == (50, 2020)
}

test "a conflict gets fresh patience and the work that's left, or at least an eighth" {
  (spent, left) = each((100, 700), (5000, 100))
  var allowance = Allowance(80, 800)
  allowance.patience.spend(70)
  allowance.work.spend(spent)
  expect limits_of(allowance.for_conflict()) == (80, left)
}

test "a trial gets an eighth of the patience, and its work is taken from both halves" {
  var first_half = Allowance(80, 801).for_first_half(), trial = first_half.for_trial()
  expect limits_of(trial) == (10, 400)

  trial.patience.spend(12)
  trial.work.spend(450)
  first_half.charge(trial)
  expect limits_of(first_half) == (68, -50)
  expect limits_of(second_half_after(first_half)) == (80, 350)
}
