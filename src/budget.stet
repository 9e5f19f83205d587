// How long to work. Nothing is counted in time, so that every machine gives the same answer.
import ./grade { Grade }

// The limits on one run, each with what it counts and what happens when it runs out.
pub data Budget {
  // How long one attempt at a hard question may go on, which is a few seconds. Each question starts
  // with all of it.
  // - search.stet only spends it on going back, by the size of the position that it leaves, so a
  //   grade is never given up on just for being large. When it runs out, the search is undecided.
  // - moves.stet spends it on every step, forward too, by the groups that it looks at. When it runs
  //   out, that starts again once, in another way, and then gives the best lists so far, or none.
  // - conflict.stet shares it among a series of trial searches. A trial that runs out is undecided,
  //   so the requests that it left out stay in the conflict, which then may not be the smallest.
  patience: Int = 100_000_000,

  // All that the searches for a conflict do together, going forward too, at about two units to a
  // nanosecond. It's looked at between searches, and never stops one. When it runs out, a conflict
  // is shown as it stands, and if none was found yet, the run gives up.
  conflict_work_per_child: Int = 40_000_000,

  // How many trades a round tries for each child who can move, or how many chains for each child in
  // the grade. They're all tried, and the best lists are kept.
  trades_per_child: Int = 4000,

  // A grade with no more placements than this has them all tried, and any other has none tried.
  placements: Int = 1_000_000,
}

pub fn Budget.times(self, effort: Int) -> Budget {
  Budget {
    patience: @patience * effort,
    conflict_work_per_child: @conflict_work_per_child * effort,
    trades_per_child: @trades_per_child * effort,
    placements: @placements * effort,
  }
}

// A smaller grade gets as much work as one of this size, which is two or three seconds' worth. One
// of 2,000 gets under a minute's, which keeps within the times in README.md.
const least_children_for_work = 100

pub fn Budget.allowance(self, grade: Grade) -> Allowance {
  Allowance(@patience, @conflict_work_per_child * max(grade.children.size, least_children_for_work))
}

// A short look for lists with few moves gets one part in this many of the patience.
const short_look_parts = 16

pub fn Budget.short_look(self) -> Meter { Meter(@patience / short_look_parts) }

// A limit, and how much of it has been spent, which may go past it.
pub type Meter { limit: Int, spent: Int = 0 }

pub fn Meter.new(limit: Int) -> Meter { Meter { limit } }
pub fn Meter.spend(edit self, amount: Int) { @spent += amount }
pub fn Meter.has_run_out(self) -> Bool { @spent >= @limit }
pub fn Meter.renew(edit self) { @spent = 0 }
fn Meter.left(self) -> Int { @limit - @spent }

// The two limits that a search spends, as Budget describes them.
pub data Allowance { patience: Meter, work: Meter }

pub fn Allowance.new(patience: Int, work: Int) -> Allowance {
  Allowance { patience: Meter(patience), work: Meter(work) }
}

// However hard it was to show that a grade is impossible, one part in this many of the work is left
// for a conflict that's easy to see.
const reserved_work_parts = 8

// What's left for finding a conflict, once a search has spent this on showing that there is one.
pub fn Allowance.for_conflict(self) -> Allowance {
  Allowance(@patience.limit, max(@work.left(), @work.limit / reserved_work_parts))
}

// A conflict is looked for in two ways, and the first may use half of the work.
pub fn Allowance.for_first_half(self) -> Allowance { Allowance(@patience.limit, @work.left() / 2) }

// The second gets as much again, with whatever the first has left, or less what it overspent.
pub fn second_half_after(first: Allowance) -> Allowance {
  Allowance(first.patience.limit, first.work.limit + first.work.left())
}

// One hard trial may only use one part in this many of the patience that's left, so that there's
// some for the others.
const trial_parts = 8

// What the trial spends of this has to be passed to `charge`.
pub fn Allowance.for_trial(self) -> Allowance {
  Allowance(@patience.left() / trial_parts, @work.left())
}

pub fn Allowance.charge(edit self, trial: Allowance) {
  @patience.spend(trial.patience.spent)
  @work.spend(trial.work.spent)
}
