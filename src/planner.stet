// Takes a grade to its class lists, or to the reason that it has none.
import ./conflict { Conflict }
import ./exhaustive
import ./grade { Grade }
import ./placement { Placement, is_possible, needs_a_seat_each }
import ./search { Patience }
import ./trades

pub type Plan = placed(Placement) | too_few_seats(Int) | conflicting(Conflict) | undecided

// How long to work for. The default patience is a few seconds' worth.
pub data Budget {
  patience: Int = 100_000_000,
  trades_per_child: Int = 4000,
  placements: Int = 1_000_000,  // A grade with no more placements than this has them all tried.
}

pub fn Budget.times(self, effort: Int) -> Budget {
  Budget {
    patience: @patience * effort,
    trades_per_child: @trades_per_child * effort,
    placements: @placements * effort,
  }
}

pub fn plan(grade: Grade, budget: Budget, seed: Int) -> Plan {
  claim if result is :placed(placement) { placement.grade == grade }
  claim if result is :too_few_seats(count) {
    count == grade.classes.sum(class => class.limit) and not is_possible(grade, grade.requests)
  }

  claim if result is :conflicting(found) {
    not is_possible(grade, grade.requests) and conflict.is_conflict_in(grade, found)
  }

  seats = grade.classes.sum(class => i128(class.limit))
  if seats < grade.children.size {
    proof needs_a_seat_each(grade, grade.requests, grade.classes.map(class => class.limit))
    return :too_few_seats(Int(seats))
  }

  var patience = Patience { left: budget.patience }
  match search.find_classes(grade, grade.requests, edit patience) {
    :found(class_of) => {
      start = Placement.checked(grade, class_of) else panic("the search keeps every rule")
      traded = trades.improve(start, budget.trades_per_child * grade.children.size, seed)
      :placed(exhaustive.improve(traded, budget.placements))
    }
    :impossible => :conflicting(conflict.find_conflict(grade, Patience { left: budget.patience }))
    :undecided => match conflict.find_around_one_child(grade, Patience { left: budget.patience }) {
      some(found) => :conflicting(found)
      none => :undecided
    }
  }
}
