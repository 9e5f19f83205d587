// Takes a grade to its class lists, or to the reason that it has none.
import ./board { Board }
import ./chains
import ./conflict { Conflict }
import ./exhaustive
import ./grade { ClassRequest, Grade, Request }
import ./moves
import ./placement {
  Placement, is_possible, is_possible_without_moves, meets, moves_nobody, needs_a_seat_each,
}
import ./search { Outcome, Patience }
import ./shortage { Shortage }
import ./trades

pub type Plan =
  | placed(Placement)
  | too_few_seats(Int)
  | short_of_seats(Shortage)
  | conflicting(Conflict)
  | undecided
  | unsure_of_moves  // There are lists, but it isn't known whether any of them move nobody.

// How long to work for. The default patience is a few seconds' worth.
pub data Budget {
  patience: Int = 100_000_000,
  trades_per_child: Int = 4000,
  placements: Int = 1_000_000,  // A grade with no more placements than this has them all tried.
  conflict_work_per_child: Int = 40_000_000,
}

pub fn Budget.times(self, effort: Int) -> Budget {
  Budget {
    patience: @patience * effort,
    trades_per_child: @trades_per_child * effort,
    placements: @placements * effort,
    conflict_work_per_child: @conflict_work_per_child * effort,
  }
}

// The work of finding a conflict and narrowing it. It's two or three seconds' worth for a grade of
// up to 100, and under a minute's for one of 2,000, which keeps within the times in README.md.
fn Budget.conflict_work(self, grade: Grade) -> Int {
  @conflict_work_per_child * max(grade.children.size, 100)
}

// With no more children than this, a shortage is shown as a conflict, which names them.
const max_named_children = 10

pub fn plan(grade: Grade, budget: Budget, seed: Int) -> Plan {
  claim if result is :placed(placement) { placement.grade == grade }
  claim if result is :placed(placement) and is_possible_without_moves(grade) {
    moves_nobody(grade, placement.class_of)
  }

  claim if result is :too_few_seats(count) {
    count == grade.classes.sum(class => class.limit) and not is_possible(grade, grade.requests)
  }

  claim if result is :short_of_seats(found) {
    not is_possible(grade, grade.requests) and shortage.is_shortage_in(grade, found)
  }

  claim if result is :conflicting(found) {
    not is_possible(grade, grade.requests) and conflict.is_conflict_in(grade, found)
  }

  seats = grade.classes.sum(class => i128(class.limit))
  if seats < grade.children.size {
    proof needs_a_seat_each(grade, grade.requests, grade.classes.map(class => class.limit))
    return :too_few_seats(Int(seats))
  }

  if shortage.find(grade) is some(found) and found.children > max_named_children {
    return :short_of_seats(found)
  }

  patience = Patience { left: budget.patience }
  var must_move = false, is_unsure_of_moves = false
  if grade.earlier is some(earlier) {
    held = holding(grade, earlier.class_of)
    match search_within(held, patience).0 {
      :found(class_of) => return :placed(place_newcomers(grade, held, class_of, budget, seed))
      :impossible => must_move = true
      :undecided => is_unsure_of_moves = true
    }
  }

  // Looking for the fewest moves would use up its patience on a grade that has no lists at all. But
  // a short look usually finds some, and is quicker than a search of the whole grade.
  nearby = if must_move { moves.fewest(grade, Patience { left: patience.left / 16 }) } else { none }
  (outcome, work_done) = match nearby {
    some(class_of) => (Outcome.found(class_of), 0)
    none => search_within(grade, patience)
  }

  if must_move and outcome is not :impossible and moves.fewest(grade, patience) is some(class_of) {
    return :placed(revise(grade, class_of, budget, seed))
  }

  var work = budget.conflict_work(grade)
  match outcome {
    :found(_) if is_unsure_of_moves => :unsure_of_moves
    :found(class_of) if grade.earlier is not none => :placed(revise(grade, class_of, budget, seed))
    :found(class_of) => :placed(improve(grade, class_of, budget, seed))
    // However hard that was to show, there's some work left for a conflict that's easy to see.
    :impossible =>
      :conflicting(conflict.find_conflict(grade, patience, max(work - work_done, work / 8)))
    :undecided => match conflict.find_around_one_child(grade, patience, edit work) {
      some(found) => :conflicting(found)
      none => :undecided
    }
  }
}

// The search's outcome, and the work that it took.
fn search_within(grade: Grade, patience: Patience) -> (Outcome, Int) {
  claim if result.0 is :impossible { not is_possible(grade, grade.requests) }

  var own = copy patience
  outcome = search.find_classes(grade, grade.requests, edit own)
  (outcome, own.work_done)
}

fn improve(grade: Grade, class_of: [Size], budget: Budget, seed: Int) -> Placement {
  claim result.grade == grade

  start = Placement.checked(grade, class_of) else panic("the search keeps every rule")
  trade_count = budget.trades_per_child * Board(grade, class_of).movable_children().size
  exhaustive.improve(trades.improve(start, trade_count, seed), budget.placements)
}

// Improves lists in which somebody has to move. The chains decide who does, and then the newcomers
// are placed around them.
fn revise(grade: Grade, class_of: [Size], budget: Budget, seed: Int) -> Placement {
  claim result.grade == grade

  start = Placement.checked(grade, class_of) else panic("the search keeps every rule")
  chained = chains.improve(start, budget.trades_per_child * class_of.size, seed).class_of
  held = holding(
    grade,
    List.filled_by(chained.size, child => grade.earlier_class(child).map(_ => chained[child])),
  )
  exhaustive.improve(place_newcomers(grade, held, chained, budget, seed), budget.placements)
}

// The same grade, with a request for each child who has a class here to stay in it. It's only for
// finding lists, so no such request is ever shown in a conflict.
fn holding(grade: Grade, held_in: [Size?]) -> Grade {
  require held_in.size == grade.children.size
  claim result.children == grade.children and result.classes == grade.classes
  claim every class_of: List<Size> {
    meets(result.requests, class_of)
      == (meets(grade.requests, class_of) and stays(held_in, class_of))
  }

  var requests = copy grade.requests
  for child, held in held_in {
    if held is some(class) {
      requests.push(:class(ClassRequest { need: :place_in, child, classes: [class] }))
    }
  }

  Grade { ..grade, requests }
}

spec fn stays(held_in: [Size?], class_of: [Size]) -> Bool {
  every child, held in held_in { held is none or class_of.get(child) == held }
}

// Finds the best classes for the children who aren't held in theirs.
fn place_newcomers(
  grade: Grade,
  held: Grade,
  class_of: [Size],
  budget: Budget,
  seed: Int,
) -> Placement {
  claim result.grade == grade and meets(held.requests, result.class_of)

  best = improve(held, class_of, budget, seed)
  Placement.checked(grade, best.class_of) else panic("the held grade has all of the grade's rules")
}
