// Takes a grade to its class lists, or to the reason that it has none.
import ./board { Board }
import ./budget { Budget, Meter }
import ./chains
import ./conflict { Conflict }
import ./exhaustive
import ./grade { ClassRequest, Grade, Request }
import ./moves
import ./placement {
  Placement, is_possible, is_possible_without_moves, meets, moves_nobody, needs_a_seat_each,
}
import ./search { Outcome }
import ./shortage { Shortage }
import ./trades

pub type Plan =
  | placed(Placement)
  | too_few_seats(Int)
  | short_of_seats(Shortage)
  | conflicting(Conflict)
  | undecided
  | unsure_of_moves  // There are lists, but it isn't known whether any of them move nobody.

// With no more children than this, a shortage is shown as a conflict, which names them.
const max_named_children = 10

pub fn plan(grade: Grade, budget: Budget, seed: Int) -> Plan {
  claim if result is :placed(placement) { placement.grade == grade }
  claim if result is :placed(placement) and is_possible_without_moves(grade) {
    moves_nobody(grade, placement.class_of)
  }

  claim if result is :too_few_seats(count) {
    count == grade.classes.sum(class => class.limit) and not is_possible(grade, grade.requests)
  }

  claim if result is :short_of_seats(found) {
    not is_possible(grade, grade.requests) and shortage.is_shortage_in(grade, found)
  }

  claim if result is :conflicting(found) {
    not is_possible(grade, grade.requests) and conflict.is_conflict_in(grade, found)
  }

  seats = grade.classes.sum(class => i128(class.limit))
  if seats < grade.children.size {
    proof needs_a_seat_each(grade, grade.requests, grade.classes.map(class => class.limit))
    return :too_few_seats(Int(seats))
  }

  if shortage.find(grade) is some(found) and found.children > max_named_children {
    return :short_of_seats(found)
  }

  var must_move = false, is_unsure_of_moves = false
  if grade.earlier is some(earlier) {
    held = holding(grade, earlier.class_of)
    var for_held = budget.allowance(held)
    match search.find_classes(held, held.requests, edit for_held) {
      :found(class_of) => return :placed(place_newcomers(grade, held, class_of, budget, seed))
      :impossible => must_move = true
      :undecided => is_unsure_of_moves = true
    }
  }

  // Looking for the fewest moves would use up its patience on a grade that has no lists at all. But
  // a short look usually finds some, and is quicker than a search of the whole grade.
  nearby = if must_move { moves.fewest(grade, budget.short_look()) } else { none }
  var allowance = budget.allowance(grade)
  outcome = match nearby {
    some(class_of) => Outcome.found(class_of)
    none => search.find_classes(grade, grade.requests, edit allowance)
  }

  if must_move
      and outcome is not :impossible
      and moves.fewest(grade, Meter(budget.patience)) is some(class_of) {
    return :placed(revise(grade, class_of, budget, seed))
  }

  var afresh = budget.allowance(grade)
  match outcome {
    :found(_) if is_unsure_of_moves => :unsure_of_moves
    :found(class_of) if grade.earlier is not none => :placed(revise(grade, class_of, budget, seed))
    :found(class_of) => :placed(improve(grade, class_of, budget, seed))
    :impossible => :conflicting(conflict.find_conflict(grade, allowance.for_conflict()))
    :undecided => match conflict.find_around_one_child(grade, edit afresh) {
      some(found) => :conflicting(found)
      none => :undecided
    }
  }
}

fn improve(grade: Grade, class_of: [Size], budget: Budget, seed: Int) -> Placement {
  claim result.grade == grade

  start = Placement.checked(grade, class_of) else panic("the search keeps every rule")
  trade_count = budget.trades_per_child * Board(grade, class_of).movable_children().size
  exhaustive.improve(trades.improve(start, trade_count, seed), budget.placements)
}

// Improves lists in which somebody has to move. The chains decide who does, and then the newcomers
// are placed around them.
fn revise(grade: Grade, class_of: [Size], budget: Budget, seed: Int) -> Placement {
  claim result.grade == grade

  start = Placement.checked(grade, class_of) else panic("the search keeps every rule")
  chained = chains.improve(start, budget.trades_per_child * class_of.size, seed).class_of
  held = holding(
    grade,
    List.filled_by(chained.size, child => grade.earlier_class(child).map(_ => chained[child])),
  )
  exhaustive.improve(place_newcomers(grade, held, chained, budget, seed), budget.placements)
}

// The same grade, with a request for each child who has a class here to stay in it. It's only for
// finding lists, so no such request is ever shown in a conflict.
fn holding(grade: Grade, held_in: [Size?]) -> Grade {
  require held_in.size == grade.children.size
  claim result.children == grade.children and result.classes == grade.classes
  claim every class_of: List<Size> {
    meets(result.requests, class_of)
      == (meets(grade.requests, class_of) and stays(held_in, class_of))
  }

  var requests = copy grade.requests
  for child, held in held_in {
    if held is some(class) {
      requests.push(:class(ClassRequest { need: :place_in, child, classes: [class] }))
    }
  }

  Grade { ..grade, requests }
}

spec fn stays(held_in: [Size?], class_of: [Size]) -> Bool {
  every child, held in held_in { held is none or class_of.get(child) == held }
}

// Finds the best classes for the children who aren't held in theirs.
fn place_newcomers(
  grade: Grade,
  held: Grade,
  class_of: [Size],
  budget: Budget,
  seed: Int,
) -> Placement {
  claim result.grade == grade and meets(held.requests, result.class_of)

  best = improve(held, class_of, budget, seed)
  Placement.checked(grade, best.class_of) else panic("the held grade has all of the grade's rules")
}
