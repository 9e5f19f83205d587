// Takes a grade to its class lists, or to the reason that it has none.
import ./board { Board }
import ./budget { Budget, Meter }
import ./chains
import ./conflict { Conflict }
import ./exhaustive
import ./grade { ClassRequest, Earlier, Grade }
import ./moves
import ./placement {
  Placement, is_possible, is_possible_without_moves, meets, moves_nobody, needs_a_seat_each,
}
import ./search
import ./shortage { Shortage }
import ./trades

pub type Plan =
  | placed(Placement)
  | grade_too_large(seats: Int)       // All the classes together can't hold the children.
  | classes_oversubscribed(Shortage)  // They could, but class requests overfill some of them.
  | conflicting(Conflict)
  | undecided
  | unsure_of_moves  // There are lists, but it isn't known whether any of them move nobody.

// With no more children than this, a shortage is shown as a conflict, which names them.
const max_named_children = 10

pub fn plan(grade: Grade, budget: Budget, seed: Int) -> Plan {
  claim if result is :placed(placement) { placement.grade == grade }
  claim if result is :placed(placement) and is_possible_without_moves(grade) {
    moves_nobody(grade, placement.class_of)
  }

  claim if result is :grade_too_large(count) {
    count == grade.classes.sum(class => class.limit) and not is_possible(grade, grade.requests)
  }

  claim if result is :classes_oversubscribed(found) {
    not is_possible(grade, grade.requests) and shortage.is_shortage_in(grade, found)
  }

  claim if result is :conflicting(found) {
    not is_possible(grade, grade.requests) and conflict.is_conflict_in(grade, found)
  }

  seats = grade.classes.sum(class => i128(class.limit))
  if seats < grade.children.size {
    proof needs_a_seat_each(grade, grade.requests, grade.classes.map(class => class.limit))
    return :grade_too_large(Int(seats))
  }

  if shortage.find(grade) is some(found) and found.children > max_named_children {
    return :classes_oversubscribed(found)
  }

  match grade.earlier {
    none => plan_new_lists(grade, budget, seed)
    some(earlier) => plan_revision(grade, earlier, budget, seed)
  }
}

fn plan_new_lists(grade: Grade, budget: Budget, seed: Int) -> Plan {
  match search_or_explain(grade, budget) {
    :found(class_of) => :placed(improve(grade, class_of, budget, seed))
    :conflicting(found) => :conflicting(found)
    :undecided => :undecided
  }
}

// First finds out whether everyone can stay where they were.
fn plan_revision(grade: Grade, earlier: Earlier, budget: Budget, seed: Int) -> Plan {
  held = holding(grade, earlier.class_of)
  var allowance = budget.allowance(held)
  match search.find_classes(held, held.requests, edit allowance) {
    :found(class_of) => :placed(place_newcomers(grade, held, class_of, budget, seed))
    :impossible => plan_moves(grade, budget, seed)
    // Lists might now move somebody for nothing, so the only answer left to give is a conflict.
    :undecided => match search_or_explain(grade, budget) {
      :found(_) => :unsure_of_moves
      :conflicting(found) => :conflicting(found)
      :undecided => :undecided
    }
  }
}

// Revises lists in which somebody has to move.
fn plan_moves(grade: Grade, budget: Budget, seed: Int) -> Plan {
  // Looking for the fewest moves would use up its patience on a grade that has no lists at all, so
  // any lists will do at first. A short look usually finds some sooner than the search would.
  var any_lists = moves.fewest(grade, budget.short_look())
  if any_lists is none {
    var allowance = budget.allowance(grade)
    match search.find_classes(grade, grade.requests, edit allowance) {
      :found(class_of) => any_lists = class_of
      :impossible => return :conflicting(conflict.find_conflict(grade, allowance.for_conflict()))
      :undecided => {}
    }
  }

  if (moves.fewest(grade, Meter(budget.patience)) else any_lists) is some(class_of) {
    return :placed(improve_moves(grade, class_of, budget, seed))
  }

  if small_conflict(grade, budget) is some(found) { :conflicting(found) } else { :undecided }
}

type Finding = found(class_of: List<Size>) | conflicting(Conflict) | undecided

// Finds any lists that keep the rules, whatever the earlier ones were, or else a conflict.
fn search_or_explain(grade: Grade, budget: Budget) -> Finding {
  var allowance = budget.allowance(grade)
  match search.find_classes(grade, grade.requests, edit allowance) {
    :found(class_of) => :found(class_of)
    :impossible => :conflicting(conflict.find_conflict(grade, allowance.for_conflict()))
    :undecided => if small_conflict(grade, budget) is some(found) {
      :conflicting(found)
    } else {
      :undecided
    }
  }
}

// The last thing to try, when the whole grade is too hard to decide.
fn small_conflict(grade: Grade, budget: Budget) -> Conflict? {
  var allowance = budget.allowance(grade)
  conflict.find_around_one_child(grade, edit allowance)
}

fn improve(grade: Grade, class_of: [Size], budget: Budget, seed: Int) -> Placement {
  claim result.grade == grade

  start = Placement.checked(grade, class_of) else panic("the search keeps every rule")
  trade_count = budget.trades_per_child * Board(grade, class_of).movable_children().size
  exhaustive.improve(trades.improve(start, trade_count, seed), budget.placements)
}

// Improves lists in which somebody has to move. The chains decide who does, and then the newcomers
// are placed around them.
fn improve_moves(grade: Grade, class_of: [Size], budget: Budget, seed: Int) -> Placement {
  claim result.grade == grade

  start = Placement.checked(grade, class_of) else panic("the search keeps every rule")
  chained = chains.improve(start, budget.trades_per_child * class_of.size, seed).class_of
  held = holding(
    grade,
    List.filled_by(chained.size, child => grade.earlier_class(child).map(_ => chained[child])),
  )
  exhaustive.improve(place_newcomers(grade, held, chained, budget, seed), budget.placements)
}

// The same grade, with a request for each child who has a class here to stay in it. It's only for
// finding lists, so no such request is ever shown in a conflict.
fn holding(grade: Grade, held_in: [Size?]) -> Grade {
  require held_in.size == grade.children.size
  claim result.children == grade.children and result.classes == grade.classes
  claim every class_of: List<Size> {
    meets(result.requests, class_of)
      == (meets(grade.requests, class_of) and stays(held_in, class_of))
  }

  var requests = copy grade.requests
  for child, held in held_in {
    if held is some(class) {
      requests.push(:class(ClassRequest { need: :place_in, child, classes: [class] }))
    }
  }

  Grade { ..grade, requests }
}

spec fn stays(held_in: [Size?], class_of: [Size]) -> Bool {
  every child, held in held_in { held is none or class_of.get(child) == held }
}

// Finds the best classes for the children who aren't held in theirs.
fn place_newcomers(
  grade: Grade,
  held: Grade,
  class_of: [Size],
  budget: Budget,
  seed: Int,
) -> Placement {
  claim result.grade == grade and meets(held.requests, result.class_of)

  best = improve(held, class_of, budget, seed)
  Placement.checked(grade, best.class_of) else panic("the held grade has all of the grade's rules")
}
