// Narrows an impossible grade's requests down to a few that conflict by themselves.
import ./budget { Allowance }
import ./grade { Grade, Request }
import ./placement { is_possible, is_solution }
import ./search { Outcome }

pub data Conflict {
  requests: List<Request>,
  // Whether dropping any one of them is known to leave the others possible.
  is_minimal: Bool,
}

// These requests are some of the grade's own, and can't all be met. If the conflict is called
// minimal, all but any one of them can.
pub spec fn is_conflict_in(grade: Grade, conflict: Conflict) -> Bool {
  requests = conflict.requests
  (every request in requests { grade.requests.has(request) })
    and not is_possible(grade, requests)
    and if conflict.is_minimal { are_needed(grade, requests, requests.size) }
}

spec fn are_needed(grade: Grade, requests: [Request], end: Int) -> Bool {
  every at in 0..min(end, requests.size) { is_possible(grade, requests.without(at)) }
}

// A request is only dropped once the search has shown that those that remain are impossible too, so
// running out of patience or work makes the answer longer, never wrong.
pub fn find_conflict(grade: Grade, allowance: Allowance) -> Conflict {
  proved require not is_possible(grade, grade.requests)
  claim is_conflict_in(grade, result)

  // Narrowing the whole grade may end in a long chain, while three children elsewhere make a
  // conflict that's easier to see.
  var first_half = allowance.for_first_half()
  nearby = find_around_one_child(grade, edit first_half)
  var second_half = budget.second_half_after(first_half)
  anywhere = shrink(grade, grade.requests, edit second_half)
  if nearby is some(found) and found.requests.size < anywhere.requests.size {
    found
  } else {
    anywhere
  }
}

// Such a conflict can often be found even if the whole grade is too hard to decide.
pub fn find_around_one_child(grade: Grade, edit allowance: Allowance) -> Conflict? {
  claim if result is some(found) {
    is_conflict_in(grade, found) and not is_possible(grade, grade.requests)
  }

  for circle in circles(grade) {
    if allowance.work.has_run_out() { break }
    if trial(grade, circle, edit allowance) is :impossible {
      allowance.patience.renew()
      return shrink(grade, circle, edit allowance)
    }
  }

  none
}

// Drops long runs of requests first, and then shorter ones, down to one at a time.
fn shrink(grade: Grade, impossible: [Request], edit allowance: Allowance) -> Conflict {
  proved require not is_possible(grade, impossible)
  proved require every request in impossible { grade.requests.has(request) }
  claim is_conflict_in(grade, result)

  var requests = copy impossible, run = max(impossible.size, 1)
  loop {
    // What's left is always a conflict, so it's safe to stop at any point.
    invariant not is_possible(grade, requests)
      and every request in requests { impossible.has(request) }

    var at = 0, is_decided = true
    while at < requests.size {
      // On the last pass, each request that's been kept was shown to be needed.
      invariant if run == 1 and is_decided { are_needed(grade, requests, at) }

      if allowance.work.has_run_out() { return Conflict { requests, is_minimal: false } }
      end = min(at + run, requests.size)
      others = requests[..at] + requests[end..]
      outcome = trial(grade, others, edit allowance)

      // The requests that were kept so far are still needed if this one goes.
      prove if run == 1 and is_decided { are_needed(grade, others, at) } by {
        still_needed(grade, requests, at)
      }

      if outcome is :impossible { requests = others } else { at = end }
      if outcome is :undecided { is_decided = false }
    }

    if run == 1 { return Conflict { requests, is_minimal: is_decided } }
    run = run.ceil_div(2)
  }
}

// Dropping a request doesn't make an earlier one needless.
proof fn still_needed(grade: Grade, requests: [Request], at: Int) {
  require 0 <= at < requests.size, are_needed(grade, requests, at)
  claim are_needed(grade, requests.without(at), at)
}

fn trial(grade: Grade, requests: [Request], edit allowance: Allowance) -> Outcome {
  claim if result is :impossible { not is_possible(grade, requests) }
  claim if result is :found(_) { is_possible(grade, requests) }

  var share = allowance.for_trial()
  outcome = search.find_classes(grade, requests, edit share)
  allowance.charge(share)
  if outcome is :found(class_of) and not is_solution(grade, requests, class_of) {
    panic("the search keeps every rule")
  }

  outcome
}

// For each child, the requests among them and those they have a request with, and the core of
// those. The smallest come first.
fn circles(grade: Grade) -> List<List<Request>> {
  claim every circle in result {
    every request in circle { grade.requests.has(request) }
  }

  var neighbors = Map<Size, Set<Size>>()
  for request in grade.requests {
    (first, second) = request.children()
    neighbors.get_or_insert(first, Set.of([first])).add(second)
    neighbors.get_or_insert(second, Set.of([second])).add(first)
  }

  whole = neighbors.map((_, circle) => {
    grade.requests.filter(
      request => circle.has(request.children().0) and circle.has(request.children().1)
    )
  })

  cores = whole.map(circle => core_of(circle, grade.classes.size)).filter(core => core.size > 0)
  (whole + cores).sorted_by(requests => requests.size)
}

// Leaves out each child who has fewer requests than there are classes. Such a child seldom adds to
// a knot of separations, but multiplies the work of showing that it's impossible.
fn core_of(circle: [Request], class_count: Size) -> List<Request> {
  claim every request in result { circle.has(request) }

  var core = copy circle
  loop {
    var counts = Map<Size, Int>()
    for request in core {
      counts.increment(request.children().0)
      counts.increment(request.children().1)
    }

    kept = core.filter(request => {
      min(counts[request.children().0], counts[request.children().1]) >= class_count
    })

    if kept.size == core.size { return core }
    core = kept
  }
}
