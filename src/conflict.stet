// Narrows an impossible grade's requests down to a few that conflict by themselves.
import ./grade { Grade, Request }
import ./search { Outcome, Patience }

pub data Conflict {
  requests: List<Request>,
  // Whether dropping any one of them is known to leave the others possible.
  is_minimal: Bool,
}

// The grade has to be impossible. A request is only dropped once the search has shown that those
// that remain are impossible too, so running out of patience makes the answer longer, never wrong.
pub fn find_conflict(grade: Grade, patience: Patience) -> Conflict {
  anywhere = shrink(grade, grade.requests, patience)

  // That may be a long chain, while three children elsewhere make a conflict that's easier to see.
  var for_circles = copy patience
  for circle in circles(grade) {
    if trial(grade, circle, edit for_circles) is :impossible {
      nearby = shrink(grade, circle, patience)
      return if nearby.requests.size < anywhere.requests.size { nearby } else { anywhere }
    }
  }

  anywhere
}

// Drops long runs of requests first, and then shorter ones, down to one at a time.
fn shrink(grade: Grade, impossible: [Request], in_all: Patience) -> Conflict {
  var requests = copy impossible, run = max(impossible.size, 1), patience = copy in_all
  loop {
    var at = 0, is_decided = true
    while at < requests.size {
      end = min(at + run, requests.size)
      others = requests[..at] + requests[end..]
      outcome = trial(grade, others, edit patience)
      if outcome is :impossible { requests = others } else { at = end }
      if outcome is :undecided { is_decided = false }
    }

    if run == 1 { return Conflict { requests, is_minimal: is_decided } }
    run = run.ceil_div(2)
  }
}

// One hard trial may only use a part of the patience, so that there's some left for the others.
fn trial(grade: Grade, requests: [Request], edit patience: Patience) -> Outcome {
  share = patience.left / 8
  var own = Patience { left: share }
  outcome = search.find_classes(grade, requests, edit own)
  patience.left -= share - own.left
  outcome
}

// For each child, the requests among them and those they have a request with, smallest first.
fn circles(grade: Grade) -> List<List<Request>> {
  var neighbors = Map<Size, Set<Size>>()
  for request in grade.requests {
    neighbors.get_or_insert(request.first, Set.of([request.first])).add(request.second)
    neighbors.get_or_insert(request.second, Set.of([request.second])).add(request.first)
  }

  neighbors
    .map(
      (_, circle) => grade.requests.filter(
        pair => circle.has(pair.first) and circle.has(pair.second)
      )
    )
    .sorted_by(requests => requests.size)
}
