import random
import ./grade { Grade }
import ./placement { Placement }
import ./samples {
  all_apart, apart, keep_out, place_in, plain_grade, small_grade, tight_grade, together,
  two_children, with_class_requests,
}
import ./slow_models { can_be_placed, every_placement }

type Verdict = possible | impossible | undecided

// A placement that's found also has to keep the rules.
fn verdict(grade: Grade, patience: Int = 1_000_000) -> Verdict {
  var allowance = Allowance(patience, work: 0)
  match find_classes(grade, grade.requests, edit allowance) {
    :found(class_of) => {
      _ = Placement.checked(grade, class_of) else panic("{class_of} breaks a rule")
      :possible
    }
    :impossible => :impossible
    :undecided => :undecided
  }
}

test "agrees with trying every placement" (seed: u32) {
  for offset in 0..20 {
    grade = small_grade(Int(seed) * 20 + offset)
    expect verdict(grade) == if every_placement(grade).is_empty() { :impossible } else { :possible }
  }
}

test "agrees with a plain model on larger grades that are nearly full" (seed: u32) {
  set_time_limit(120s)
  grade = tight_grade(seed)
  expect verdict(grade) == if can_be_placed(grade) { :possible } else { :impossible }
}

test "about half of the grades that are nearly full are possible" {
  expect 60
    < List.filled_by(200, seed => verdict(tight_grade(seed))).count(found => found == :possible)
    < 140
}

test "agrees with every placement and the plain model where classes are asked for" (seed: u32) {
  set_time_limit(120s)
  for offset in 0..20 {
    grade = with_class_requests(small_grade(Int(seed) * 20 + offset), Int(seed) + offset)
    expect verdict(grade) == if every_placement(grade).is_empty() { :impossible } else { :possible }
  }

  tight = with_class_requests(tight_grade(seed), seed)
  expect verdict(tight) == if can_be_placed(tight) { :possible } else { :impossible }
}

test "two classes of one size aren't alike once a child is kept out of one" {
  requests = [apart(0, 1), apart(0, 2), apart(0, 3), keep_out(1, each(0, 1))]
  expect verdict(plain_grade(4, [3, 3], requests)) == :possible
  expect verdict(plain_grade(4, [3, 3], requests + [place_in(2, [0]), place_in(3, [1])]))
    == :impossible
}

// Every seat is needed, and the requests are drawn to fit a placement that the search isn't told.
test "finds a hidden placement, however much it has to go back" (seed: u32) {
  var rng = random.new(seed), requests = List<Request>()
  for _ in 0..60 {
    (first, second) = two_children(30, edit rng)
    if first % 3 != second % 3 {
      requests.push(apart(first, second))
    } else if rng.chance(0.3) {
      requests.push(together(first, second))
    }
  }

  expect verdict(plain_grade(30, [10, 10, 10], requests)) == :possible
}

test "a chain of together requests can't end in an apart one" {
  expect verdict(plain_grade(3, [3, 3], [together(0, 1), together(1, 2), apart(0, 2)]))
    == :impossible
}

test "too few seats, and limits too large to add up" {
  expect verdict(plain_grade(5, [2, 2])) == :impossible
  expect verdict(plain_grade(5, [Int.max_value(), Int.max_value()])) == :possible
}

// A plain backtracking search would take years over each of the next three.

test "thirty pairs of twins can't use a class's odd seat" {
  twins = List.filled_by(30, pair => together(2 * pair, 2 * pair + 1))
  expect verdict(plain_grade(60, [21, 21, 19], twins)) == :impossible
  expect verdict(plain_grade(60, [21, 21, 20], twins)) == :possible
}

test "two children who are apart from too many to fit in the other classes" {
  var requests = [apart(0, 1)] + List<Request>()
  for other in 2..43 { requests += [apart(0, other), apart(1, other)] }
  expect verdict(plain_grade(80, [20, 20, 20, 20], requests)) == :impossible
  expect verdict(plain_grade(80, [20, 20, 20, 21], requests)) == :possible
}

test "a small knot is found behind a large, easy tangle" {
  var rng = random.new(1), requests = all_apart(60, 65)
  for _ in 0..200 {
    (first, second) = two_children(60, edit rng)
    if first % 4 != second % 4 { requests.push(apart(first, second)) }
  }

  expect verdict(plain_grade(65, [30, 30, 30, 30], requests)) == :impossible
}

test "running out of patience isn't called impossible" {
  knot = plain_grade(5, [2, 3, 4, 5], all_apart(0, 5))
  expect verdict(knot, patience: 1) == :undecided
  expect verdict(knot) == :impossible
}

// The first 76 children each need one of two classes out of the first three, and the others have
// separations, which give the search many choices that make no difference.
test "more children than seats in the classes that they ask for" {
  var requests = List.filled_by(76, child => place_in(child, [child % 3, (child + 1) % 3]))
  requests += List.filled_by(40, at => apart(76 + at, 77 + at))
  expect verdict(plain_grade(120, [25, 25, 25, 25, 25], requests)) == :impossible
  expect verdict(plain_grade(120, [25, 26, 25, 25, 25], requests)) == :possible
}

test "children who have just one class take no patience" {
  requests = all_apart(0, 4) + List.filled_by(400, at => place_in(4 + at, [at % 4]))
  expect verdict(plain_grade(404, [101, 101, 101, 101], requests), patience: 0) == :possible
  expect verdict(plain_grade(404, [102, 102, 101, 99], requests), patience: 0) == :impossible
}
