// The rules that class lists have to keep. The search and the trades only propose a class for each
// child. A proposal becomes a Placement here, or not at all, and only a Placement can be printed.
import ./grade { ClassRequest, Grade, Pair, Request }

pub type Placement { pub readonly grade: Grade, pub readonly class_of: List<Size> }
  claim keeps_rules(@grade, @class_of)

spec fn keeps_rules(grade: Grade, class_of: [Size]) -> Bool {
  seats_everyone(grade, class_of) and meets(grade.requests, class_of)
}

pub spec fn seats_everyone(grade: Grade, class_of: [Size]) -> Bool {
  class_of.size == grade.children.size
    and (every class in class_of { class < grade.classes.size })
    and (every class in 0..grade.classes.size {
      class_of.count(placed => placed == class) <= grade.classes[class].limit
    })
}

pub spec fn meets(requests: [Request], class_of: [Size]) -> Bool {
  every request in requests { meets_one(request, class_of) }
}

spec fn meets_one(request: Request, class_of: [Size]) -> Bool {
  match request {
    :pair(pair) => pair.first < class_of.size
      and pair.second < class_of.size
      and (class_of[pair.first] == class_of[pair.second]) == (pair.need == :together)
    :class(asked) => asked.child < class_of.size
      and asked.classes.has(class_of[asked.child]) == (asked.need == :place_in)
  }
}

// Whether there's any way to place this grade's children that meets these requests.
pub spec fn is_possible(grade: Grade, requests: [Request]) -> Bool {
  any class_of: List<Size> {
    seats_everyone(grade, class_of) and meets(requests, class_of)
  }
}

// Nothing is possible with fewer seats than children. No class can use more seats than that.
pub proof fn needs_a_seat_each(grade: Grade, requests: [Request], seats: [Int]) {
  require seats.size == grade.classes.size, seats.sum() < grade.children.size
  require every at, count in seats { count >= min(grade.classes[at].limit, grade.children.size) }
  claim not is_possible(grade, requests)

  prove every class_of: List<Size> { not seats_everyone(grade, class_of) } by {
    if seats_everyone(grade, class_of) { first_classes_fit(class_of, seats, seats.size) }
  }
}

proof fn first_classes_fit(class_of: [Size], seats: [Int], end: Int) {
  require 0 <= end <= seats.size
  require every class in 0..end { class_of.count(placed => placed == class) <= seats[class] }
  claim class_of.count(placed => placed < end) <= seats[..end].sum()

  if end > 0 { first_classes_fit(class_of, seats, end - 1) }
}

// Accepts exactly the proposals that keep every rule.
pub fn Placement.checked(grade: Grade, class_of: [Size]) -> Placement? {
  claim (result is not none) == keeps_rules(grade, class_of)
  claim if result is some(placement) { placement.grade == grade and placement.class_of == class_of }

  if not is_solution(grade, grade.requests, class_of) { return none }
  Placement { grade, class_of: copy class_of }
}

// The same check, for any list of requests about the grade's children.
pub fn is_solution(grade: Grade, requests: [Request], class_of: [Size]) -> Bool {
  claim result == (seats_everyone(grade, class_of) and meets(requests, class_of))

  if class_of.size != grade.children.size { return false }
  if class_of.any(class => class >= grade.classes.size) { return false }
  for class in 0..grade.classes.size {
    if class_of.count(placed => placed == class) > grade.classes[class].limit { return false }
  }

  requests.all(request => is_met(request, class_of))
}

fn is_met(request: Request, class_of: [Size]) -> Bool {
  match request {
    :pair(pair) if pair.need == :together => class_of[pair.first] == class_of[pair.second]
    :pair(pair) => class_of[pair.first] != class_of[pair.second]
    :class(asked) => asked.allows(class_of[asked.child])
  }
}

// A class's list, in the order of the file.
pub fn Placement.members(self, class: Size) -> List<Size> {
  require class < @grade.classes.size
  claim result == children_in(self, class)
  claim every child in 0..@class_of.size { result.has(child) == (@class_of[child] == class) }
  claim every child in result { child < @grade.children.size }
  claim every at in 1..result.size { result[at - 1] < result[at] }
  claim result.size <= @grade.classes[class].limit

  var members = List<Size>()
  for child, placed in @class_of {
    invariant members.size == @class_of[..child].count(other => other == class)

    if placed == class { members.push(child) }
  }

  members
}

pub spec fn children_in(placement: Placement, class: Int) -> [Int] {
  range_list(0, placement.class_of.size).filter(child => placement.class_of[child] == class)
}

// The children who chose friends, and have none of them in their class.
pub fn Placement.without_friend(self) -> List<Size> {
  claim result == children_without_friend(self)
  claim every child in 0..@class_of.size { result.has(child) == is_without_friend(self, child) }
  claim every child in result { child < @grade.children.size }

  var lonely = List<Size>()
  for at, child in @grade.children {
    has_friend = child.friends.any(friend => @class_of[friend] == @class_of[at])
    if not child.friends.is_empty() and not has_friend { lonely.push(at) }
  }

  lonely
}

pub spec fn children_without_friend(placement: Placement) -> [Int] {
  range_list(0, placement.class_of.size).filter(child => is_without_friend(placement, child))
}

spec fn is_without_friend(placement: Placement, child: Int) -> Bool {
  friends = placement.grade.children[child].friends
  friends.size > 0
    and every friend in friends { placement.class_of[friend] != placement.class_of[child] }
}

// The children whose class isn't the one that they had in the earlier lists.
pub fn Placement.moved(self) -> List<Size> {
  claim result == children_moved(self)
  claim every child in result { child < @grade.children.size }

  var moved = List<Size>()
  for child, class in @class_of {
    if @grade.earlier_class(child) is some(earlier) and earlier != class { moved.push(child) }
  }

  moved
}

pub spec fn children_moved(placement: Placement) -> [Int] {
  range_list(0, placement.class_of.size)
    .filter(child => is_moved(placement.grade, placement.class_of, child))
}

// The children who had no class in the earlier lists.
pub fn Placement.newly_placed(self) -> List<Size> {
  claim result == children_newly_placed(self)
  claim every child in result { child < @grade.children.size }

  var added = List<Size>()
  for child in 0..@class_of.size {
    if @grade.earlier_class(child) is none { added.push(child) }
  }

  added
}

pub spec fn children_newly_placed(placement: Placement) -> [Int] {
  range_list(0, placement.class_of.size).filter(child => not had_class(placement.grade, child))
}

spec fn had_class(grade: Grade, child: Int) -> Bool {
  grade.earlier is some(lists) and lists.class_of.get(child) is some(some(_))
}

spec fn is_moved(grade: Grade, class_of: [Size], child: Int) -> Bool {
  grade.earlier is some(lists)
    and lists.class_of.get(child) is some(some(class))
    and class_of.get(child) != class
}

pub spec fn moves_nobody(grade: Grade, class_of: [Size]) -> Bool {
  every child in 0..grade.children.size { not is_moved(grade, class_of, child) }
}

// Whether the limits and requests can be kept with every child in their earlier class.
pub spec fn is_possible_without_moves(grade: Grade) -> Bool {
  any class_of: List<Size> {
    keeps_rules(grade, class_of) and moves_nobody(grade, class_of)
  }
}

// The rules again, as a teacher would check them on the lists themselves.

pub proof fn each_child_is_on_one_list(placement: Placement, child: Size, other_class: Size) {
  require child < placement.grade.children.size, other_class < placement.grade.classes.size
  claim placement.members(placement.class_of[child]).has(child)
  claim if other_class != placement.class_of[child] {
    not placement.members(other_class).has(child)
  }
}

pub proof fn no_list_breaks_a_request(placement: Placement, request: Pair, class: Size) {
  require placement.grade.requests.has(:pair(request)), class < placement.grade.classes.size
  claim if request.need == :apart {
    not (placement.members(class).has(request.first)
      and placement.members(class).has(request.second))
  }

  claim if request.need == :together {
    placement.members(class).has(request.first) == placement.members(class).has(request.second)
  }
}

pub proof fn no_list_has_a_child_who_is_ruled_out(
  placement: Placement,
  request: ClassRequest,
  class: Size,
) {
  require placement.grade.requests.has(:class(request)), class < placement.grade.classes.size
  require placement.members(class).has(request.child)
  claim if request.need == :place_in { request.classes.has(class) }
  claim if request.need == :keep_out_of { not request.classes.has(class) }
}
