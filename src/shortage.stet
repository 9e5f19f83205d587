// Finds the classes that have too few seats for the children whom class requests confine to them.
import graph
import ./grade { Grade, Request }
import ./placement { is_possible, meets, seats_everyone }

pub data Shortage { classes: List<Size>, children: Int, seats: Int }

// Each class is there once, in order, and both numbers are true.
pub spec fn is_shortage_in(grade: Grade, shortage: Shortage) -> Bool {
  classes = shortage.classes
  (every class in classes { class < grade.classes.size })
    and (every at in 1..classes.size { classes[at - 1] < classes[at] })
    and shortage.children
      == range_list(0, grade.children.size).count(child => is_confined(grade, child, classes))
    and shortage.seats == seats_in(grade, classes)
    and shortage.children > shortage.seats
}

spec fn seats_in(grade: Grade, classes: [Size]) -> Int {
  classes.sum(class => grade.classes.get(class)?.limit else 0)
}

// The child's own class requests allow them some of these classes, and no other.
spec fn is_confined(grade: Grade, child: Int, classes: [Size]) -> Bool {
  (any class in classes { may_be_in(grade.requests, child, class) }) and every class: Size {
    if class < grade.classes.size and may_be_in(grade.requests, child, class) { classes.has(class) }
  }
}

spec fn may_be_in(requests: [Request], child: Int, class: Size) -> Bool {
  every request in requests {
    if request is :class(asked) and asked.child == child {
      asked.classes.has(class) == (asked.need == :place_in)
    }
  }
}

// The fewest classes that are short of the most seats, going by class requests alone. A child who's
// allowed no class isn't counted.
pub fn find(grade: Grade) -> Shortage? {
  claim if result is some(found) {
    is_shortage_in(grade, found) and not is_possible(grade, grade.requests)
  }

  allowed = allowed_classes(grade)
  classes = most_wanted_classes(
    grade.classes.map(class => min(class.limit, grade.children.size)),
    allowed.map(own => Demand { classes: own, children: 1 }),
  )
  children = allowed.count(own => not own.is_empty() and own.all(class => classes.has(class)))
  seats = classes.sum(class => grade.classes[class].limit)
  if children <= seats { return none }

  shortage = Shortage { classes, children, seats }
  proof shortage_is_impossible(grade, shortage)
  shortage
}

// For each child, the classes that their own class requests allow.
fn allowed_classes(grade: Grade) -> List<List<Size>> {
  claim result.size == grade.children.size and every child, own in result {
    every class: Size {
      own.has(class) == (class < grade.classes.size and may_be_in(grade.requests, child, class))
    }
  }

  all = List.filled_by(grade.classes.size, class => Size(class))
  var allowed = List.filled(grade.children.size, all)
  for request in grade.requests {
    if request is :class(asked) { allowed[asked.child].retain(class => asked.allows(class)) }
  }

  allowed
}

// So many children, who each need a seat in one of these classes.
pub data Demand { classes: List<Size>, children: Size }

// The fewest classes that are short of the most seats, which is none if the demands can all be met.
// Children flow to the classes that they may be in, and these are the classes that one who's left
// over could be sent on to.
pub fn most_wanted_classes(seats: [Int], demands: [Demand]) -> List<Size> {
  claim every class in result { class < seats.size }
  claim every at in 1..result.size { result[at - 1] < result[at] }

  (source, sink) = (seats.size, seats.size + 1)  // The classes come first, and the demands last.
  var edges = List<(Int, Int)>(), capacities = List<u32>()
  for class, count in seats {
    edges.push((class, sink))
    capacities.push(u32(count))
  }

  for at, demand in demands {
    node = sink + 1 + at
    edges.push((source, node))
    capacities.push(u32(demand.children))
    for class in demand.classes {
      edges.push((node, class))
      capacities.push(u32.max_value())
    }
  }

  network =
    graph.Network.from_edges(sink + 1 + demands.size, edges) else panic("each end is a node")
  flow = network.max_flow(source, sink, capacities)
  List.filled_by(seats.size, class => Size(class)).filter(class => flow.is_source_side[class])
}

proof fn shortage_is_impossible(grade: Grade, shortage: Shortage) {
  require is_shortage_in(grade, shortage)
  claim not is_possible(grade, grade.requests)

  prove every class_of: List<Size> {
    not (seats_everyone(grade, class_of) and meets(grade.requests, class_of))
  } by {
    if seats_everyone(grade, class_of) and meets(grade.requests, class_of) {
      prove every child, class in class_of { may_be_in(grade.requests, child, class) }
      prove shortage.children <= class_of.count(class => shortage.classes.has(class))
      classes_hold_their_limits(grade, class_of, shortage.classes)
    }
  }
}

proof fn classes_hold_their_limits(grade: Grade, class_of: [Size], classes: [Size]) {
  require seats_everyone(grade, class_of), every class in classes { class < grade.classes.size }
  claim class_of.count(class => classes.has(class)) <= seats_in(grade, classes)

  if classes.size > 0 {
    classes_hold_their_limits(grade, class_of, classes[..classes.size - 1])
  }
}
