// Why the search only says "impossible" when it is. None of this runs.
part of search

// The part of a Search that says where the groups are.
spec data State {
  groups: Groups,
  restricted: List<Size>,
  class_of: List<Size?>,
  free_seats: List<Int>,
  rivals_in: List<List<Int>>,
} where sizes_agree(groups, restricted, class_of, free_seats, rivals_in)

spec fn sizes_agree(
  groups: Groups,
  restricted: [Size],
  class_of: [Size?],
  free_seats: [Int],
  rivals_in: [List<Int>],
) -> Bool {
  class_of.size == groups.members.size
    and rivals_in.size == class_of.size
    and (every group in restricted { group < class_of.size })
    and every row in rivals_in { row.size == free_seats.size }
}

spec fn Search.state(self) -> State {
  State {
    groups: @groups,
    restricted: @restricted,
    class_of: @class_of,
    free_seats: @free_seats,
    rivals_in: @rivals_in,
  }
}

spec fn State.class_count(self) -> Int { @free_seats.size }

spec fn State.waiting(self) -> [Size] { @restricted.filter(group => @class_of[group] is none) }

spec fn State.bars(self, group: Int, class: Int) -> Bool {
  0 <= group < @rivals_in.size and 0 <= class < @class_count() and @rivals_in[group][class] > 0
}

spec fn State.fits(self, group: Int, class: Int) -> Bool {
  not @bars(group, class) and group_size(@groups, group) <= (@free_seats.get(class) else 0)
}

spec fn State.offer(self, class: Int) -> Offer {
  Offer {
    free_seats: @free_seats.get(class) else 0,
    barred: @waiting().filter(group => @bars(group, class)),
  }
}

spec fn State.offers(self) -> [Offer] { range_list(0, @class_count()).map(class => @offer(class)) }

spec fn State.is_seating(self, seating: Seating) -> Bool {
  is_seating(@groups, @waiting(), @offers(), seating)
}

// Whether the groups that are waiting can still be seated.
spec fn State.is_open(self) -> Bool { can_seat(@groups, @waiting(), @offers()) }

// The start

spec fn State.is_start(self) -> Bool {
  is_ascending_below(@restricted, @groups.members.size)
    and (every class in @class_of { class is none })
    and every group, row in @rivals_in {
      every class, count in row { count == 0 or is_ruled_out(@groups, group, class) }
    }
}

proof fn placement_opens_start(grade: Grade, start: State, class_of: [Size]) {
  require start.is_start(), seats_everyone(grade, class_of), start.groups.are_respected_by(class_of)
  require start.free_seats == grade.classes.map(class => min(class.limit, grade.children.size))
  claim start.is_open()

  seating_proof.placement_gives_seating(
    grade,
    start.groups,
    start.restricted,
    start.offers(),
    class_of,
  )
}

// Dead ends

spec fn Outlook.offer(self) -> Offer { Offer { free_seats: @free_seats, barred: @barred } }

spec fn Position.is_open(self, groups: Groups) -> Bool {
  can_seat(groups, @waiting, @outlooks.map(outlook => outlook.offer()))
}

spec fn Position.describes(self, state: State) -> Bool {
  @waiting == state.waiting() and @is_open(state.groups) == state.is_open()
}

proof fn sorted_outlooks_describe(state: State, by_class: [Outlook], position: Position) {
  require position.waiting == state.waiting(), is_permutation(position.outlooks, by_class)
  require by_class.size == state.class_count()
  require every class, outlook in by_class { outlook.offer() == state.offer(class) }
  claim position.describes(state)

  sorted = position.outlooks.map(outlook => outlook.offer())
  prove by_class.map(outlook => outlook.offer()) == state.offers()
  if state.is_open() {
    seating_proof.order_is_irrelevant(state.groups, state.waiting(), state.offers(), sorted, 0)
  } else if position.is_open(state.groups) {
    seating_proof.order_is_irrelevant(state.groups, state.waiting(), sorted, state.offers(), 0)
  }
}

// The quick count

spec fn State.places_before(self, end: Int, large: [Size], size: Int) -> Int {
  require size > 0, end <= @class_count()

  if end <= 0 { return 0 }
  @places_before(end - 1, large, size)
    + min(@free_seats[end - 1] / size, large.count(group => @fits(group, end - 1)))
}

proof fn too_few_places(state: State, large: [Size], size: Int) {
  require size > 0,
    large == state.waiting().filter(group => group_size(state.groups, group) >= size)
  require state.places_before(state.class_count(), large, size) < large.size
  claim not state.is_open()

  prove every chosen: Seating { not state.is_seating(chosen) } by {
    if state.is_seating(chosen) {
      places_are_limited(state, chosen, large, size, state.class_count())
    }
  }
}

proof fn seated_group_fits(state: State, chosen: Seating, group: Size) {
  require state.is_seating(chosen), state.waiting().has(group)
  claim 0 <= chosen.class(group) < state.class_count() and state.fits(group, chosen.class(group))
}

proof fn places_are_limited(state: State, chosen: Seating, large: [Size], size: Int, end: Int) {
  require state.is_seating(chosen), size > 0, 0 <= end <= state.class_count()
  require large == state.waiting().filter(group => group_size(state.groups, group) >= size)
  claim large.count(group => chosen.class(group) < end) <= state.places_before(end, large, size)

  if end > 0 {
    class = end - 1
    here = large.count(group => chosen.class(group) == class)
    places_are_limited(state, chosen, large, size, class)
    prove large.count(group => chosen.class(group) < end)
      == large.count(group => chosen.class(group) < class) + here

    seating_proof.large_groups_need_seats(state.groups, state.waiting(), chosen, class, size)
    prove size * here <= state.free_seats[class]
    prove here <= state.free_seats[class] / size
    prove every group in large {
      if chosen.class(group) == class { state.fits(group, class) }
    } by {
      seated_group_fits(state, chosen, group)
    }
  }
}

// Class requests

spec fn State.is_confined_to(self, classes: [Size], group: Size) -> Bool {
  every class in 0..@class_count() {
    if @fits(group, class) { is_among(classes, class) }
  }
}

spec fn is_among(classes: [Size], class: Int) -> Bool {
  any other in classes { other == class }
}

proof fn few_choices_decide(state: State, group: Size, choices: [Size]) {
  require state.waiting().has(group), state.is_confined_to(choices, group)
  claim if state.is_open() { choices.size > 0 }
  claim if state.is_open() and choices.size == 1 { state.placed(group, choices[0]).is_open() }

  prove every chosen: Seating {
    if state.is_seating(chosen) {
      choices.size > 0 and (choices.size > 1 or state.placed(group, choices[0]).is_open())
    }
  } by {
    seated_group_fits(state, chosen, group)
    if choices.size == 1 { seating_survives_placing(state, chosen, group, choices[0]) }
  }
}

spec fn State.seats_before(self, end: Int, classes: [Size]) -> Int {
  require end <= @class_count()

  if end <= 0 { return 0 }
  @seats_before(end - 1, classes)
    + if is_among(classes, end - 1) { @free_seats[end - 1] } else { 0 }
}

// How many children are in those of these groups that only fit in these classes.
spec fn State.confined_children(self, groups: [Size], classes: [Size]) -> Int {
  groups.sum(group => if @is_confined_to(classes, group) { group_size(@groups, group) } else { 0 })
}

proof fn confined_groups_need_seats(state: State, classes: [Size]) {
  spec needed = state.confined_children(state.waiting(), classes)
  claim if state.is_open() { needed <= state.seats_before(state.class_count(), classes) }

  prove every chosen: Seating {
    if state.is_seating(chosen) { needed <= state.seats_before(state.class_count(), classes) }
  } by {
    prove every group in state.waiting() {
      if state.is_confined_to(classes, group) {
        0 <= chosen.class(group) < state.class_count() and is_among(classes, chosen.class(group))
      }
    } by {
      seated_group_fits(state, chosen, group)
    }

    loads_are_limited(state, chosen, classes, state.class_count())
  }
}

// How many of the waiting children are seated in those of these classes that come before `end`.
spec fn load_before(state: State, chosen: Seating, classes: [Size], end: Int) -> Int {
  state.waiting().sum(group => {
    class = chosen.class(group)
    if 0 <= class < end and is_among(classes, class) { group_size(state.groups, group) } else { 0 }
  })
}

proof fn loads_are_limited(state: State, chosen: Seating, classes: [Size], end: Int) {
  require state.is_seating(chosen), 0 <= end <= state.class_count()
  claim load_before(state, chosen, classes, end) <= state.seats_before(end, classes)

  if end > 0 {
    loads_are_limited(state, chosen, classes, end - 1)
    here = seating_proof.load(state.groups, state.waiting(), chosen, end - 1)
    prove here <= state.free_seats[end - 1]
  }
}

// Placing and removing a group

spec fn added(counts: [Int], at: Int, change: Int) -> [Int] {
  claim result.size == counts.size

  if 0 <= at < counts.size { counts.with_item_at(at, counts[at] + change) } else { counts }
}

spec fn recounted(rivals_in: [List<Int>], rivals: [Size], class: Int, change: Int) -> [List<Int>] {
  range_list(0, rivals_in.size)
    .map(group => added(rivals_in[group], class, change * rivals.count_of(group)))
}

// `change` is 1 for a group that joins the class, and -1 for one that leaves it.
spec fn State.moved(self, group: Size, class: Size, change: Int) -> State {
  if group >= @class_of.size { return self }
  State {
    ..self,
    class_of: @class_of.with_item_at(group, if change > 0 { some(class) } else { none }),
    free_seats: added(@free_seats, class, -change * group_size(@groups, group)),
    rivals_in: recounted(@rivals_in, @groups.rivals[group], class, change),
  }
}

spec fn State.placed(self, group: Size, class: Size) -> State { @moved(group, class, 1) }

spec fn State.removed(self, group: Size) -> State {
  if @class_of.get(group) is some(some(class)) { @moved(group, class, -1) } else { self }
}

proof fn removing_undoes_placing(state: State, group: Size, class: Size) {
  require state.waiting().has(group)
  claim identical(state.placed(group, class).removed(group), state)
}

proof fn seating_survives_placing(state: State, chosen: Seating, group: Size, class: Size) {
  require state.is_seating(chosen), state.waiting().has(group), chosen.class(group) == class
  claim state.placed(group, class).is_open()

  after = state.placed(group, class)
  waiting_without(state.restricted, state.class_of, group, class)
  prove after.waiting() == state.waiting().filter(other => other != group)
  prove every other in after.waiting() { not after.bars(other, chosen.class(other)) } by {
    seated_group_fits(state, chosen, other)
  }

  prove every other in 0..state.class_count() {
    seating_proof.load(state.groups, after.waiting(), chosen, other) <= after.free_seats[other]
  } by {
    load_without(state.groups, state.waiting(), chosen, group, other)
  }

  prove after.is_seating(chosen)
}

proof fn waiting_without(restricted: [Size], class_of: [Size?], group: Size, class: Size) {
  require group < class_of.size, every other in restricted { other < class_of.size }
  claim restricted.filter(other => class_of.with_item_at(group, some(class))[other] is none)
    == restricted.filter(other => class_of[other] is none).filter(other => other != group)

  if restricted.size > 0 {
    waiting_without(restricted[..restricted.size - 1], class_of, group, class)
  }
}

proof fn load_without(groups: Groups, waiting: [Size], chosen: Seating, group: Size, class: Int) {
  claim seating_proof.load(groups, waiting.filter(other => other != group), chosen, class)
      + (if waiting.has(group) and chosen.class(group) == class {
        group_size(groups, group)
      } else {
        0
      })
    <= seating_proof.load(groups, waiting, chosen, class)
}

// Steps

// If the waiting groups can be seated at all, they can be with this one in an untried class.
spec fn State.is_covered_by(self, step: Step) -> Bool {
  @waiting().has(step.group)
    and if @is_open() {
      any class in step.untried { @placed(step.group, class).is_open() }
    }
}

spec fn State.has_class_like(self, classes: [Size], class: Int) -> Bool {
  any other in classes { @offer(other) == @offer(class) }
}

proof fn like_classes_cover(state: State, step: Step) {
  require state.waiting().has(step.group),
    every class in step.untried { class < state.class_count() }
  require every class in 0..state.class_count() {
    if state.fits(step.group, class) { state.has_class_like(step.untried, class) }
  }

  claim state.is_covered_by(step)

  prove every chosen: Seating {
    if state.is_seating(chosen) {
      any class in step.untried { state.placed(step.group, class).is_open() }
    }
  } by {
    seated_group_fits(state, chosen, step.group)
    class = chosen.class(step.group)
    if step.untried.first_where(other => state.offer(other) == state.offer(class)) is some(like) {
      seating_proof.classes_can_swap(
        state.groups,
        state.waiting(),
        state.offers(),
        chosen,
        class,
        like,
      )
      prove state.offers().swapped(class, like) == state.offers()
      seating_survives_placing(state, chosen.swapped(class, like), step.group, like)
    }
  }
}

// The steps lead from `start` to `state`, and at each one, any way on is either the one that was
// taken or still untried.
spec fn is_path(start: State, steps: [Step], state: State) -> Bool {
  step = steps.last() else return identical(state, start)
  before = state.removed(step.group)
  is_path(start, steps[..steps.size - 1], before)
    and before.waiting().has(step.group)
    and (state.is_open() or before.is_covered_by(step))
}

proof fn step_extends_path(start: State, steps: [Step], state: State, step: Step) {
  require is_path(start, steps, state), state.is_covered_by(step), step.untried.size > 0
  claim is_path(
    start,
    steps + [Step { group: step.group, untried: step.untried[1..] }],
    state.placed(step.group, step.untried[0]),
  )

  removing_undoes_placing(state, step.group, step.untried[0])
}
