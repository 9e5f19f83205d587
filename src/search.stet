// Finds a class for each child that keeps the limits and the requests, or shows that there's no
// way to. It pays no attention to friends or balance, which the trades see to afterward.
//
// This is graph coloring and bin packing at once, so it can take exponential time. It's a
// backtracking search that places the group with the fewest choices first, and remembers its dead
// ends. From time to time it starts again, from the groups that have given it the most trouble.
import ./budget { Allowance }
import ./grade { Grade, Request }
import ./groups { Groups }
import ./placement { is_possible, meets, needs_a_seat_each, seats_everyone }
import ./seating_proof {
  Offer, Seating, can_seat, group_size, is_ascending_below, is_ruled_out, is_seating,
}
import ./shortage { Demand }

part search_proof

pub type Outcome = found(class_of: List<Size>) | impossible | undecided

// It's undecided if the patience runs out. It spends work too, but leaves that limit to its caller.
pub fn find_classes(grade: Grade, requests: [Request], edit allowance: Allowance) -> Outcome {
  claim if result is :impossible { not is_possible(grade, requests) }

  child_count = grade.children.size
  groups = Groups(child_count, grade.classes.size, requests)
  allowance.work.spend(work_to_start(groups, grade.classes.size, requests.size))
  seats = grade.classes.map(class => min(class.limit, child_count))
  if seats.sum() < child_count {
    proof needs_a_seat_each(grade, requests, seats)
    return :impossible
  }

  if groups.has_contradiction() { return :impossible }

  var search = Search(groups, seats), max_setbacks = 100
  spec empty = search.state()
  prove every class_of: List<Size> {
    if seats_everyone(grade, class_of) and meets(requests, class_of) { empty.is_open() }
  } by {
    placement_opens_start(grade, empty, class_of)
  }

  if not search.place_forced() { return :impossible }

  spec start = search.state()
  loop {
    // An attempt that gives up takes every group back, so the next one has the whole problem.
    invariant identical(search.state(), start)

    match search.attempt(max_setbacks, edit allowance) {
      :undecided if not allowance.patience.has_run_out() => max_setbacks *= 2
      outcome => return outcome
    }
  }
}

// The weights here and in `work_for_step` were measured, so that a unit of work takes about as long
// whatever the requests are.
fn work_to_start(groups: Groups, class_count: Size, request_count: Size) -> Int {
  ruled_out = groups.ruled_out.sum(classes => classes.size)
  (groups.group_of.size + request_count + ruled_out) * (2 * class_count + 60)
}

type Search {
  groups: Groups,
  // The groups that some request names. The other children can take any seats that are left.
  restricted: List<Size>,
  class_of: List<Size?>,  // For each group.
  free_seats: List<Int>,  // For each class.
  // How many of each group's rivals are in each class. A class that's ruled out for the group
  // starts with one, which never leaves.
  rivals_in: List<List<Int>>,
  trouble: List<Int>,  // This grows whenever a group fits nowhere.
  dead_ends: Set<Position> = Set(),
  forced: Size = 0,  // How many groups were placed before the search began.
}
  claim sizes_agree(@groups, @restricted, @class_of, @free_seats, @rivals_in)
  claim every position in @dead_ends { not position.is_open(@groups) }

// All that matters about a class to the groups that are waiting. Two classes with the same outlook
// are interchangeable, so only one of them needs trying.
data Outlook { free_seats: Int, barred: List<Size> }
Outlook is Ordered

// The outlooks are sorted, since it doesn't matter which class has which.
data Position { waiting: List<Size>, outlooks: List<Outlook> }

// A group that has been placed, and the other classes that it could have gone to.
data Step { group: Size, untried: List<Size> }

fn Search.new(groups: Groups, seats: [Int]) -> Search {
  claim identical(result.groups, groups)
    and result.free_seats == seats
    and result.state().is_start()

  var restricted = List<Size>()
  for group in 0..groups.count() {
    invariant is_ascending_below(restricted, group)

    if groups.is_restricted(group) { restricted.push(group) }
  }

  Search {
    groups,
    restricted,
    class_of: List.filled(groups.count(), none),
    free_seats: copy seats,
    rivals_in: List.filled_by(groups.count(), group => {
      List.filled_by(seats.size, class => Int(not groups.allows(group, class)))
    }),
    trouble: List.filled_by(groups.count(), group => groups.trouble(group)),
  }
}

fn Search.class_count(self) -> Size { @free_seats.size }

// Places each group whose class requests leave it just one class, and returns false if they leave
// one with none. Such groups may be nearly the whole grade, and needn't ever be taken back.
fn Search.place_forced(edit self) -> Bool {
  claim if (old self).state().is_open() { result and @state().is_open() }

  for at in 0..@restricted.size {
    invariant if (old self).state().is_open() { @state().is_open() }

    group = @restricted[at]
    if not @groups.has_class_request(group) or @class_of[group] is not none { continue }
    choices = @classes_that_fit(group)
    proof few_choices_decide(@state(), group, choices)
    if choices.is_empty() { return false }
    if choices.size == 1 {
      @place(group, choices[0])
      @forced += 1
    }
  }

  true
}

fn Search.classes_that_fit(self, group: Size) -> List<Size> {
  claim @state().is_confined_to(result, group)

  List.filled_by(@class_count(), class => Size(class)).filter(class => @fits(group, class))
}

// Searches from the start, and is undecided once it has gone back more than `max_setbacks` times.
fn Search.attempt(edit self, max_setbacks: Int, edit allowance: Allowance) -> Outcome {
  claim if result is :impossible { not (old self).state().is_open() }
  claim if result is :undecided { identical(@state(), (old self).state()) }

  spec start = @state()
  var steps = List<Step>(), setbacks = 0
  loop {
    invariant is_path(start, steps, @state())

    position = @position()
    if position.waiting.is_empty() { return :found(@seat_everyone()) }

    allowance.work.spend(@work_for_step(position.waiting))
    var step = @next_step(position)
    while step.untried.is_empty() {
      invariant is_path(start, steps, @state()) and @state().is_covered_by(step)

      step = steps.pop() else return :impossible
      @remember_dead_end()
      @remove(step.group)
      setbacks += 1
      allowance.patience.spend(@position_size())
    }

    if setbacks > max_setbacks or (setbacks > 0 and allowance.patience.has_run_out()) {
      while steps.pop() is some(taken) {
        invariant is_path(start, steps, @state())

        @remove(taken.group)
      }

      return :undecided
    }

    proof step_extends_path(start, steps, @state(), step)
    @place(step.group, step.untried.remove(0))
    steps.push(step)
  }
}

// The most that the dead ends' sizes may add up to, which comes to about 100 MB.
const max_remembered = 20_000_000

// Forgetting a dead end only costs the time to find it again.
fn Search.remember_dead_end(edit self) {
  proved require not @state().is_open()
  claim identical(@state(), (old self).state())

  if @dead_ends.size * @position_size() > max_remembered { @dead_ends.clear() }
  @dead_ends.add(@position())
}

// A rough measure of both the memory that a position takes and the work of looking at one.
fn Search.position_size(self) -> Int { (@restricted.size - @forced) * @class_count() }

// A step looks at each waiting group in each class, and for longer if it has a class request.
fn Search.work_for_step(self, waiting: [Size]) -> Int {
  @restricted.size + waiting.sum(group => {
    allowed = @class_count() - @groups.ruled_out[group].size
    for_request = if @groups.has_class_request(group) { 40 * allowed + 100 } else { 0 }
    6 * @class_count() + 20 + for_request
  })
}

// Chooses the group to place next, and the classes that are worth trying for it, roomiest first.
fn Search.next_step(edit self, position: Position) -> Step {
  proved require position.describes(@state())
  claim @state().is_covered_by(result) and identical(@state(), (old self).state())

  group = position.waiting.min_by(waiting => F64(@choice_count(waiting)) / F64(@trouble[waiting]))
    else panic("some group is waiting")
  is_hopeless = @dead_ends.has(position)
    or not @may_seat(position.waiting)
    or @is_oversubscribed(position.waiting)
  untried = if is_hopeless { List<Size>() } else { @unlike_classes(group, position.waiting) }
  if @choice_count(group) == 0 { @trouble[group] += 1 }
  Step { group, untried: untried.sorted_by(class => -@free_seats[class]) }
}

// The classes that the group fits in, leaving out any that has an earlier one's outlook.
fn Search.unlike_classes(self, group: Size, waiting: [Size]) -> List<Size> {
  proved require waiting == @state().waiting() and waiting.has(group)
  claim @state().is_covered_by(Step { group, untried: result })

  var classes = List<Size>(), outlooks = Set<Outlook>()
  for class in 0..@class_count() {
    // Each class that the group fits in is kept, or is just like one that is.
    invariant every earlier in 0..class {
      if @state().fits(group, earlier) { @state().has_class_like(classes, earlier) }
    }

    invariant every outlook in outlooks {
      any kept in classes { outlook.offer() == @state().offer(kept) }
    }

    if @fits(group, class) and outlooks.add(@outlook(class, waiting)) { classes.push(class) }
  }

  proof like_classes_cover(@state(), Step { group, untried: classes })
  classes
}

fn Search.fits(self, group: Size, class: Size) -> Bool {
  claim result == @state().fits(group, class)

  not @has_rival_in(group, class) and @groups.size_of(group) <= @free_seats[class]
}

fn Search.has_rival_in(self, group: Size, class: Size) -> Bool { @rivals_in[group][class] > 0 }

fn Search.choice_count(self, group: Size) -> Int {
  var count = 0
  for class in 0..@class_count() { count += Int(@fits(group, class)) }
  count
}

// A quick count, which is false only if there's no way to seat the waiting groups. For each size,
// the groups that are at least that large need as many places as there are of them.
fn Search.may_seat(self, waiting: [Size]) -> Bool {
  proved require waiting == @state().waiting()
  claim result or not @state().is_open()

  for size in Set.of(waiting.map(group => @groups.size_of(group))) {
    large = waiting.filter(group => @groups.size_of(group) >= size)
    if @places_for(large, size) < large.size {
      proof too_few_places(@state(), large, size)
      return false
    }
  }

  true
}

// The most of these groups that the classes could take, if none is smaller than `size`.
fn Search.places_for(self, large: [Size], size: Size) -> Int {
  require size > 0
  claim result == @state().places_before(@class_count(), large, size)

  var places = 0
  for class, free in @free_seats {
    invariant places == @state().places_before(class, large, size)

    places += min(free / size, large.count(group => @fits(group, class)))
  }

  places
}

// Whether class requests confine more children to some of the classes than those have seats for.
fn Search.is_oversubscribed(self, waiting: [Size]) -> Bool {
  proved require waiting == @state().waiting()
  claim if result { not @state().is_open() }

  asking = waiting.filter(group => @groups.has_class_request(group))
  if asking.is_empty() { return false }

  popular = shortage.most_wanted_classes(@free_seats, asking.map(group => {
    Demand { classes: @classes_that_fit(group), children: @groups.size_of(group) }
  }))

  var confined = 0
  for group in waiting {
    if @is_confined_to(popular, group) { confined += @groups.size_of(group) }
  }

  proof confined_groups_need_seats(@state(), popular)
  confined > @seats_in(popular)
}

fn Search.is_confined_to(self, classes: [Size], group: Size) -> Bool {
  claim result == @state().is_confined_to(classes, group)

  for class in 0..@class_count() {
    if @fits(group, class) and not classes.has(class) { return false }
  }

  true
}

fn Search.seats_in(self, classes: [Size]) -> Int {
  claim result == @state().seats_before(@class_count(), classes)

  var seats = 0
  for class, free in @free_seats {
    if classes.has(class) { seats += free }
  }

  seats
}

fn Search.outlook(self, class: Size, waiting: [Size]) -> Outlook {
  proved require waiting == @state().waiting() and class < @class_count()
  claim result.offer() == @state().offer(class)

  Outlook {
    free_seats: @free_seats[class],
    barred: waiting.filter(group => @has_rival_in(group, class)),
  }
}

fn Search.position(self) -> Position {
  claim result.describes(@state())

  waiting = @restricted.filter(group => @class_of[group] is none)
  by_class = List.filled_by(@class_count(), class => @outlook(class, waiting))
  spec unsorted = by_class
  outlooks = by_class.sorted()
  proof sorted_outlooks_describe(@state(), unsorted, Position { waiting, outlooks })
  Position { waiting, outlooks }
}

fn Search.place(edit self, group: Size, class: Size) {
  claim identical(@state(), (old self).state().placed(group, class))

  @class_of[group] = class
  @free_seats[class] -= @groups.size_of(group)
  count_rivals(edit @rivals_in, @groups.rivals[group], class, 1)
}

fn Search.remove(edit self, group: Size) {
  claim identical(@state(), (old self).state().removed(group))

  class = @class_of[group].take() else panic("the group was placed")
  @free_seats[class] += @groups.size_of(group)
  count_rivals(edit @rivals_in, @groups.rivals[group], class, -1)
}

fn count_rivals(edit rivals_in: List<List<Int>>, rivals: [Size], class: Size, change: Int) {
  claim rivals_in == recounted(old rivals_in, rivals, class, change)

  for rival in rivals { rivals_in[rival][class] += change }
}

// Places the children whom no request names, and returns every child's class.
fn Search.seat_everyone(edit self) -> List<Size> {
  for group in 0..@groups.count() {
    if @class_of[group] is none {
      @place(
        group,
        @free_seats.find_max_by(free => free) else panic("the grade has seats, so it has classes"),
      )
    }
  }

  @groups.group_of.map(group => @class_of[group] else panic("every group is placed"))
}
