// Finds a class for each child that keeps the limits and the requests, or shows that there's no
// way to. It pays no attention to friends or balance, which the trades see to afterward.
//
// This is graph coloring and bin packing at once, so it can take exponential time. It's a
// backtracking search that places the group with the fewest choices first, and remembers its dead
// ends. From time to time it starts again, from the groups that have given it the most trouble.
import ./grade { Limit, Request }
import ./groups { Groups }

pub type Outcome = found(class_of: List<Size>) | impossible | undecided

// How much backtracking is left. It's counted in work and not in time, so that every machine gives
// the same answer. Going forward is free, so a grade is never given up on just for being large.
pub data Patience { left: Int }

pub fn find_classes(
  child_count: Size,
  requests: [Request],
  limits: [Limit],
  edit patience: Patience,
) -> Outcome {
  groups = Groups(child_count, requests)
  seats = limits.map(limit => min(limit, child_count))
  if seats.sum() < child_count or groups.has_contradiction() { return :impossible }

  var search = Search(groups, seats), allowance = 100
  loop {
    match search.attempt(allowance, edit patience) {
      :undecided if patience.left > 0 => allowance *= 2
      outcome => return outcome
    }
  }
}

type Search {
  groups: Groups,
  // The groups that some request names. The other children can take any seats that are left.
  bound: List<Size>,
  class_of: List<Size?>,       // For each group.
  room: List<Int>,             // The free seats in each class.
  rivals_in: List<List<Int>>,  // How many of each group's rivals are in each class.
  trouble: List<Int>,          // This grows whenever a group fits nowhere.
  dead_ends: Set<Position> = Set(),
}

// All that matters about a class to the groups that are waiting. Two classes with the same outlook
// are interchangeable, so only one of them needs trying.
data Outlook { room: Int, barred: List<Size> }
Outlook is Ordered

// The outlooks are sorted, since it doesn't matter which class has which.
data Position { waiting: List<Size>, outlooks: List<Outlook> }

// A group that has been placed, and the other classes that it could have gone to.
data Step { group: Size, untried: List<Size> }

fn Search.new(groups: Groups, seats: [Int]) -> Search {
  var bound = List<Size>()
  for group, rivals in groups.rivals {
    if groups.size_of(group) > 1 or not rivals.is_empty() { bound.push(group) }
  }

  Search {
    groups,
    bound,
    class_of: List.filled(groups.count(), none),
    room: copy seats,
    rivals_in: List.filled(groups.count(), List.filled(seats.size, 0)),
    trouble: List.filled_by(
      groups.count(),
      group => groups.size_of(group) + groups.rivals[group].size,
    ),
  }
}

// Searches from the start, and is undecided once it has gone back more than `allowance` times.
fn Search.attempt(edit self, allowance: Int, edit patience: Patience) -> Outcome {
  var steps = List<Step>(), setbacks = 0
  loop {
    position = @position()
    if position.waiting.is_empty() { return :found(@seat_everyone()) }

    var step = @next_step(position)
    while step.untried.is_empty() {
      step = steps.pop() else return :impossible
      @remember_dead_end()
      @remove(step.group)
      setbacks += 1
      patience.left -= @position_size()
    }

    if setbacks > allowance or (setbacks > 0 and patience.left <= 0) {
      for taken in steps { @remove(taken.group) }
      return :undecided
    }

    @place(step.group, step.untried.remove(0))
    steps.push(step)
  }
}

// The most that the dead ends' sizes may add up to, which comes to about 100 MB.
const max_remembered = 20_000_000

// Forgetting a dead end only costs the time to find it again.
fn Search.remember_dead_end(edit self) {
  if @dead_ends.size * @position_size() > max_remembered { @dead_ends.clear() }
  @dead_ends.add(@position())
}

// A rough measure of both the memory that a position takes and the work of looking at one.
fn Search.position_size(self) -> Int { @bound.size * @room.size }

// Chooses the group to place next, and the classes that are worth trying for it, roomiest first.
fn Search.next_step(edit self, position: Position) -> Step {
  group = position.waiting.min_by(waiting => F64(@choice_count(waiting)) / F64(@trouble[waiting]))
    else panic("some group is waiting")
  var untried = List<Size>(), outlooks = Set<Outlook>()
  if not @dead_ends.has(position) and @may_seat(position.waiting) {
    for class in 0..@room.size {
      if @fits(group, class) and outlooks.add(@outlook(class, position.waiting)) {
        untried.push(class)
      }
    }
  }

  if @choice_count(group) == 0 { @trouble[group] += 1 }
  Step { group, untried: untried.sorted_by(class => -@room[class]) }
}

fn Search.fits(self, group: Size, class: Size) -> Bool {
  @rivals_in[group][class] == 0 and @groups.size_of(group) <= @room[class]
}

fn Search.choice_count(self, group: Size) -> Int {
  var count = 0
  for class in 0..@room.size { count += Int(@fits(group, class)) }
  count
}

// A quick count, which is false only if there's no way to seat the waiting groups. For each size,
// the groups that are at least that large need as many places as there are of them.
fn Search.may_seat(self, waiting: [Size]) -> Bool {
  for size in Set.of(waiting.map(group => @groups.size_of(group))) {
    large = waiting.filter(group => @groups.size_of(group) >= size)
    var places = 0
    for class, room in @room {
      places += min(room / size, large.count(group => @fits(group, class)))
    }

    if places < large.size { return false }
  }

  true
}

fn Search.outlook(self, class: Size, waiting: [Size]) -> Outlook {
  Outlook { room: @room[class], barred: waiting.filter(group => @rivals_in[group][class] > 0) }
}

fn Search.position(self) -> Position {
  waiting = @bound.filter(group => @class_of[group] is none)
  outlooks = List.filled_by(@room.size, class => @outlook(class, waiting)).sorted()
  Position { waiting, outlooks }
}

fn Search.place(edit self, group: Size, class: Size) {
  @class_of[group] = class
  @room[class] -= @groups.size_of(group)
  for rival in @groups.rivals[group] { @rivals_in[rival][class] += 1 }
}

fn Search.remove(edit self, group: Size) {
  class = @class_of[group].take() else panic("the group was placed")
  @room[class] += @groups.size_of(group)
  for rival in @groups.rivals[group] { @rivals_in[rival][class] -= 1 }
}

// Places the children whom no request names, and returns every child's class.
fn Search.seat_everyone(edit self) -> List<Size> {
  for group in 0..@groups.count() {
    if @class_of[group] is none {
      @place(
        group,
        @room.find_max_by(room => room) else panic("the grade has seats, so it has classes"),
      )
    }
  }

  @groups.group_of.map(group => @class_of[group] else panic("every group is placed"))
}
