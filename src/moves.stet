// Finds lists that keep the rules and move the fewest children, for when somebody has to move. It
// pays no attention to friends or balance.
//
// Each group starts at home, in its earlier class, if it can. The search settles one group at a
// time, which is either one with no home or one that's in a clash, and so never looks at most of
// the grade. It gives up a line once that can't beat the best so far (branch and bound).
import ./budget { Meter }
import ./grade { Grade }
import ./groups { Groups }

// If the patience runs out, these are the best lists so far, and there may be none.
pub fn fewest(grade: Grade, patience: Meter) -> List<Size>? {
  var finder = Finder(grade, patience)
  if finder.groups.has_contradiction() { return none }
  finder.explore()
  if not finder.patience.has_run_out() { return finder.best }

  // That may have spent all its patience below one bad choice, so start again, and allow one more
  // move each time.
  finder.patience.renew()
  for allowed in finder.least_cost..finder.to_beat {
    finder.to_beat = allowed + 1
    finder.explore()
    if finder.to_beat <= allowed or finder.patience.has_run_out() { break }
  }

  finder.best
}

type Finder {
  groups: Groups,
  // For each group and class, how many more children that moves than the group's best class does.
  costs: List<List<Int>>,
  home: List<Size?>,     // For each group.
  homeless: List<Size>,  // The hardest to place come first.
  settled: List<Size?>,  // For each group.
  classes: List<Occupancy>,
  // The costs of the settled groups, and the least that the classes' pressures will add to those.
  least_cost: Int = 0,
  best: List<Size>? = none,
  to_beat: Int,
  patience: Meter,
}

data Occupancy {
  residents: List<Size>,  // The groups whose home this is.
  free_seats: Int,        // Those that no settled group has.
  pressure: Pressure = Pressure {},
}

// What's wrong with a class, if its residents who aren't settled all stay.
data Pressure {
  excess: Int = 0,         // Children over the limit. It's negative if there are seats to spare.
  moves: Int = 0,          // At least this many of those residents have to leave.
  clashing: Size? = none,  // One who has a rival here.
  crowding: Size? = none,  // The easiest one to move, if the class is over its limit.
}

fn Finder.new(grade: Grade, patience: Meter) -> Finder {
  groups = Groups(grade.children.size, grade.classes.size, grade.requests)
  var costs = List<List<Int>>(), home = List<Size?>(), homeless = List<Size>()
  var classes = grade.classes.map(class => Occupancy { residents: [], free_seats: class.limit })
  for group, members in groups.members {
    earlier = members.filter_map(child => grade.earlier_class(child))
    stays = List.filled_by(classes.size, class => {
      if groups.allows(group, class) { earlier.count(was => was == class) } else { 0 }
    })

    most = stays.max() else panic("there's a class")
    costs.push(stays.map(count => most - count))

    // A group only has a home if all of it was there, so a resident who leaves costs its size.
    if stays.find(members.size) is some(class) {
      home.push(class)
      classes[class].residents.push(group)
    } else {
      home.push(none)
      homeless.push(group)
    }
  }

  homeless.sort_by(group => -groups.trouble(group))
  var finder = Finder {
    groups,
    costs,
    home,
    homeless,
    settled: List.filled(groups.count(), none),
    classes,
    to_beat: grade.children.size + 1,
    patience,
  }

  for class in 0..grade.classes.size { finder.review(class) }
  finder
}

fn Finder.explore(edit self) {
  group = @next_group() else {
    @best =
      @groups.group_of.map(each => @settled[each] else @home[each] else panic("it has a home"))
    @to_beat = @least_cost
    return
  }

  for (least_cost, _, class) in @options(group) {
    if least_cost >= @to_beat or @patience.has_run_out() { return }
    @settle(group, class)
    @explore()
    @unsettle(group, class)
  }
}

// Whatever is likeliest to cost a move comes first, so that a bad line is given up early. Newcomers
// with no requests come last, since they can take any seats that are left.
fn Finder.next_group(edit self) -> Size? {
  waiting = @homeless.filter(group => @settled[group] is none)
  @patience.spend(waiting.size)
  hardest =
    waiting.filter(group => @groups.is_restricted(group)).min_by(group => @free_classes(group))
  if hardest is some(group) and @free_classes(group) <= 1 { return group }
  @classes.filter_map(occupancy => occupancy.pressure.clashing).first()
    else hardest
    else @classes.filter_map(occupancy => occupancy.pressure.crowding).first()
    else waiting.first()
}

// How many classes the group could join without pushing out a rival.
fn Finder.free_classes(self, group: Size) -> Int {
  var barred = copy @groups.ruled_out[group]
  for rival in @groups.rivals[group] {
    if (@settled[rival] else @home[rival]) is some(class) { barred.push_unique(class) }
  }

  @classes.size - barred.size
}

// Each class that the group could settle in, by the least cost that it leads to and then by how
// full it is.
fn Finder.options(edit self, group: Size) -> List<(Int, Int, Size)> {
  var options = List<(Int, Int, Size)>()
  for class in 0..@classes.size {
    has_seats = @groups.size_of(group) <= @classes[class].free_seats
    if has_seats and @groups.allows(group, class) and not @has_rival_settled(group, class) {
      @settle(group, class)
      options.push((@least_cost, @classes[class].pressure.excess, class))
      @unsettle(group, class)
    }
  }

  options.sorted()
}

fn Finder.has_rival_settled(self, group: Size, class: Size) -> Bool {
  @groups.rivals[group].any(rival => @settled[rival] == class)
}

fn Finder.settle(edit self, group: Size, class: Size) {
  @settled[group] = class
  @recount(group, class, 1)
}

fn Finder.unsettle(edit self, group: Size, class: Size) {
  @settled[group] = none
  @recount(group, class, -1)
}

fn Finder.recount(edit self, group: Size, class: Size, change: Int) {
  @classes[class].free_seats -= change * @groups.size_of(group)
  @least_cost += change * @costs[group][class]
  @review(class)
  if @home[group] is some(home) { @review(home) }
}

fn Finder.review(edit self, class: Size) {
  pressure = @pressure_on(class)
  @least_cost += pressure.moves - @classes[class].pressure.moves
  @classes[class].pressure = pressure
  @patience.spend(1 + @classes[class].residents.size)
}

fn Finder.pressure_on(self, class: Size) -> Pressure {
  staying = @classes[class].residents.filter(group => @settled[group] is none)
  excess = staying.sum(group => @groups.size_of(group)) - @classes[class].free_seats

  // A resident with a rival settled here has to leave, and so does one of each two who are rivals.
  // No group is counted twice.
  var clashing = staying.filter(group => @has_rival_settled(group, class))
  var moves = clashing.sum(group => @groups.size_of(group))
  for group in staying {
    for rival in @groups.rivals[group] {
      is_staying = @home[rival] == class and @settled[rival] is none
      if is_staying and not clashing.has(group) and not clashing.has(rival) {
        clashing += [group, rival]
        moves += min(@groups.size_of(group), @groups.size_of(rival))
      }
    }
  }

  crowding = if excess > 0 { staying.min_by(group => @groups.trouble(group)) } else { none }
  Pressure { excess, moves: max(moves, excess), clashing: clashing.first(), crowding }
}
