// Improves class lists by trading children between two classes at a time. Early on it accepts some
// trades that make things worse, to get out of a rut, and later only good ones (simulated
// annealing). A trade that breaks a limit or a request is always taken back.
import random
import ./board { Board, Score, one_child_out }
import ./grade { Child, Grade }
import ./mix
import ./placement { Placement }

// While annealing, a child without a friend counts as much as this many counts that are one child
// out. The best lists are chosen by the Score's strict order.
const friend_weight = 40.0

// The temperature is about how much worse a trade can be and still be accepted.
const first_temperature = 0.5 * friend_weight

// Above this, a child out of range costs less than one without a friend, so that clusters can cross
// a range on their way to better places. Below it, they cost more and more.
const break_even_temperature = 11.0

// What a round of trades works on, besides sizes and friends. Evenness is cheap beside a friend, so
// it only settles at a low temperature.
table Aim  | last_temperature: F64 {
  evenness | 0.3
  ranges   | 4.0
}

// A trade stops growing at this many groups, since larger ones are slow and seldom good.
const max_trade = 20

pub fn improve(start: Placement, trade_count: Int, seed: Int) -> Placement {
  claim result.grade == start.grade

  grade = start.grade
  if grade.classes.size < 2 or Board(grade, start.class_of).movable_groups().is_empty() {
    return start
  }

  var found: List<List<Size>> = [trade(grade, start.class_of, :evenness, trade_count, seed)]

  // Annealing gives up friends for a large enough gain in the mix, and may never win them back. So
  // if sizes or friends are amiss, it runs again with no mix to tempt it.
  score = Board(grade, found[0]).score
  if (score.lopsided > 0 or score.without_friend > 0) and not mix.categories(grade).is_empty() {
    friendly = trade(without_mix(grade), start.class_of, :evenness, trade_count, seed)
    found.push(polish(Board(grade, friendly), :evenness, trade_count / 5, u64.wrap(seed)))
  }

  // Those rounds leave the ranges out, since most grades end up inside them anyway, and friends are
  // found more easily without them.
  if found.any(class_of => Board(grade, class_of).score.out_of_range > 0) {
    found.push(trade(grade, start.class_of, :ranges, trade_count, seed))
  }

  best = found.min_by(class_of => Board(grade, class_of).score) else panic("there was a round")
  Placement.checked(grade, best) else panic("a trade that breaks a rule is taken back")
}

fn trade(grade: Grade, start: [Size], aim: Aim, trade_count: Int, seed: Int) -> List<Size> {
  var rng = random.new(seed)
  annealed = anneal(Board(grade, start), aim, trade_count, rng.next())
  polish(Board(grade, annealed), aim, trade_count / 5, rng.next())
}

fn without_mix(grade: Grade) -> Grade {
  children = grade.children.map(child => Child { name: child.name, friends: child.friends })
  Grade { ..grade, children, spread_columns: [] }
}

// Returns the best lists that it passed through.
fn anneal(take board: Board, aim: Aim, trade_count: Int, seed: u64) -> List<Size> {
  var best = board.class_of_each(), best_rank = aim.rank(board.score)
  var trader = Trader(board, seed), temperature = first_temperature
  cooling = (aim.last_temperature / first_temperature).pow(1.0 / F64(trade_count))
  for _ in 0..trade_count {
    // How much worse this trade may be is left to chance, and shrinks as the temperature falls.
    slack = -temperature * (1.0 - trader.rng.float()).ln()
    highest_cost = aim.cost(trader.board.score, temperature) + slack
    trader.try_trade(score => aim.cost(score, temperature) <= highest_cost)
    if aim.rank(trader.board.score) < best_rank {
      (best, best_rank) = (trader.board.class_of_each(), aim.rank(trader.board.score))
    }

    temperature *= cooling
  }

  best
}

// Annealing will give up a friend for a large enough gain in balance, so the best lists that it saw
// may be ones that it never finished evening out. This only makes trades that are no worse.
fn polish(take board: Board, aim: Aim, trade_count: Int, seed: u64) -> List<Size> {
  var trader = Trader(board, seed)
  for _ in 0..trade_count {
    before = aim.rank(trader.board.score)
    trader.try_trade(score => aim.rank(score) <= before)
  }

  trader.board.class_of_each()
}

fn Aim.rank(self, score: Score) -> Score {
  if self == :ranges { score } else { Score { ..score, out_of_range: 0 } }
}

// A lopsided class counts for several of whatever ranks below it.
fn Aim.cost(self, score: Score, temperature: F64) -> F64 {
  (range_weight, mix_weight) = match self {
    :evenness => (0.0, 1.0)
    :ranges => (friend_weight * (break_even_temperature / temperature).powi(2), 0.0)
  }

  4.0 * max(friend_weight, range_weight) * F64(score.lopsided)
    + range_weight * F64(score.out_of_range)
    + friend_weight * F64(score.without_friend)
    + mix_weight * F64(score.imbalance) / F64(one_child_out)
}

type Trader {
  board: Board,
  rng: random.Rng,
  movable: List<Size>,  // The children whom a trade can start from.
  // The trade that's being tried: its two classes, the groups that have changed sides, and how many
  // children the second class has gained.
  sides: (Size, Size) = (0, 0),
  moved: List<Size> = [],
  gain: Int = 0,
}

fn Trader.new(take board: Board, seed: u64) -> Trader {
  movable = board.movable_children()
  Trader { board, rng: random.new(seed), movable }
}

fn Trader.try_trade(edit self, is_good_enough: fn(Score) -> Bool) {
  @make_trade()
  if @board.keeps_rules() and is_good_enough(@board.score) { return }
  while @moved.pop() is some(group) { @switch_side(group) }
}

// Sends a group to another class, and usually sends others back until the sizes are as they were.
fn Trader.make_trade(edit self) {
  child = @movable[@rng.below(@movable.size)]
  @sides = (@board.class_of_child(child), @destination(child))
  @moved.clear()
  @gain = 0
  takes_friends = @rng.chance(0.5)

  @send(@board.groups.group_of[child], takes_friends)
  while @gain != 0 and @rng.chance(0.8) {
    fuller = if @gain > 0 { @sides.1 } else { @sides.0 }
    group = @rng.choice(@board.groups_in[fuller]) else panic("a class that has gained isn't empty")
    @send(group, takes_friends)
  }
}

// Another class for the child, which is often one with a friend in it.
fn Trader.destination(edit self, child: Size) -> Size {
  home = @board.class_of_child(child)
  if @rng.chance(0.5)
      and @rng.choice(@board.friends_of(child)) is some(friend)
      and @board.class_of_child(friend) != home {
    return @board.class_of_child(friend)
  }

  class_count = @board.groups_in.size
  (home + 1 + @rng.below(class_count - 1)) % class_count
}

// Moves a group to the other side. Its rivals there have to cross too, and then theirs, and so on.
// With `takes_friends`, so does its friendship cluster.
fn Trader.send(edit self, first: Size, takes_friends: Bool) {
  var next = @moved.size
  @cross(first)
  while next < @moved.size < max_trade {
    group = @moved[next]
    next += 1
    @push_out_rivals(group)
    if not takes_friends { continue }
    for at in 0..@board.groups.size_of(group) { @bring_friends(@board.groups.members[group][at]) }
  }
}

fn Trader.push_out_rivals(edit self, group: Size) {
  for at in 0..@board.groups.rivals[group].size {
    rival = @board.groups.rivals[group][at]
    if @board.class_of_group(rival) == @board.class_of_group(group) { @cross(rival) }
  }
}

// Mends the friendships that a child broke by crossing. Whoever is left with no friend follows, and
// if the child has none in the new class, one comes along.
fn Trader.bring_friends(edit self, child: Size) {
  old_class = if @board.class_of_child(child) == @sides.0 { @sides.1 } else { @sides.0 }
  for at in 0..@board.admirers_of(child).size {
    admirer = @board.admirers_of(child)[at]
    if @board.class_of_child(admirer) == old_class and @board.lacks_friend(admirer) {
      @cross(@board.groups.group_of[admirer])
    }
  }

  if not @board.lacks_friend(child) { return }
  left_behind =
    @board.friends_of(child).filter(friend => @board.class_of_child(friend) == old_class)
  if @rng.choice(left_behind) is some(friend) { @cross(@board.groups.group_of[friend]) }
}

// A group crosses at most once in a trade, and never to a class that's ruled out for it.
fn Trader.cross(edit self, group: Size) {
  if @moved.has(group) or not @board.can_move_between(group, @sides.0, @sides.1) { return }
  @moved.push(group)
  @switch_side(group)
}

fn Trader.switch_side(edit self, group: Size) {
  is_leaving_first = @board.class_of_group(group) == @sides.0
  @board.move(group, if is_leaving_first { @sides.1 } else { @sides.0 })
  @gain += @board.groups.size_of(group) * if is_leaving_first { 1 } else { -1 }
}
