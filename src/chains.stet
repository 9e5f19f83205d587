// Improves revised lists by choosing again who moves, and where to. Trades are no good for that,
// since nearly all of them would move somebody more.
//
// A chain starts from a child who's been moved or is new, and sends them elsewhere. Whoever that
// pushes out is sent on in turn. The chain is kept if the lists are no worse than they are now, or
// than they were a while ago, which lets it out of a rut (late acceptance).
import random
import ./board { Board, Score }
import ./placement { Placement }

const max_links = 12

// "A while ago" is this part of the whole run.
const laps = 100

pub fn improve(start: Placement, chain_count: Int, seed: Int) -> Placement {
  claim result.grade == start.grade

  if start.grade.classes.size < 2 { return start }
  var chainer = Chainer(start, seed), best = copy start.class_of, best_score = chainer.board.score

  // On the first lap, anything goes that moves no more children.
  anything = Score { moved: best_score.moved, lopsided: Int.max_value() }
  var history = List.filled(chain_count / laps + 1, anything)
  for turn in 0..chain_count {
    edit past = history[turn % history.size]
    chainer.try_chain(max(past, chainer.board.score))
    past = chainer.board.score
    if past < best_score { (best, best_score) = (chainer.board.class_of_each(), past) }
  }

  Placement.checked(start.grade, best) else panic("a chain that breaks a rule is taken back")
}

data Link { group: Size, from: Size, to: Size }

type Chainer {
  board: Board,
  rng: random.Rng,
  earlier: List<Size?>,  // For each child.
  loose: List<Size> = [],
  links: List<Link> = [],  // The chain that's being tried.
}

fn Chainer.new(start: Placement, seed: Int) -> Chainer {
  var chainer = Chainer {
    board: Board(start.grade, start.class_of),
    rng: random.new(seed),
    earlier: List.filled_by(start.class_of.size, child => start.grade.earlier_class(child)),
  }

  chainer.loose = chainer.board.movable_groups().filter(group => chainer.is_loose(group))
  chainer
}

// Whether the group has a child who's been moved or is new, and so may be free to go elsewhere.
fn Chainer.is_loose(self, group: Size) -> Bool {
  @board.groups.members[group].any(child => @earlier[child] != @board.class_of_child(child))
}

fn Chainer.try_chain(edit self, worst: Score) {
  @make_chain(worst.moved)
  if @board.keeps_rules() and @board.score <= worst {
    for link in copy @links {
      @loose.retain(group => group != link.group)
      if @is_loose(link.group) { @loose.push(link.group) }
    }
  } else {
    while @links.pop() is some(link) { @board.move(link.group, link.from) }
  }
}

fn Chainer.make_chain(edit self, most_moved: Int) {
  @links.clear()
  var next = @rng.choice(@loose)
  while next is some(group) and not @has_moved(group) and @links.size < max_links {
    link = Link { group, from: @board.class_of_group(group), to: @destination(group) }
    if link.to == link.from or not @board.groups.allows(group, link.to) { return }
    @links.push(link)
    @board.move(group, link.to)

    // A chain seldom wins back more moves than this.
    if @board.score.moved > most_moved + 2 { return }
    if not @board.keeps_rules() {
      next = @pushed_out()
    } else if @board.score.moved > most_moved or @rng.chance(0.4) {
      next = if @rng.chance(0.5) { @someone_in(link.to) } else { @rng.choice(@loose) }
    } else {
      return
    }
  }
}

fn Chainer.has_moved(self, group: Size) -> Bool { @links.any(link => link.group == group) }

// The group's earlier class, one that the chain has left a seat in, a friend's, or any at all.
fn Chainer.destination(edit self, group: Size) -> Size {
  here = @board.class_of_group(group)
  child = @rng.choice(@board.groups.members[group]) else panic("a group has members")
  if @earlier[child] is some(home) and home != here and @rng.chance(0.6) { return home }
  if @rng.chance(0.6) and @rng.choice(@links) is some(link) {
    if link.from != here { return link.from }
  }

  if @rng.chance(0.3)
      and @rng.choice(@board.friends_of(child)) is some(friend)
      and @board.class_of_child(friend) != here {
    return @board.class_of_child(friend)
  }

  class_count = @board.groups_in.size
  (here + 1 + @rng.below(class_count - 1)) % class_count
}

// A rival of a group that the chain has moved, or else someone in a class that it has overfilled.
fn Chainer.pushed_out(edit self) -> Size? {
  for link in @links {
    rivals = @board.groups.rivals[link.group]
    if rivals.first_where(rival => @board.class_of_group(rival) == link.to) is some(rival) {
      return if @board.can_move(rival) { rival } else { none }
    }
  }

  overfilled = (try @links.first_where(link => @board.is_over_limit(link.to))).to
  @someone_in(overfilled)
}

fn Chainer.someone_in(edit self, class: Size) -> Size? {
  if @rng.chance(0.5) {
    loose = @loose.filter(group => @board.class_of_group(group) == class and not @has_moved(group))
    if not loose.is_empty() { return @rng.choice(loose) }
  }

  @rng.choice(@board.groups_in[class])
}
