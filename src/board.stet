// The index cards on the table: a class for each group, and a score that's kept up to date as they
// move. The board may break a rule in the middle of a trade, and says whether it does.
import ./grade { Child, Grade }
import ./groups { Groups }
import ./mix { Category, Range, Share }

// Lower is better, and an earlier field outranks the later ones.
pub data Score {
  moved: Int = 0,         // How many children aren't in their earlier class.
  lopsided: Int = 0,      // How many children outside their ranges the classes' sizes are.
  out_of_range: Int = 0,  // The same for their counts of each category.
  without_friend: Int = 0,
  imbalance: Int = 0,  // The squared distance of each count from its fair share, in all.
}

pub Score is Ordered

// Fair shares are kept in hundredths of a child, so this is the imbalance of being one child out.
pub const one_child_out = 100 * 100

// An uneven size counts for this many uneven categories.
const size_weight = 3

// How many of some children are in a class, and how many hundredths should be.
data Tally { count: Int, share: Int, range: Range }

fn Tally.new(count: Int, share: Share) -> Tally {
  Tally { count, share: share.hundredths(), range: share.range() }
}

fn Tally.imbalance(self) -> Int { (100 * @count - @share).pow(2) }
fn Tally.outside(self) -> Int { @range.outside(@count) }

data ClassTallies { size: Tally, limit: Int, categories: List<Tally> }

fn ClassTallies.over_limit(self) -> Int { max(@size.count - @limit, 0) }

data Card {
  class: Size,
  friends: List<Size>,
  admirers: List<Size> = [],  // The children who chose this one.
  categories: List<Size> = [],
  friends_here: Int,
}

fn Card.lacks_friend(self) -> Bool { @friends_here == 0 and not @friends.is_empty() }

// A group's class, and where it is in `groups_in` if it can move.
data Spot { class: Size, at: Size }

pub type Board {
  pub readonly groups: Groups,
  // For each class, its groups that can move, in no order.
  pub readonly groups_in: List<List<Size>>,
  pub readonly score: Score,
  spots: List<Spot>,  // For each group.
  cards: List<Card>,
  classes: List<ClassTallies>,
  // Children over a limit, pairs of rival groups that share a class, and groups in a class that's
  // ruled out for them.
  breaches: Int,
  // Most grades have neither of these, and looking for them on every move would slow those down.
  has_class_requests: Bool,
  earlier: List<Size?>?,  // Each child's earlier class.
}

// `class_of` has to keep together the children who must be.
pub fn Board.new(grade: Grade, class_of: [Size]) -> Board {
  categories = mix.categories(grade)
  cards = cards_for(grade.children, categories, class_of)
  classes = tallies_for(grade, categories, class_of)
  var moved = 0
  for child, class in class_of {
    moved += Int(grade.earlier_class(child) is some(earlier) and earlier != class)
  }

  score = Score {
    moved,
    lopsided: classes.sum(tallies => tallies.size.outside()),
    out_of_range: classes.sum(tallies => tallies.categories.sum(tally => tally.outside())),
    without_friend: cards.count(card => card.lacks_friend()),
    imbalance: classes.sum(
      tallies => size_weight * tallies.size.imbalance()
        + tallies.categories.sum(tally => tally.imbalance())
    ),
  }

  groups = Groups(cards.size, classes.size, grade.requests)
  var groups_in = List.filled(classes.size, List<Size>()), spots = List<Spot>()
  var breaches = classes.sum(tallies => tallies.over_limit())
  for group, members in groups.members {
    class = class_of[members[0]]
    breaches += groups.rivals[group].count(rival => rival < group and spots[rival].class == class)
    breaches += Int(not groups.allows(group, class))
    spots.push(Spot { class, at: groups_in[class].size })
    if not groups.is_fixed(group, classes.size) { groups_in[class].push(group) }
  }

  has_class_requests = grade.requests.any(request => request is :class(_))
  earlier = grade.earlier?.class_of
  Board { groups, groups_in, score, spots, cards, classes, breaches, has_class_requests, earlier }
}

fn cards_for(children: [Child], categories: [Category], class_of: [Size]) -> List<Card> {
  var cards = List.filled_by(children.size, child => {
    (class, friends) = (class_of[child], children[child].friends)
    Card { class, friends, friends_here: friends.count(friend => class_of[friend] == class) }
  })

  for at, child in children {
    for friend in child.friends { cards[friend].admirers.push(at) }
  }

  for at, category in categories {
    for child in category.children { cards[child].categories.push(at) }
  }

  cards
}

fn tallies_for(grade: Grade, categories: [Category], class_of: [Size]) -> List<ClassTallies> {
  var classes = List<ClassTallies>()
  for class, size in mix.even_sizes(grade) {
    classes.push(ClassTallies {
      size: Tally(class_of.count(placed => placed == class), size),
      limit: grade.classes[class].limit,
      categories: categories.map(category => {
        count = category.children.count(child => class_of[child] == class)
        Tally(count, category.share(size, class_of.size))
      }),
    })
  }

  classes
}

pub fn Board.keeps_rules(self) -> Bool { @breaches == 0 }

pub fn Board.is_over_limit(self, class: Size) -> Bool { @classes[class].over_limit() > 0 }

pub fn Board.class_of_child(self, child: Size) -> Size { @cards[child].class }

pub fn Board.class_of_group(self, group: Size) -> Size { @spots[group].class }

pub fn Board.can_move(self, group: Size) -> Bool { not @groups.is_fixed(group, @classes.size) }

pub fn Board.can_move_between(self, group: Size, first: Size, second: Size) -> Bool {
  not @has_class_requests or (@groups.allows(group, first) and @groups.allows(group, second))
}

pub fn Board.movable_groups(self) -> List<Size> {
  List.filled_by(@spots.size, group => Size(group)).filter(group => @can_move(group))
}

pub fn Board.movable_children(self) -> List<Size> {
  List
    .filled_by(@cards.size, child => Size(child))
    .filter(child => @can_move(@groups.group_of[child]))
}

pub fn Board.class_of_each(self) -> List<Size> {
  List.filled_by(@cards.size, child => @class_of_child(child))
}

pub fn Board.friends_of(self, child: Size) -> [Size] { @cards[child].friends }
pub fn Board.admirers_of(self, child: Size) -> [Size] { @cards[child].admirers }

pub fn Board.lacks_friend(self, child: Size) -> Bool { @cards[child].lacks_friend() }

pub fn Board.move(edit self, group: Size, class: Size) {
  require not @has_class_requests or @can_move(group)

  Spot { class: from, at: gap } = @spots[group]
  last = @groups_in[from].last() else panic("the group is in its class")
  @spots[last].at = gap
  _ = @groups_in[from].swap_remove(gap)
  @spots[group] = Spot { class, at: @groups_in[class].size }
  @groups_in[class].push(group)

  if @has_class_requests {
    @breaches += Int(@groups.allows(group, from)) - Int(@groups.allows(group, class))
  }

  for rival in @groups.rivals[group] {
    there = @spots[rival].class
    @breaches += Int(there == class) - Int(there == from)
  }

  for at in 0..@groups.size_of(group) {
    child = @groups.members[group][at]
    @cards[child].class = class
    if @earlier is some(earlier) {
      @score.moved += Int(earlier[child] == from) - Int(earlier[child] == class)
    }

    @recount_classes(child, from, class)
    @recount_friendships(child, from, class)
  }
}

fn Board.recount_classes(edit self, child: Size, from: Size, to: Size) {
  @breaches += Int(@classes[to].size.count >= @classes[to].limit)
  (left, joined) = (@classes[from].size.remove_child(), @classes[to].size.add_child())
  @breaches -= Int(@classes[from].size.count >= @classes[from].limit)
  @score.lopsided += joined.outside - left.outside
  @score.imbalance += size_weight * (joined.imbalance - left.imbalance)
  for category in @cards[child].categories {
    lost = @classes[from].categories[category].remove_child()
    gained = @classes[to].categories[category].add_child()
    @score.out_of_range += gained.outside - lost.outside
    @score.imbalance += gained.imbalance - lost.imbalance
  }
}

// What one child adds to a tally's two measures, or takes from them if it's negative.
data Difference { outside: Int, imbalance: Int }

fn Tally.one_more(self) -> Difference {
  claim result.outside == @range.outside(@count + 1) - @outside()
  claim result.imbalance == Tally { ..self, count: @count + 1 }.imbalance() - @imbalance()

  Difference {
    outside: Int(@count >= @range.most) - Int(@count < @range.fewest),
    imbalance: 200 * (100 * @count - @share) + one_child_out,
  }
}

fn Tally.add_child(edit self) -> Difference {
  difference = @one_more()
  @count += 1
  difference
}

fn Tally.remove_child(edit self) -> Difference {
  @count -= 1
  @one_more()
}

fn Board.recount_friendships(edit self, child: Size, from: Size, to: Size) {
  friends_here = @cards[child].friends.count(friend => @cards[friend].class == to)
  @score.without_friend += @cards[child].add_friends(friends_here - @cards[child].friends_here)
  for at in 0..@cards[child].admirers.size {
    edit admirer = @cards[@cards[child].admirers[at]]
    change = Int(admirer.class == to) - Int(admirer.class == from)
    @score.without_friend += admirer.add_friends(change)
  }
}

// Returns the change in how many children have no friend.
fn Card.add_friends(edit self, change: Int) -> Int {
  had_none = @friends_here == 0
  @friends_here += change
  Int(@friends_here == 0) - Int(had_none)
}
