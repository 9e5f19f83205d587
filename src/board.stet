// The index cards on the table: a class for each group, and a score that's kept up to date as they
// move. The board may break a rule in the middle of a trade, and says whether it does.
import ./grade { Grade }
import ./groups { Groups }
import ./mix { Range, Share }

// Lower is better, and an earlier field outranks the later ones.
pub data Score {
  lopsided: Int = 0,      // How many children outside their ranges the classes' sizes are.
  out_of_range: Int = 0,  // The same for their counts of each category.
  without_friend: Int = 0,
  imbalance: Int = 0,  // The squared distance of each count from its fair share, in all.
}

pub Score is Ordered

// Fair shares are kept in hundredths of a child, so this is the imbalance of being one child out.
pub const one_child_out = 100 * 100

// An uneven size counts for this many uneven categories.
const size_weight = 3

// How many of some children are in a class, and how many hundredths should be.
data Tally { count: Int = 0, share: Int, range: Range }

fn Tally.new(share: Share) -> Tally { Tally { share: share.hundredths(), range: share.range() } }

fn Tally.imbalance(self) -> Int { (100 * @count - @share).pow(2) }
fn Tally.outside(self) -> Int { @range.outside(@count) }

data Room { size: Tally, limit: Int, categories: List<Tally> }

data Card {
  class: Size? = none,
  friends: List<Size>,
  admirers: List<Size> = [],  // The children who chose this one.
  categories: List<Size> = [],
  friends_here: Int = 0,
}

pub type Board {
  pub readonly groups: Groups,
  pub readonly groups_in: List<List<Size>>,  // For each class, in no order.
  pub readonly score: Score,
  cards: List<Card>,
  rooms: List<Room>,
  breaches: Int = 0,  // Children over a limit, and pairs of rival groups that share a class.
}

// `class_of` has to keep together the children who must be.
pub fn Board.new(grade: Grade, class_of: [Size]) -> Board {
  categories = mix.categories(grade.children)
  var cards = grade.children.map(child => Card { friends: child.friends })
  for at, child in grade.children {
    for friend in child.friends { cards[friend].admirers.push(at) }
  }

  for at, category in categories {
    for child in category.children { cards[child].categories.push(at) }
  }

  var rooms = List<Room>()
  for class, size in mix.even_sizes(grade) {
    rooms.push(Room {
      size: Tally(size),
      limit: grade.classes[class].limit,
      categories: categories.map(category => Tally(category.share(size, cards.size))),
    })
  }

  // This is the score of an empty board.
  score = Score {
    lopsided: rooms.sum(room => room.size.outside()),
    out_of_range: rooms.sum(room => room.categories.sum(tally => tally.outside())),
    without_friend: cards.count(card => not card.friends.is_empty()),
    imbalance: rooms.sum(
      room => size_weight * room.size.imbalance() + room.categories.sum(tally => tally.imbalance())
    ),
  }

  groups = Groups(cards.size, grade.requests)
  var board = Board { groups, groups_in: List.filled(rooms.size, []), score, cards, rooms }
  for group, members in groups.members { board.put_down(group, class_of[members[0]]) }
  board
}

pub fn Board.keeps_rules(self) -> Bool { @breaches == 0 }

pub fn Board.class_of_child(self, child: Size) -> Size {
  @cards[child].class else panic("every card is on the board")
}

pub fn Board.class_of_group(self, group: Size) -> Size {
  @class_of_child(@groups.members[group][0])
}

pub fn Board.class_of_each(self) -> List<Size> {
  List.filled_by(@cards.size, child => @class_of_child(child))
}

pub fn Board.friends_of(self, child: Size) -> [Size] { @cards[child].friends }
pub fn Board.admirers_of(self, child: Size) -> [Size] { @cards[child].admirers }

pub fn Board.lacks_friend(self, child: Size) -> Bool {
  @cards[child].friends_here == 0 and not @cards[child].friends.is_empty()
}

pub fn Board.move(edit self, group: Size, class: Size) {
  @pick_up(group)
  @put_down(group, class)
}

fn Board.pick_up(edit self, group: Size) {
  class = @class_of_group(group)
  _ = @groups_in[class].swap_remove(@groups_in[class].find(group) else panic("it's in its class"))
  @count_group(group, class, -1)
}

fn Board.put_down(edit self, group: Size, class: Size) {
  @groups_in[class].push(group)
  @count_group(group, class, 1)
}

// `change` is 1 for a group that joins the class, and -1 for one that leaves it.
fn Board.count_group(edit self, group: Size, class: Size, change: Int) {
  rivals_here =
    @groups.rivals[group].count(rival => @cards[@groups.members[rival][0]].class == class)
  @breaches += change * rivals_here
  for at in 0..@groups.size_of(group) {
    child = @groups.members[group][at]
    @cards[child].class = if change > 0 { class } else { none }
    @count_in_room(child, class, change)
    @count_friendships(child, class, change)
  }
}

fn Board.count_in_room(edit self, child: Size, class: Size, change: Int) {
  edit room = @rooms[class]
  @breaches -= max(room.size.count - room.limit, 0)
  @score.lopsided -= room.size.outside()
  @score.imbalance += size_weight * room.size.add(change)
  @score.lopsided += room.size.outside()
  @breaches += max(room.size.count - room.limit, 0)
  for category in @cards[child].categories {
    edit tally = room.categories[category]
    @score.out_of_range -= tally.outside()
    @score.imbalance += tally.add(change)
    @score.out_of_range += tally.outside()
  }
}

// Returns the change in imbalance.
fn Tally.add(edit self, change: Int) -> Int {
  before = @imbalance()
  @count += change
  @imbalance() - before
}

fn Board.count_friendships(edit self, child: Size, class: Size, change: Int) {
  friends_here = @cards[child].friends.count(friend => @cards[friend].class == class)
  @score.without_friend += @cards[child].add_friends(change * friends_here)
  for at in 0..@cards[child].admirers.size {
    admirer = @cards[child].admirers[at]
    if @cards[admirer].class == class {
      @score.without_friend += @cards[admirer].add_friends(change)
    }
  }
}

// Returns the change in how many children have no friend.
fn Card.add_friends(edit self, change: Int) -> Int {
  had_none = @friends_here == 0
  @friends_here += change
  Int(@friends_here == 0) - Int(had_none)
}
