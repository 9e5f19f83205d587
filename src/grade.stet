// What the school tells us: the children, the requests about them, and next year's classes.
// A child is known by their position in `children`, and a class by its position in `classes`.
import ./reading { Level }

pub data Child {
  name: Text,
  reading: Level? = none,
  support: List<Text> = [],  // A need is spelled the same way for every child who has it.
  friends: List<Size> = [],  // The children whom this one chose.
}

// A column of the school's own, such as gender, whose values are spread over the classes.
pub data SpreadColumn {
  heading: Text,
  value_of: List<Text?>,  // For each child. A value is spelled the same way for all who have it.
}

// The different values, in the order of their first appearance.
pub fn SpreadColumn.values(self) -> List<Text> {
  Set.of(@value_of.filter_map(value => value)).keys()
}

pub type Need = together | apart

// A pair of children who have to be in the same class, or in different ones.
pub data Pair { need: Need, first: Size, second: Size }

pub type ClassNeed = place_in | keep_out_of

// A child who has to be in one of these classes, or in none of them.
pub data ClassRequest { need: ClassNeed, child: Size, classes: List<Size> }

pub fn ClassRequest.allows(self, class: Size) -> Bool {
  @classes.has(class) == (@need == :place_in)
}

pub type Request = pair(Pair) | class(ClassRequest)

// The two children whom a request is about, or the one child twice.
pub fn Request.children(self) -> (Size, Size) {
  match self {
    :pair(pair) => (pair.first, pair.second)
    :class(request) => (request.child, request.child)
  }
}

pub type Limit = Int where it >= 1
pub data Class { name: Text, limit: Limit }

// What the lists that are being revised say.
pub data Earlier {
  class_of: List<Size?>,  // For each child. It's none for one who's to be newly placed.
  departed: List<Text>,   // The names that are no longer in the grade.
}

pub data Grade {
  children: List<Child>,
  requests: List<Request>,
  classes: List<Class>,
  spread_columns: List<SpreadColumn> = [],
  earlier: Earlier? = none,
}
  where every request in requests {
    request.children().0 < children.size and request.children().1 < children.size
  },
    every child in children {
      every friend in child.friends { friend < children.size }
    },
    every column in spread_columns { column.value_of.size == children.size },
    if earlier is some(lists) {
      lists.class_of.size == children.size and every listed in lists.class_of {
        if listed is some(class) { class < classes.size }
      }
    }

// The child's class in the lists that are being revised, if they had one.
pub fn Grade.earlier_class(self, child: Size) -> Size? { (try @earlier).class_of[child] }

pub fn Grade.limits(self) -> List<Limit> { @classes.map(class => class.limit) }
