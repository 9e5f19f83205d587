// What the school tells us: the children, the requests about them, and next year's classes.
// A child is known by their position in `children`, and a class by its position in `classes`.
import ./reading { Level }

pub data Child {
  name: Text,
  reading: Level? = none,
  support: List<Text> = [],  // A need is spelled the same way for every child who has it.
  friends: List<Size> = [],  // The children whom this one chose.
}

pub type Need = together | apart

// A pair of children who have to be in the same class, or in different ones.
pub data Request { need: Need, first: Size, second: Size }

pub type Limit = Int where it >= 1
pub data Class { name: Text, limit: Limit }

pub data Grade { children: List<Child>, requests: List<Request>, classes: List<Class> }
  where every request in requests {
    request.first < children.size and request.second < children.size
  },
    every child in children {
      every friend in child.friends { friend < children.size }
    }

pub fn Grade.limits(self) -> List<Limit> { @classes.map(class => class.limit) }
