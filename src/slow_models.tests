// Slow, plain ways to work out what the clever code should find. They're kept apart from that code
// on purpose, so that one slip can't change both.
import ./grade { ClassRequest, Grade }
import ./mix

// Tries each class for each child, and keeps the placements that obey the spec.
pub fn every_placement(grade: Grade) -> List<List<Size>> {
  var partial: List<List<Size>> = [[]]
  for _ in grade.children {
    var longer = List<List<Size>>()
    for start in partial {
      for class, each in grade.classes {
        if start.count(other => other == class) < each.limit { longer.push(start + [class]) }
      }
    }

    partial = longer
  }

  partial.filter(class_of => grade.requests.all(request => match request {
    :pair(pair) => (class_of[pair.first] == class_of[pair.second]) == (pair.need == :together)
    :class(asked) => is_allowed_in(asked, class_of[asked.child])
  }))
}

fn is_allowed_in(asked: ClassRequest, class: Size) -> Bool {
  match asked.need {
    :place_in => asked.classes.any(named => named == class)
    :keep_out_of => asked.classes.all(named => named != class)
  }
}

// This is for grades that have too many placements to list. It fills one class after
// another, and keeps each set of children, as bits, that the classes so far can hold.
pub fn can_be_placed(grade: Grade) -> Bool {
  everyone = (1 << grade.children.size) - 1
  var lists = List<(Int, Int)>()
  for list in 0..=everyone {
    is_allowed = grade.requests.all(request => {
      :pair(pair) = request else return true
      (first, second) = (list >> pair.first & 1, list >> pair.second & 1)
      if pair.need == :together { first == second } else { first + second < 2 }
    })

    if is_allowed { lists.push((list, Int(u64(list).count_ones()))) }
  }

  var placed = Set.of([0])
  for at, class in grade.classes {
    var unwanted = 0
    for request in grade.requests {
      if request is :class(asked) and not is_allowed_in(asked, at) { unwanted |= 1 << asked.child }
    }

    fitting = lists.filter(((list, size)) => size <= class.limit and list & unwanted == 0)
    var more = Set<Int>()
    for earlier in placed {
      for (list, _) in fitting {
        if earlier & list == 0 { more.add(earlier | list) }
      }
    }

    placed = more
  }

  placed.has(everyone)
}

// How many children were moved.
pub fn moves_in(grade: Grade, class_of: [Size]) -> Int {
  earlier = grade.earlier else return 0
  var moves = 0
  for child, class in class_of { moves += Int((earlier.class_of[child] else class) != class) }
  moves
}

// The ranking in README.md and NOTES.md, worked out afresh and not by the Board. Lower is better.
pub fn rank(grade: Grade, class_of: [Size]) -> (Int, Int, Int, Int, Int) {
  var lopsided = 0, out_of_range = 0, without_friend = 0, imbalance = 0
  for class, even in mix.even_sizes(grade) {
    size = class_of.count(placed => placed == class)
    even_size = F64(even.children) / F64(even.split_by)
    lopsided += outside_range(size, even_size)
    imbalance += 3 * (100 * size - whole(100.0 * even_size)).pow(2)
    for category in mix.categories(grade) {
      count = category.children.count(child => class_of[child] == class)

      // With just one division, a share that's whole comes out whole.
      share = F64(category.children.size * even.children) / F64(even.split_by * class_of.size)
      out_of_range += outside_range(count, share)
      imbalance += (100 * count - whole(100.0 * share)).pow(2)
    }
  }

  for at, child in grade.children {
    is_alone = child.friends.all(friend => class_of[friend] != class_of[at])
    without_friend += Int(is_alone and not child.friends.is_empty())
  }

  (moves_in(grade, class_of), lopsided, out_of_range, without_friend, imbalance)
}

fn outside_range(count: Int, share: F64) -> Int {
  max(whole(share.floor()) - 1 - count, 0) + max(count - whole(share.ceil()) - 1, 0)
}

fn whole(number: F64) -> Int { number.round().to_int() else panic("it's small") }
