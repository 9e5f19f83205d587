// What it means for the search's waiting groups to be seated, and why its shortcuts lose no way of
// doing that. None of this runs.
import ./grade { Grade, Request }
import ./groups { Groups, class_of_group }
import ./placement { is_possible, meets, seats_everyone }

// What a class has to offer: its free seats, and the groups that can't join it.
pub spec data Offer { free_seats: Int, barred: List<Size> }

// A class for each group. Only those of the waiting groups matter.
pub spec data Seating { class_of: List<Int> }

pub spec fn Seating.class(self, group: Int) -> Int { @class_of.get(group) else -1 }

pub spec fn group_size(groups: Groups, group: Int) -> Int {
  claim result >= 0

  groups.members.get(group)?.size else 0
}

pub spec fn are_rivals(groups: Groups, group: Int, other: Size) -> Bool {
  0 <= group < groups.rivals.size and groups.rivals[group].has(other)
}

pub spec fn is_ruled_out(groups: Groups, group: Int, class: Int) -> Bool {
  0 <= group < groups.ruled_out.size and any other in groups.ruled_out[group] { other == class }
}

// How many children these groups bring to a class.
pub spec fn load(groups: Groups, waiting: [Size], seating: Seating, class: Int) -> Int {
  claim result >= 0

  waiting.sum(group => if seating.class(group) == class { group_size(groups, group) } else { 0 })
}

pub spec fn is_seating(groups: Groups, waiting: [Size], offers: [Offer], seating: Seating) -> Bool {
  (every group in waiting {
    0 <= seating.class(group) < offers.size and not offers[seating.class(group)].barred.has(group)
  })
    and (every group in waiting {
      every other in waiting {
        if are_rivals(groups, group, other) { seating.class(group) != seating.class(other) }
      }
    })
    and every class, offer in offers { load(groups, waiting, seating, class) <= offer.free_seats }
}

pub spec fn can_seat(groups: Groups, waiting: [Size], offers: [Offer]) -> Bool {
  any seating: Seating { is_seating(groups, waiting, offers, seating) }
}

// Classes are interchangeable.

pub spec fn Seating.swapped(self, first: Int, second: Int) -> Seating {
  Seating {
    class_of: @class_of.map(class => if class == first {
      second
    } else if class == second {
      first
    } else {
      class
    }),
  }
}

pub proof fn classes_can_swap(
  groups: Groups,
  waiting: [Size],
  offers: [Offer],
  seating: Seating,
  first: Int,
  second: Int,
) {
  require is_seating(groups, waiting, offers, seating)
  require 0 <= first < offers.size, 0 <= second < offers.size
  claim is_seating(groups, waiting, offers.swapped(first, second), seating.swapped(first, second))

  after = seating.swapped(first, second)
  prove every class in 0..offers.size {
    if class != first and class != second {
      load(groups, waiting, after, class) == load(groups, waiting, seating, class)
    }
  }
}

// Swaps the classes into the other order, from `done` on.
pub proof fn order_is_irrelevant(
  groups: Groups,
  waiting: [Size],
  offers: [Offer],
  reordered: [Offer],
  done: Int,
) {
  require is_permutation(offers, reordered), offers.size == reordered.size
  require 0 <= done <= offers.size, offers[..done] == reordered[..done]
  require can_seat(groups, waiting, offers)
  decreases offers.size - done
  claim can_seat(groups, waiting, reordered)

  if done < offers.size {
    wanted = reordered[done]
    permutation_count_of(offers, reordered, wanted)
    prove offers[done..].has(wanted)
    if offers[done..].find(wanted) is some(distance) {
      swapped = offers.swapped(done, done + distance)
      prove every seating: Seating {
        if is_seating(groups, waiting, offers, seating) { can_seat(groups, waiting, swapped) }
      } by {
        classes_can_swap(groups, waiting, offers, seating, done, done + distance)
      }

      order_is_irrelevant(groups, waiting, swapped, reordered, done + 1)
    }
  }
}

// A class has places for only so many groups of at least this size.
pub proof fn large_groups_need_seats(
  groups: Groups,
  waiting: [Size],
  seating: Seating,
  class: Int,
  size: Int,
) {
  require size > 0

  spec large = waiting.filter(group => group_size(groups, group) >= size)
  claim size * large.count(group => seating.class(group) == class)
    <= load(groups, waiting, seating, class)

  if waiting.size > 0 {
    large_groups_need_seats(groups, waiting[..waiting.size - 1], seating, class, size)
  }
}

// Any placement of the children gives a seating of any of their groups in the empty classes.
pub proof fn placement_gives_seating(
  grade: Grade,
  groups: Groups,
  waiting: [Size],
  offers: [Offer],
  class_of: [Size],
) {
  require seats_everyone(grade, class_of), groups.are_respected_by(class_of)
  require is_ascending_below(waiting, groups.members.size)
  require offers.size == grade.classes.size
  require every class, offer in offers {
    offer.free_seats >= min(grade.classes[class].limit, grade.children.size)
      and every group in offer.barred { is_ruled_out(groups, group, class) }
  }

  claim can_seat(groups, waiting, offers)

  seating = Seating {
    class_of: range_list(0, groups.members.size)
      .map(group => Int(class_of_group(groups.members, class_of, group) else 0)),
  }

  prove every class, offer in offers {
    load(groups, waiting, seating, class) <= offer.free_seats
  } by {
    load_counts_children(groups, waiting, seating, class, groups.members.size)
  }
}

pub spec fn is_ascending_below(groups: [Size], end: Int) -> Bool {
  (every group in groups { group < end }) and every later in 0..groups.size {
    every earlier in 0..later { groups[earlier] < groups[later] }
  }
}

proof fn load_counts_children(
  groups: Groups,
  waiting: [Size],
  seating: Seating,
  class: Int,
  end: Int,
) {
  require is_ascending_below(waiting, end), end <= groups.members.size
  claim load(groups, waiting, seating, class)
    <= groups.group_of.count(group => group < end and seating.class(group) == class)

  if waiting.last() is some(last) {
    load_counts_children(groups, waiting[..waiting.size - 1], seating, class, last)
    prove groups.group_of.count(group => group < last and seating.class(group) == class)
        + (if seating.class(last) == class { groups.group_of.count_of(last) } else { 0 })
      <= groups.group_of.count(group => group < end and seating.class(group) == class)
  }
}
