// Children who have to be together, directly or through others, always move as one group. A child
// with no such request is a group of one.
import graph
import ./grade { Request }
import ./placement { meets }

pub type Groups {
  pub readonly members: List<List<Size>>,
  pub readonly group_of: List<Size>,  // For each child.
  // For each group, the groups that it has to be apart from.
  pub readonly rivals: List<List<Size>>,
  // For each group, the classes that a request rules out for one of its members.
  pub readonly ruled_out: List<List<Size>>,
}
  claim is_partition(@members, @group_of)
  claim @rivals.size == @members.size and @ruled_out.size == @members.size

spec fn is_partition(members: [List<Size>], group_of: [Size]) -> Bool {
  (every group in group_of { group < members.size }) and every group, children in members {
    children.size == group_of.count_of(group) and children.size > 0 and children[0] < group_of.size
  }
}

// Each group is in one class, which isn't ruled out for it, and none of its rivals is there.
pub spec fn Groups.are_respected_by(self, class_of: [Size]) -> Bool {
  class_of.size == @group_of.size
    and keeps_whole(@members, @group_of, class_of)
    and keeps_apart(@members, @rivals, class_of)
    and keeps_out(@members, @ruled_out, class_of)
}

spec fn keeps_whole(members: [List<Size>], group_of: [Size], class_of: [Size]) -> Bool {
  every child, group in group_of {
    class_of.get(child) == class_of_group(members, class_of, group)
  }
}

spec fn keeps_apart(members: [List<Size>], rivals: [List<Size>], class_of: [Size]) -> Bool {
  every group, others in rivals {
    every other in others {
      class_of_group(members, class_of, group) != class_of_group(members, class_of, other)
    }
  }
}

spec fn keeps_out(members: [List<Size>], ruled_out: [List<Size>], class_of: [Size]) -> Bool {
  every group, classes in ruled_out {
    every class in classes { class_of_group(members, class_of, group) != class }
  }
}

pub spec fn class_of_group(members: [List<Size>], class_of: [Size], group: Int) -> Size? {
  class_of.get(try (try members.get(group)).first())
}

pub fn Groups.new(child_count: Size, class_count: Size, requests: [Request]) -> Groups {
  // The groups ask for nothing that the requests don't.
  claim result.group_of.size == child_count
  claim every class_of: List<Size> {
    if class_of.size == child_count and meets(requests, class_of) {
      result.are_respected_by(class_of)
    }
  }

  (members, group_of) = gather(roots_of(child_count, requests))
  Groups {
    members,
    group_of,
    rivals: rivals_of(members, group_of, requests),
    ruled_out: classes_ruled_out(members, group_of, class_count, requests),
  }
}

// For each child, the first child of their group.
fn roots_of(child_count: Size, requests: [Request]) -> List<Size> {
  claim result.size == child_count
  claim every class_of: List<Size> {
    if meets(requests, class_of) {
      every child, root in result { class_of.get(child) == class_of.get(root) }
    }
  }

  var joined = graph.UnionFind.new()
  for request in requests {
    invariant every class_of: List<Size> {
      if meets(requests, class_of) {
        every child: Size {
          class_of.get(child) == class_of.get(joined.smallest_in_set(child))
        }
      }
    }

    if request is :pair(pair) and pair.need == :together {
      _ = joined.union(pair.first, pair.second)
    }
  }

  spec all_joined = joined
  var roots = List<Size>()
  for child in 0..child_count {
    invariant every other: Size {
      joined.smallest_in_set(other) == all_joined.smallest_in_set(other)
    }

    roots.push(joined.find(child))
  }

  roots
}

// Each group's members, and each child's group.
fn gather(roots: [Size]) -> (List<List<Size>>, List<Size>) {
  claim result.1.size == roots.size and is_partition(result.0, result.1)
  claim every child, group in result.1 { roots[child] == roots[result.0[group][0]] }

  var members = List<List<Size>>(), group_of = List<Size>(), group_at_root = Map<Size, Size>()
  for child, root in roots {
    invariant group_of.size == child and is_partition(members, group_of)
    invariant every key, group in group_at_root {
      group < members.size and roots[members[group][0]] == key
    }

    invariant every earlier, group in group_of { roots[earlier] == roots[members[group][0]] }

    group = group_at_root.get_or_insert(root, members.size)
    if group == members.size { members.push([]) }
    members[group].push(child)
    group_of.push(group)
  }

  (members, group_of)
}

fn rivals_of(members: [List<Size>], group_of: [Size], requests: [Request]) -> List<List<Size>> {
  claim result.size == members.size
  claim every class_of: List<Size> {
    if meets(requests, class_of) and keeps_whole(members, group_of, class_of) {
      keeps_apart(members, result, class_of)
    }
  }

  var rivals = List.filled(members.size, List<Size>())
  for request in requests {
    if request is :pair(pair) and pair.need == :apart {
      (first, second) = (group_of[pair.first], group_of[pair.second])
      rivals[first].push_unique(second)
      rivals[second].push_unique(first)
    }
  }

  rivals
}

fn classes_ruled_out(
  members: [List<Size>],
  group_of: [Size],
  class_count: Size,
  requests: [Request],
) -> List<List<Size>> {
  claim result.size == members.size
  claim every class_of: List<Size> {
    if meets(requests, class_of) and keeps_whole(members, group_of, class_of) {
      keeps_out(members, result, class_of)
    }
  }

  var ruled_out = List.filled(members.size, List<Size>())
  for request in requests {
    :class(asked) = request else continue
    for class in 0..class_count {
      if not asked.allows(class) { ruled_out[group_of[asked.child]].push_unique(class) }
    }
  }

  ruled_out
}

pub fn Groups.count(self) -> Size { @members.size }
pub fn Groups.size_of(self, group: Size) -> Size { @members[group].size }
pub fn Groups.allows(self, group: Size, class: Size) -> Bool { not @ruled_out[group].has(class) }

pub fn Groups.has_class_request(self, group: Size) -> Bool { not @ruled_out[group].is_empty() }

// Whether class requests leave the group no choice of class.
pub fn Groups.is_fixed(self, group: Size, class_count: Size) -> Bool {
  @has_class_request(group) and @ruled_out[group].size >= class_count - 1
}

// Whether any request restricts where the group goes.
pub fn Groups.is_restricted(self, group: Size) -> Bool {
  @size_of(group) > 1 or not @rivals[group].is_empty() or @has_class_request(group)
}

// A rough measure of how hard the group is to place.
pub fn Groups.trouble(self, group: Size) -> Int {
  @size_of(group) + @rivals[group].size + @ruled_out[group].size
}

// Whether two children have to be both together and apart.
pub fn Groups.has_contradiction(self) -> Bool {
  claim if result {
    every class_of: List<Size> { not @are_respected_by(class_of) }
  }

  for group, rivals in @rivals {
    if rivals.has(group) { return true }
  }

  false
}
