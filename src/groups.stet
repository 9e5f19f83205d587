// Children who have to be together, directly or through others, always move as one group. A child
// with no such request is a group of one.
import graph
import ./grade { Request }

pub data Groups {
  members: List<List<Size>>,
  group_of: List<Size>,      // For each child.
  rivals: List<List<Size>>,  // For each group, the groups that it has to be apart from.
}

pub fn Groups.new(child_count: Size, requests: [Request]) -> Groups {
  var joined = graph.UnionFind.new()
  for request in requests {
    if request.need == :together { _ = joined.union(request.first, request.second) }
  }

  var members = List<List<Size>>(), group_of = List<Size>(), group_at_root = Map<Size, Size>()
  for child in 0..child_count {
    group = group_at_root.get_or_insert(joined.find(child), members.size)
    if group == members.size { members.push([]) }
    members[group].push(child)
    group_of.push(group)
  }

  var rivals = List.filled(members.size, List<Size>())
  for request in requests {
    if request.need == :apart {
      (first, second) = (group_of[request.first], group_of[request.second])
      rivals[first].push_unique(second)
      rivals[second].push_unique(first)
    }
  }

  Groups { members, group_of, rivals }
}

pub fn Groups.count(self) -> Size { @members.size }
pub fn Groups.size_of(self, group: Size) -> Size { @members[group].size }

// Whether two children have to be both together and apart.
pub fn Groups.has_contradiction(self) -> Bool {
  for group, rivals in @rivals {
    if rivals.has(group) { return true }
  }

  false
}
