// Puts identifiers that sound alike in groups, which are only ever offered whole.

import graph { UnionFind }
import ./project { Id }

// A group is known by its first identifier.
pub type Group = Size

// Gathers the identifiers' sound keys. Those that share a key end up in one group.
pub type Grouping { first_owners: Map<Text, Id> = Map(), sets: UnionFind = UnionFind.new() }

pub fn Grouping.new() -> Grouping { Grouping {} }

pub fn Grouping.add(edit self, key: Str, id: Id) {
  first = @first_owners.get_or_insert(key, id)
  if first != id { _ = @sets.union(first, id) }
}

pub type Groups { labels: List<Group>, members: List<List<Id>> }
  claim @members.size == @labels.size
  claim every id, group in @labels { group < @members.size and @members[group].has(id) }
  claim every group, ids in @members {
    every id in ids { id < @labels.size and @labels[id] == group }
  }

// `count` is the number of identifiers.
pub fn Groups.new(take grouping: Grouping, count: Size) -> Groups {
  labels = List<Group>.filled_by(count, id => grouping.sets.find(id))
  var members = List.filled(count, List<Id>())
  for id, group in labels { members[group].push(id) }

  Groups { labels, members }
}

pub fn Groups.group_of(self, id: Id) -> Group { @labels[id] }

// Whether `ids` has all or none of each group.
pub spec fn Groups.are_whole(self, ids: [Id]) -> Bool {
  every id in ids {
    id < @labels.size and every other, group in @labels {
      if group == @labels[id] { ids.has(other) }
    }
  }
}

pub fn Groups.members_of(self, groups: [Group]) -> List<Id> {
  claim @are_whole(result)

  var ids = List<Id>()
  for group in groups { ids.extend(@members[group]) }

  ids
}
