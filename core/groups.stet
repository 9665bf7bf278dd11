// Puts identifiers that sound alike in groups, which are only ever offered whole.

import graph { UnionFind }
import ./project { Id }

// An identifier that sounds like no other is a group by itself, and is known by its own number. The
// other groups are numbered after those.
pub type Group = Int

// Most identifiers are alone, and have the label 0. Any other label is a position in `members`.
pub type Groups { labels: List<u32>, members: List<List<Id>> }
  claim @members.size > 0 and @members[0].is_empty()
  claim every id, label in @labels {
    label == 0 or (label < @members.size and @members[label].has(id))
  }
  claim every label, ids in @members {
    every id in ids { id < @labels.size and @labels[id] == label }
  }

// `count` is the number of identifiers.
pub fn Groups.new(take sets: UnionFind, count: Size) -> Groups {
  (labels, label_count) = labels_for(edit sets, count)
  var members = List.filled(label_count + 1, List<Id>())
  for id, label in labels {
    if label != 0 { members[label].push(id) }
  }

  Groups { labels, members }
}

// Numbers from 1 the sets that have several identifiers, and returns how many there are.
fn labels_for(edit sets: UnionFind, count: Size) -> (List<u32>, Size) {
  var labels = List<u32>.filled(count, 0), label_count: Size = 0

  // For each set, one more than its first identifier, once that's been seen.
  var firsts = List<u32>.filled(count, 0)
  for id in 0..count {
    set = sets.find(id)
    if set >= firsts.size { firsts.grow_to(set + 1, 0) }
    if firsts[set] == 0 {
      firsts[set] = u32(id + 1)
      continue
    }

    first = firsts[set] - 1
    if labels[first] == 0 {
      label_count += 1
      labels[first] = u32(label_count)
    }

    labels[id] = labels[first]
  }

  (labels, label_count)
}

pub inline fn Groups.group_of(self, id: Id) -> Group {
  if @labels[id] == 0 { id } else { @labels.size + @labels[id] }
}

pub inline fn Groups.prefetch(self, id: Id) { @labels.prefetch(id) }

// Whether `ids` has all or none of each group.
pub spec fn Groups.are_whole(self, ids: [Id]) -> Bool {
  every id in ids {
    id < @labels.size and every other, label in @labels {
      if label != 0 and label == @labels[id] { ids.has(other) }
    }
  }
}

// Each group has to be one that `group_of` returned.
pub fn Groups.members_of(self, groups: [Group]) -> List<Id> {
  claim @are_whole(result)

  var ids = List<Id>()
  ids.reserve(groups.size)
  for group in groups {
    if group >= @labels.size {
      ids.extend(@members[group - @labels.size])
    } else if @labels[group] == 0 {
      ids.push(group)
    } else {
      panic("an identifier that has sound-alikes isn't a group")
    }
  }

  ids
}
