// Puts identifiers that sound alike in groups, which are only ever offered whole.

import graph { UnionFind }
import sorted/numbers
import ./project { Id }

// An identifier that sounds like no other is a group by itself, and is known by its own number. The
// other groups are numbered after those.
pub type Group = Int

// Most identifiers are alone, and have the label 0. Any other label is a position in `members`.
pub type Groups { labels: List<u32>, members: List<List<Id>> }
  claim @members.size > 0 and @members[0].is_empty()
  claim every id, label in @labels {
    label == 0 or (label < @members.size and @members[label].has(id))
  }
  claim every label, ids in @members {
    every id in ids { id < @labels.size and @labels[id] == label }
  }
  claim every ids in @members { is_increasing(ids) }
  claim are_shared(@labels)

spec fn is_increasing(numbers: [Int]) -> Bool {
  every i in 0..numbers.size, j in 0..i { numbers[j] < numbers[i] }
}

// Whether each label but 0 belongs to several identifiers.
spec fn are_shared(labels: [u32]) -> Bool {
  every id, label in labels {
    label == 0 or any other in 0..labels.size { other != id and labels[other] == label }
  }
}

// `count` is the number of identifiers.
internal fn Groups.new(take sets: UnionFind, count: Size) -> Groups {
  proved require count <= 1 << 31
  claim result.size() == count
  claim every a in 0..count, b in 0..count {
    (result.group_of(a) == result.group_of(b)) == are_joined(sets, a, b)
  }

  (labels, label_count) = labels_for(edit sets, count)
  var members = List.filled(label_count + 1, List<Id>())
  for id, label in labels {
    invariant every ids in members {
      is_increasing(ids) and every each in ids { each < id }
    }

    if label != 0 { members[label].push(id) }
  }

  Groups { labels, members }
}

pub spec fn are_joined(sets: UnionFind, a: Int, b: Int) -> Bool {
  sets.smallest_in_set(a) == sets.smallest_in_set(b)
}

// Numbers from 1 the sets that have several identifiers, and returns how many there are.
fn labels_for(edit sets: UnionFind, count: Size) -> (List<u32>, Size) {
  proved require count <= 1 << 31
  claim result.0.size == count and result.1 <= count and are_shared(result.0)
  claim every label in result.0 { label <= result.1 }
  claim are_labeled(old sets, result.0, count)

  var labels = List<u32>.filled(count, 0), label_count: Size = 0

  // For each set, one more than its first identifier, once that's been seen. A set is known by its
  // smallest number.
  var firsts = List<u32>.filled(count, 0)
  for id in 0..count {
    invariant every k: Int { sets.smallest_in_set(k) == (old sets).smallest_in_set(k) }
    invariant label_count <= id and every label in labels { label <= label_count }
    invariant every later in id..count { labels[later] == 0 }
    invariant are_shared(labels) and are_labeled(old sets, labels, id)
    invariant every set, first in firsts {
      first <= id and (first == 0 or (old sets).smallest_in_set(first - 1) == set)
    }

    invariant every seen in 0..id {
      firsts.get((old sets).smallest_in_set(seen)) is some(first) and first != 0
    }

    set = sets.find(id)
    if firsts[set] == 0 {
      firsts[set] = u32(id + 1)
      continue
    }

    first = firsts[set] - 1
    if labels[first] == 0 {
      label_count += 1
      labels[first] = u32(label_count)
    }

    labels[id] = labels[first]
  }

  (labels, label_count)
}

// Whether two of the first `count` identifiers share a label just if they're in one set.
spec fn are_labeled(sets: UnionFind, labels: [u32], count: Int) -> Bool {
  count <= labels.size and every a in 0..count, b in 0..count {
    a == b or (labels[a] != 0 and labels[a] == labels[b]) == are_joined(sets, a, b)
  }
}

// The number of identifiers.
pub inline fn Groups.size(self) -> Size { @labels.size }

pub inline fn Groups.group_of(self, id: Id) -> Group {
  require id < @size()

  if @labels[id] == 0 { id } else { @labels.size + @labels[id] }
}

pub inline fn Groups.is_alone(self, id: Id) -> Bool {
  require id < @size()
  claim result == every other in 0..@size() { other == id or @group_of(other) != @group_of(id) }

  @labels[id] == 0
}

// Returns the first member of an identifier's group.
pub inline fn Groups.first_with(self, id: Id) -> Id {
  require id < @size()
  claim result < @size() and @group_of(result) == @group_of(id)

  if @labels[id] == 0 { id } else { @members[@labels[id]][0] }
}

// Whether `other` is in the same group as `id`. It isn't looked up if `id` is alone.
pub inline fn Groups.are_together(self, id: Id, other: Id) -> Bool {
  require id < @size()
  claim result == (other < @size() and @group_of(other) == @group_of(id))

  other == id or (@labels[id] != 0 and @labels.get(other) == @labels[id])
}

// Whether an identifier is a member of one of `groups`.
pub inline fn Groups.is_in_any(self, id: Id, groups: Set<Group>) -> Bool {
  id < @size() and groups.has(@group_of(id))
}

// The same for a short list.
pub inline fn Groups.is_among(self, id: Id, groups: [Group]) -> Bool {
  id < @size() and groups.has(@group_of(id))
}

pub inline fn Groups.prefetch(self, id: Id) { @labels.prefetch(id) }

// Whether each of `groups` is some identifier's, and they're in order with none twice.
pub spec fn Groups.are_listed_once(self, groups: [Group]) -> Bool {
  is_increasing(groups) and every group in groups {
    any id in 0..@size() { @group_of(id) == group }
  }
}

internal inline fn Groups.groups_of(self, ids: [Id]) -> List<Group> {
  proved require every id in ids { id < @size() }
  claim @are_listed_once(result)
  claim every group: Group { result.has(group) == ids.any(id => @group_of(id) == group) }

  var groups = ids.map(id => @group_of(id))
  if groups.size > 1 {
    numbers.sort_ints(edit groups)
    groups.dedup()
  }

  groups
}

// Whether `ids` has each member of `groups` once, and nothing else.
pub spec fn Groups.are_members(self, ids: [Id], groups: [Group]) -> Bool {
  ids.all_distinct(id => id)
    and (every id in ids { 0 <= id < @size() })
    and every id in 0..@size() { ids.has(id) == groups.has(@group_of(id)) }
}

internal fn Groups.members_of(self, groups: [Group]) -> List<Id> {
  proved require @are_listed_once(groups)
  claim @are_members(result, groups)

  var ids = List<Id>()
  ids.reserve(groups.size)
  for group in groups {
    if group >= @labels.size { ids.extend(@members[group - @labels.size]) } else { ids.push(group) }
  }

  ids
}
