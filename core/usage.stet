// Sums up how much each identifier is used and where, which is what a choice is ordered by.

import sorted/numbers
import ./answer { Match, identifiers_of }
import ./limits { too_large }
import ./project { Cursor, Id, Project }

data Summary {
  // Its place among all identifiers, by most uses and then by spelling.
  rank: u32 = 0,
  // The files are shared out in order among 32 bits, and a bit is set if one of its files has a
  // use, or has had one. Most identifiers belong to a few neighboring files, so this saves
  // searching the cursor's.
  regions: u32 = 0,
}

pub type Usage {
  summaries: List<Summary>,
  files_per_region: Size where it > 0,
  // A file has changed since the ranks were worked out, so they may be wrong.
  is_stale: Bool = false,
}

pub spec fn Usage.is_for(self, project: Project) -> Bool {
  project.is_indexed() and @summaries.size == project.id_count()
}

pub fn Usage.new(project: Project) -> Usage {
  require project.is_indexed()
  claim result.is_for(project)

  var usage = Usage {
    summaries: List.filled(project.id_count(), Summary {}),
    files_per_region: project.file_count / 32 + 1,
  }

  for file in project.file_numbers() { usage.mark_regions(project, file) }

  // Each count is turned into a key that sorts by most uses, and then by place in `order`.
  counts = project.counts()
  order = project.spellings().sorted_positions()
  (most, bits) = (counts.max() else 0, order.size.bit_width())
  if most > Int.max_value() >> bits { too_large() }
  var keys =
    List.filled_by(order.size, place => ((most - counts[Int(order[place])]) << bits) | place)
  prove every key in keys { 0 <= key & ((1 << bits) - 1) < order.size }
  numbers.sort_ints(edit keys)
  prove every key in keys { 0 <= key & ((1 << bits) - 1) < order.size }
  for rank, key in keys {
    usage.summaries[Int(order[key & ((1 << bits) - 1)])].rank = u32(rank)
  }

  usage
}

// Catches up with a change to one of the project's files.
internal fn Usage.update(edit self, project: Project, file: Size) {
  proved require project.is_indexed() and @summaries.size <= project.id_count()
  claim @is_for(project)

  @summaries.grow_to(project.id_count(), Summary {})
  @mark_regions(project, file)
  @is_stale = true
}

fn Usage.mark_regions(edit self, project: Project, file: Size) {
  proved require project.is_indexed() and @summaries.size >= project.id_count()
  claim @summaries.size == old @summaries.size

  uses = project.uses_in(file) else return
  region = @region_of(file)
  for i in 0..uses.size() { @summaries[uses.count_at(i).0].regions |= region }
}

// Files that are added later go round the bits again.
inline fn Usage.region_of(self, file: Size) -> u32 { u32(1) << (file / @files_per_region % 32) }

// Whether looking for an identifier in a file finds a use. That it finds just the right ones is
// only tested.
internal spec fn Usage.finds_use(self, project: Project, id: Id, file: Size) -> Bool {
  opaque

  @is_for(project)
    and id < project.id_count()
    and (@summaries[id].regions & @region_of(file)) != 0
    and project.uses_in(file) is some(uses)
    and uses.has(id)
}

// Returns those of `ids` that a file uses.
internal fn Usage.used_in(self, project: Project, ids: [Id], file: Size) -> List<Id> {
  proved require @is_for(project) and every id in ids { id < project.id_count() }
  claim every id: Id {
    result.has(id) == (ids.has(id) and @finds_use(project, id, file))
  }

  uses = project.uses_in(file) else return []
  uses.prefetch()
  for id in ids {
    @summaries.prefetch(id)
    project.prefetch_spelling(id)
  }

  region = @region_of(file)
  ids.filter(id => (@summaries[id].regions & region) != 0 and uses.has(id))
}

// Returns the spelling and distance of each of `ids`, by most uses and then by spelling. Each loop
// starts loading what the next one reads.
internal fn Usage.describe(self, project: Project, ids: [Id], cursor: Cursor?) -> List<Match> {
  from project
  proved require @is_for(project) and ids.all_distinct(id => id)
  proved require every id in ids { id < project.id_count() }
  claim is_permutation(identifiers_of(result), ids.map(id => project.spellings().text(id)))

  proof pigeonhole_in_range(ids, id => id, 0, project.id_count())
  uses = if cursor is some(at) { project.uses_in(at.file) } else { none }
  var region: u32 = 0
  if cursor is some(at) and uses is some(in_file) {
    region = @region_of(at.file)
    in_file.prefetch()
  }

  for id in ids {
    @summaries.prefetch(id)
    project.prefetch_spelling(id)
  }

  spellings = project.spellings()
  var order = List.filled_by(ids.size, i => {
    spellings.joined.bytes.prefetch(spellings.starts[ids[i]])
    spellings.joined.bytes.prefetch(spellings.starts[ids[i] + 1])
    u64(@summaries[ids[i]].rank) * (1 << 32) + u64(u32(i))
  })

  // The identifiers are mostly in order, so each search can go on from the last.
  var place: Size = 0
  distances = ids.map(id => {
    if (@summaries[id].regions & region) == 0 { return none }
    (try uses).distance(id, project.spelling(id).size, (try cursor).offset, edit place)
  })

  spec unsorted = order
  numbers.sort_u64s(edit order)
  if @is_stale { sort_by_use(edit order, project, ids) }
  matches = order.map(item => {
    i = Int(item % (1 << 32))
    Match { identifier: project.spelling(ids[i]), distance: distances[i] }
  })

  proof permutation_map(order, unsorted, item => text_for(item, project, ids))
  prove identifiers_of(matches) == order.map(item => text_for(item, project, ids))
  prove unsorted.map(item => text_for(item, project, ids)) == ids.map(id => spellings.text(id))
  matches
}

// Sorts items that have positions in `ids` in their low halves. Old ranks leave them nearly in
// order, which makes it quick.
fn sort_by_use(edit order: [u64], project: Project, ids: [Id]) {
  proved require project.is_indexed() and every id in ids { id < project.id_count() }
  proved require every item in order { item % (1 << 32) < ids.size }
  claim is_permutation(order, old order)
  claim never panics

  counts = project.counts()
  order.sort_with((first, second) => {
    (a, b) = (ids[Int(first % (1 << 32))], ids[Int(second % (1 << 32))])
    if counts[a] != counts[b] {
      counts[a] > counts[b]
    } else {
      project.spelling(a) < project.spelling(b)
    }
  })
}

spec fn text_for(item: u64, project: Project, ids: [Id]) -> [u8] {
  project.spellings().text(ids.get(Int(item % (1 << 32))) else 0)
}
