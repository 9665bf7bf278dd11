// Collects the identifiers of a project's files, and where each one is used.

import parallel
import ./limits { too_large, total_size }
import ./names { Names, Query }
import ./scanner { Scan, Span }
import ./texts { Texts }
import ./uses { FileUses, FoundUses, OffsetBits, are_uses_below, use_of }

// A place between two bytes of a file. `file` is the number that `Project.add` returned.
pub data Cursor { file: Size, offset: Size }

// An identifier's number, in order of first use. It stays the same until `drop_unused` is called.
pub type Id = Size

pub type Project {
  names: Names = Names(),
  // The names whose last use has gone. They aren't the project's identifiers any more.
  internal readonly unused: Set<Id> = Set(),
  // How many times `files` use each name.
  use_counts: List<Size> = [],
  files: Map<Size, FileUses> = Map(),
  // The newest files. They wait until there's enough work in them for several cores.
  waiting: List<FoundUses> = [],
  waiting_uses: Size = 0,
  // The number of files that have ever been added.
  internal readonly file_count: Size = 0,
}
  claim @names.are_distinct() and every id in @unused { id < @names.size() }
  claim @use_counts.size <= @names.size() and @waiting.size <= @file_count
  claim if @waiting.is_empty() { @use_counts.size == @names.size() }
  claim every number, file in @files { number < @file_count and file.are_below(@names.size()) }
  claim every found in @waiting { found.id_count <= @names.size() }

const most_waiting_uses = 200_000

pub fn Project.new() -> Project { Project {} }

// Scans a file, and returns its number. They count from 0. The source itself isn't kept.
pub fn Project.add(edit self, source: [u8]) -> ignorable Size {
  claim result == old @file_count and @file_count == result + 1

  // No earlier identifier is lost or changed.
  claim @spellings().extends((old self).spellings())
  claim if (old self).is_compact() { @is_compact() }
  claim every id: Id {
    if (old self).has(id) { @has(id) }
  }

  found = find_uses(edit @names, source)
  @waiting_uses = min(@waiting_uses + found.size(), most_waiting_uses + 1)
  @waiting.push(found)
  @file_count = Size.of(@file_count + 1) else too_large()

  if not @unused.is_empty() {
    // It may bring some names back, so it can't wait.
    @index_files()
    @unused.retain(id => @use_counts[id] == 0)
  } else if @waiting_uses > most_waiting_uses {
    @index_files()
  }

  @file_count - 1
}

// Adds a source's new identifiers to `names`, and returns all of its uses.
fn find_uses(edit names: Names, source: [u8]) -> FoundUses {
  claim result.id_count == names.size() and names.texts.extends(old names.texts)
  claim if (old names).are_distinct() { names.are_distinct() }

  offset_bits: OffsetBits = source.size.bit_width()
  var found = List<List<u64>>(), start: Size = 0
  while start < source.size {
    decreases source.size - start

    // Most uses are of known identifiers, and any core can look those up.
    cuts = cuts_from(source, start)
    parts = parallel.filled_by(cuts.size - 1, k => {
      scan_part(names, source, Span { start: cuts[k], end: cuts[k + 1] }, offset_bits)
    })

    for part in take parts {
      found.push(finish_part(edit names, source, part, offset_bits))
    }

    start = cuts[cuts.size - 1]
  }

  FoundUses(found, offset_bits, names.size())
}

const separators = ascii_set_where(c => c is not 'a'..='z' | 'A'..='Z' | '0'..='9' | '_')

// A source is scanned in rounds, so that the identifiers that one adds are known in the next. A
// round is cut into parts whose queries fit in the nearest cache, unless it's too short to share.
const round_size = 256 * 1024
const part_size = 8 * 1024
const least_shared_size = 3 * 1024

// Returns the bounds of the next round's parts. No identifier or number crosses one.
fn cuts_from(source: [u8], start: Size) -> List<Size> {
  require start < source.size
  claim result.size > 1 and result[result.size - 1] > start
  claim every k in 1..result.size { result[k - 1] <= result[k] <= source.size }

  size = min(source.size - start, round_size)
  count = if size < least_shared_size { 1 } else { size.ceil_div(part_size).round_up(4) }
  var cuts: List<Size> = [start]
  for k in 1..=count {
    at = max(start + size * k / count, cuts[k - 1])
    cuts.push(at + source[at..].find_in_or_end(separators))
  }

  cuts
}

// The uses at `positions` are of `unknown` identifiers, and have yet to be filled in.
data Part { uses: List<u64>, positions: List<Size>, unknown: List<Query> }

spec fn Part.is_from(self, source: [u8], known: Int, offset_bits: OffsetBits) -> Bool {
  @unknown.size == @positions.size
    and (every query in @unknown { query.is_in(source) })
    and (every i in @positions { i < @uses.size })
    and every i, use in @uses { use >> offset_bits < known or @positions.has(i) }
}

// Adds a part's unknown identifiers, and returns all of its uses.
fn finish_part(
  edit names: Names,
  source: [u8],
  take part: Part,
  offset_bits: OffsetBits,
) -> List<u64> {
  proved require part.is_from(source, names.size(), offset_bits) and source.size >> offset_bits == 0
  claim every use in result { use >> offset_bits < names.size() }
  claim names.texts.extends(old names.texts)
    and if (old names).are_distinct() { names.are_distinct() }

  names.add_all(source, edit part.unknown)
  for i, query in part.unknown {
    invariant every k, use in part.uses {
      use >> offset_bits < names.size()
        or any j in i..part.positions.size { part.positions[j] == k }
    }

    part.uses[part.positions[i]] = use_of(query.number, query.start, offset_bits)
  }

  take part.uses
}

simd fn scan_part(names: Names, source: [u8], part: Span, offset_bits: OffsetBits) -> Part {
  require part.start <= part.end <= source.size
  proved require source.size >> offset_bits == 0
  claim result.is_from(source, names.size(), offset_bits)

  scan = Scan(source[part.start..part.end])
  var queries = List<Query>()
  queries.reserve(scan.identifier_count())
  for span in scan.identifiers() {
    queries.push(names.query(source, part.start + span.start, part.start + span.end))
  }

  positions = names.find_all(source, edit queries)
  Part {
    uses: queries.map(query => use_of(query.number, query.start, offset_bits)),
    unknown: positions.map(i => queries[i]),
    positions,
  }
}

// Indexes the files that are waiting. That has to be done before a file is read or changed.
internal fn Project.index_files(edit self) {
  claim @is_indexed() and identical(@spellings(), (old self).spellings())
  claim @file_count == old @file_count and identical(@unused, old @unused)
  claim if (old self).is_indexed() { identical(@files, old @files) }

  @use_counts.grow_to(@names.size(), 0)
  first = @file_count - @waiting.size
  for i, uses in take parallel.map(@waiting, found => FileUses(found)) {
    uses.add_to(edit @use_counts)
    @files[first + i] = uses
  }

  @waiting.clear()
  @waiting_uses = 0
}

internal inline fn Project.is_indexed(self) -> Bool { @waiting.is_empty() }

// The identifiers that a change brought into the project, and those that it took out.
internal data Turnover { entered: Set<Id>, left: Set<Id> }

// Whether this is `earlier` after just that turnover.
internal spec fn Project.follows(self, earlier: Project, turnover: Turnover) -> Bool {
  @spellings().extends(earlier.spellings())
    and (every id in earlier.id_count()..@id_count() { @has(id) })
    and (if earlier.is_compact() and turnover.left.is_empty() { @is_compact() })
    and (every id: Id {
      turnover.entered.has(id) == (@has(id) and not earlier.has(id))
    })
    and every id: Id { turnover.left.has(id) == (earlier.has(id) and not @has(id)) }
}

// Adds a file that has no text, and returns its number.
internal fn Project.add_empty(edit self) -> Size {
  proved require @is_indexed()
  claim @is_indexed() and result == old @file_count and @file_count == result + 1
  claim identical(self, Project { ..old self, files: @files, file_count: @file_count })
  claim every other: Size {
    @has_file(other) == (other == result or (old self).has_file(other))
  }

  file = @file_count
  @file_count = Size.of(file + 1) else too_large()
  @files[file] = FileUses(FoundUses([], offset_bits: 0, id_count: 0))
  file
}

// Gives a file a new text.
internal fn Project.replace(edit self, file: Size, source: [u8]) -> Turnover {
  proved require @is_indexed() and @has_file(file)
  claim @is_indexed() and @follows(old self, result) and @file_count == old @file_count
  claim every other: Size { @has_file(other) == (old self).has_file(other) }

  known = @names.size()
  uses = FileUses(find_uses(edit @names, source))
  @use_counts.grow_to(@names.size(), 0)
  uses.add_to(edit @use_counts)
  earlier = replace(edit @files[file], uses)
  earlier.subtract_from(edit @use_counts)

  var entered = @unused.filter(id => @use_counts[id] > 0), left = Set<Id>()
  spec revived = entered
  for id in known..@names.size() {
    invariant every each: Id {
      entered.has(each) == (revived.has(each) or known <= each < id)
    }

    entered.add(id)
  }

  for i in 0..earlier.size() {
    invariant every each in left { each < known and not @unused.has(each) }

    (id, _) = earlier.count_at(i)
    if @use_counts[id] == 0 and not @unused.has(id) { left.add(id) }
  }

  @unused.remove_all(entered)
  @unused.add_all(left)
  Turnover { entered, left }
}

internal fn Project.remove(edit self, file: Size) -> Turnover {
  proved require @is_indexed() and @has_file(file)
  claim @is_indexed() and @follows(old self, result) and @file_count == old @file_count
  claim every other: Size {
    @has_file(other) == (other != file and (old self).has_file(other))
  }

  turnover = @replace(file, [])
  @files.swap_remove(file)

  // Room is given back each time that the number of files halves.
  if @files.size.count_ones() <= 1 { @files.shrink_to_fit() }
  turnover
}

// Forgets the unused names. The others keep their order, and are numbered again.
internal fn Project.drop_unused(edit self) {
  require @is_indexed()
  claim @is_indexed() and @is_compact() and @file_count == old @file_count
  claim every file: Size { @has_file(file) == (old self).has_file(file) }
  claim every name: [u8] { @has_identifier(name) == (old self).has_identifier(name) }
  claim if (old self).is_compact() { identical(self, old self) }

  if @unused.is_empty() { return }

  var names = Names(), use_counts = List<Size>(), new_ids = List<Id?>()
  for id in 0..@id_count() {
    invariant new_ids.size == id and use_counts.size == names.size() and names.are_distinct()
    invariant every done, new_id in new_ids {
      if new_id is some(n) {
        n < names.size() and names.texts.text(n) == @spellings().text(done)
      } else {
        not @has(done)
      }
    }

    invariant every n in 0..names.size() {
      any done in 0..id {
        @has(done) and names.texts.text(n) == @spellings().text(done)
      }
    }

    if @has(id) {
      new_ids.push(names.add(@spelling(id)))
      use_counts.push(@use_counts[id])
    } else {
      new_ids.push(none)
    }
  }

  for _, edit uses in @files { uses.renumber(new_ids, names.size()) }
  (@names, @use_counts, @unused) = (names, use_counts, Set())
}

// Whether every name is in use.
internal spec fn Project.is_compact(self) -> Bool { @unused.is_empty() }

// The number of different identifiers.
pub fn Project.size(self) -> Size {
  proof pigeonhole_in_range(@unused.keys(), id => id, 0, @id_count())
  @id_count() - @unused.size
}

// The number of names, including those that are unused.
internal inline fn Project.id_count(self) -> Size { @names.size() }

internal inline fn Project.has(self, id: Id) -> Bool {
  id < @id_count() and (@unused.is_empty() or not @unused.has(id))
}

internal spec fn Project.has_identifier(self, name: [u8]) -> Bool {
  opaque

  any id in 0..@id_count() { @has(id) and @spellings().text(id) == name }
}

// Returns each identifier once. They're in order of first use, unless a file has been replaced or
// removed.
pub fn Project.identifiers(self) -> List<Str> {
  claim result.size == @size() and result.all_distinct(name => name)
  claim every name: [u8] { result.any(each => each == name) == @has_identifier(name) }
  claim if @is_compact() {
    every id, name in result { name == @spellings().text(id) }
  }

  var identifiers = List<Str>()
  identifiers.reserve_exact(@size())
  for id in 0..@id_count() {
    invariant identifiers.size + @unused.keys().count(each => each < id) == id
    invariant identifiers.all_distinct(name => name)
    invariant every name in identifiers {
      any done in 0..id { @has(done) and @spellings().text(done) == name }
    }

    invariant every done in 0..id {
      if @has(done) { identifiers.any(name => name == @spellings().text(done)) }
    }

    invariant if @is_compact() {
      every i, name in identifiers { name == @spellings().text(i) }
    }

    proof count_below_next(@unused.keys(), id)
    if @has(id) { identifiers.push(@spelling(id)) }
  }

  identifiers
}

proof fn count_below_next(ids: [Id], limit: Id) {
  require ids.all_distinct(id => id)
  decreases ids.size
  claim ids.count(id => id < limit + 1) == ids.count(id => id < limit) + Int(ids.has(limit))

  if ids.size > 0 { count_below_next(ids[..ids.size - 1], limit) }
}

internal fn Project.find(self, identifier: Str) -> Id? {
  claim if result is some(id) { @has(id) and @spellings().text(id) == identifier }
  claim (result is none) == not @has_identifier(identifier)

  id = try @names.find(identifier)
  if @has(id) { id } else { none }
}

internal inline fn Project.spelling(self, id: Id) -> Str {
  require id < @id_count()

  @names.at(id)
}

internal inline fn Project.spellings(self) -> read Texts { @names.texts }

// The room that some names take in `spellings`.
internal fn Project.bytes_in(self, ids: Set<Id>) -> Size {
  proved require every id in ids { id < @id_count() }

  total_size(ids.map(id => @spelling(id).size + 1))
}

// How many times each name is used.
internal inline fn Project.counts(self) -> [Size] {
  require @is_indexed()
  claim result.size == @id_count()

  @use_counts
}

internal inline fn Project.has_file(self, file: Size) -> Bool { @files.has(file) }

// Returns none for a file that was never added, or has been removed.
internal inline fn Project.uses_in(self, file: Size) -> read FileUses? {
  require @is_indexed()
  claim if result is some(uses) { file < @file_count and uses.are_below(@id_count()) }

  @files.get(file)
}

internal inline fn Project.file_numbers(self) -> List<Size> { @files.keys() }

internal inline fn Project.prefetch_spelling(self, id: Id) { @names.texts.starts.prefetch(id) }
