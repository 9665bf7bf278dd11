// Collects the identifiers of a project's files, and where each one is used.

import parallel
import ./names { Names, Query }
import ./scanner { Scan, Span }
import ./texts { Texts }
import ./uses { FileUses, FoundUses, OffsetBits, are_uses_below, use_of }

// A place between two bytes of a file. `file` is the number that `Project.add` returned.
pub data Cursor { file: Size, offset: Size }

// An identifier's number, in order of first use.
pub type Id = Size

pub type Project {
  names: Names = Names(),
  files: List<FileUses> = [],
  // The files after those. They wait until there's enough work in them for several cores.
  waiting: List<FoundUses> = [],
  waiting_uses: Size = 0,
}
  claim @names.are_distinct()
  claim every file in @files { file.are_below(@names.size()) }
  claim every found in @waiting { found.id_count <= @names.size() }

const most_waiting_uses = 200_000

pub fn Project.new() -> Project { Project {} }

// Scans a file, and returns its number. They count from 0. The source itself isn't kept.
pub fn Project.add(edit self, source: [u8]) -> ignorable Size {
  claim result == (old self).file_count() and @file_count() == result + 1

  // No earlier identifier is lost or changed.
  claim @spellings().extends((old self).spellings())

  offset_bits: OffsetBits = source.size.bit_width()
  var found = List<List<u64>>(), start: Size = 0
  while start < source.size {
    invariant are_uses_below(found, offset_bits, @names.size())
    decreases source.size - start

    // Most uses are of known identifiers, and any core can look those up.
    cuts = cuts_from(source, start)
    parts = parallel.filled_by(cuts.size - 1, k => {
      scan_part(@names, source, Span { start: cuts[k], end: cuts[k + 1] }, offset_bits)
    })

    for part in take parts {
      uses = finish_part(edit @names, source, part, offset_bits)
      @waiting_uses = min(@waiting_uses + uses.size, most_waiting_uses + 1)
      found.push(uses)
    }

    start = cuts[cuts.size - 1]
  }

  @waiting.push(FoundUses(found, offset_bits, @size()))
  if @waiting_uses > most_waiting_uses { @index_files() }
  @file_count() - 1
}

const separators = ascii_set_where(c => c is not 'a'..='z' | 'A'..='Z' | '0'..='9' | '_')

// A source is scanned in rounds, so that the identifiers that one adds are known in the next. A
// round is cut into parts whose queries fit in the nearest cache, unless it's too short to share.
const round_size = 256 * 1024
const part_size = 8 * 1024
const least_shared_size = 3 * 1024

// Returns the bounds of the next round's parts. No identifier or number crosses one.
fn cuts_from(source: [u8], start: Size) -> List<Size> {
  require start < source.size
  claim result.size > 1 and result[result.size - 1] > start
  claim every k in 1..result.size { result[k - 1] <= result[k] <= source.size }

  size = min(source.size - start, round_size)
  count = if size < least_shared_size { 1 } else { size.ceil_div(part_size).round_up(4) }
  var cuts: List<Size> = [start]
  for k in 1..=count {
    at = max(start + size * k / count, cuts[k - 1])
    cuts.push(at + source[at..].find_in_or_end(separators))
  }

  cuts
}

// The uses at `positions` are of `unknown` identifiers, and have yet to be filled in.
data Part { uses: List<u64>, positions: List<Size>, unknown: List<Query> }

spec fn Part.is_from(self, source: [u8], known: Int, offset_bits: OffsetBits) -> Bool {
  @unknown.size == @positions.size
    and (every query in @unknown { query.is_in(source) })
    and (every i in @positions { i < @uses.size })
    and every i, use in @uses { use >> offset_bits < known or @positions.has(i) }
}

// Adds a part's unknown identifiers, and returns all of its uses.
fn finish_part(
  edit names: Names,
  source: [u8],
  take part: Part,
  offset_bits: OffsetBits,
) -> List<u64> {
  proved require part.is_from(source, names.size(), offset_bits) and source.size >> offset_bits == 0
  claim every use in result { use >> offset_bits < names.size() }
  claim names.size() >= (old names).size()
    and if (old names).are_distinct() { names.are_distinct() }

  names.add_all(source, edit part.unknown)
  for i, query in part.unknown {
    invariant every k, use in part.uses {
      use >> offset_bits < names.size()
        or any j in i..part.positions.size { part.positions[j] == k }
    }

    part.uses[part.positions[i]] = use_of(query.number, query.start, offset_bits)
  }

  take part.uses
}

simd fn scan_part(names: Names, source: [u8], part: Span, offset_bits: OffsetBits) -> Part {
  require part.start <= part.end <= source.size
  proved require source.size >> offset_bits == 0
  claim result.is_from(source, names.size(), offset_bits)

  scan = Scan(source[part.start..part.end])
  var queries = List<Query>()
  queries.reserve(scan.identifier_count())
  for span in scan.identifiers() {
    queries.push(names.query(source, part.start + span.start, part.start + span.end))
  }

  positions = names.find_all(source, edit queries)
  Part {
    uses: queries.map(query => use_of(query.number, query.start, offset_bits)),
    unknown: positions.map(i => queries[i]),
    positions,
  }
}

// Indexes the files that are waiting. `uses_in` and `distance` need that to be done first.
internal fn Project.index_files(edit self) {
  claim @is_indexed() and identical(@spellings(), (old self).spellings())
  claim @file_count() == (old self).file_count()

  @files.append(parallel.map(@waiting, found => FileUses(found)))
  @waiting.clear()
  @waiting_uses = 0
}

internal inline fn Project.is_indexed(self) -> Bool { @waiting.is_empty() }

// The number of different identifiers.
pub fn Project.size(self) -> Size { @names.size() }

// Returns each identifier once, in order of first use.
pub fn Project.identifiers(self) -> List<Str> {
  claim result.size == @size() and every id, name in result { name == @spellings().text(id) }
  claim result.all_distinct(name => name)

  List.filled_by(@size(), id => @spelling(id))
}

internal fn Project.find(self, identifier: Str) -> Id? {
  claim if result is some(id) { id < @size() and @spellings().text(id) == identifier }
  claim (result is none) == every id in 0..@size() { @spellings().text(id) != identifier }

  @names.find(identifier)
}

internal inline fn Project.spelling(self, id: Id) -> Str {
  require id < @size()

  @names.at(id)
}

internal inline fn Project.spellings(self) -> read Texts { @names.texts }
internal inline fn Project.file_count(self) -> Size { @files.size + @waiting.size }

internal inline fn Project.uses_in(self, file: Size) -> read FileUses {
  require @is_indexed() and file < @file_count()
  claim result.are_below(@size())

  @files[file]
}

// Returns the number of bytes between the cursor and the identifier's nearest use in the cursor's
// file, which is 0 if they touch. Returns none if that file doesn't use it. `place` is as in
// `FileUses.distance`.
internal fn Project.distance(self, id: Id, cursor: Cursor, edit place: Size) -> Size? {
  require @is_indexed() and id < @size()

  (try @files.get(cursor.file)).distance(id, @spelling(id).size, cursor.offset, edit place)
}

internal inline fn Project.prefetch_spelling(self, id: Id) { @names.texts.starts.prefetch(id) }

// Starts loading what `uses_in` reads.
internal inline fn Project.prefetch_file(self, file: Size) { @files.prefetch(file) }
