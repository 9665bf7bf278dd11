// A table that numbers texts from 0, in the order that they're first added.

import masks
import ./slots { Slots }
import ./texts { Texts }

// This many bytes of two names are compared at once.
const window = 32

// How many items ahead a loop starts loading the slot that it'll need.
const lookahead = 16

pub type Names { pub readonly texts: Texts = Texts(), slots: Slots = Slots(0) }
  claim @slots.limit <= @texts.size() <= 1 << 31
  claim every number in 0..@texts.size() { can_find(@slots, @texts, number) }

// Whether a search for one of the texts comes to it, or to one that's the same.
spec fn can_find(slots: Slots, texts: Texts, number: Int) -> Bool {
  any found in 0..slots.limit {
    slots.has(plain_hash(texts.text(number)), found) and texts.text(found) == texts.text(number)
  }
}

pub spec fn Names.are_distinct(self) -> Bool {
  every a in 0..@size(), b in 0..a { @texts.text(a) != @texts.text(b) }
}

pub fn Names.new() -> Names {
  claim result.size() == 0

  Names {}
}

// Numbers texts by their positions. One that's repeated is found at its first.
pub fn Names.of(take texts: Texts) -> Names {
  claim identical(result.texts, texts)

  slots = slots_for(texts, has_repeats: true)
  Names { texts, slots }
}

pub inline fn Names.size(self) -> Size { @texts.size() }

pub inline fn Names.at(self, number: Size) -> Str {
  require number < @size()

  @texts.at(number)
}

pub fn Names.find(self, name: [u8]) -> Size? {
  claim @is_found_as(name, result)

  @find_hashed(name, hash_of(name, 0, name.size))
}

// Whether `found` is a number that the name has, or is none and it has no number.
pub spec fn Names.is_found_as(self, name: [u8], found: Size?) -> Bool {
  if found is some(number) {
    number < @size() and @texts.text(number) == name
  } else {
    every number in 0..@size() { @texts.text(number) != name }
  }
}

fn Names.find_hashed(self, name: [u8], hash: u64) -> Size? {
  proved require hash == plain_hash(name)
  claim @is_found_as(name, result)

  @slots.find(hash, @texts, name)
}

// Returns the number that a name almost surely has if it's in the table, without reading any names.
// If that's none, it isn't there.
pub inline fn Names.guess(self, name: [u8]) -> Size? {
  claim if result is some(number) { number < @size() }

  likely = @slots.likely(hash_of(name, 0, name.size))
  if likely == 0 { none } else { likely - 1 }
}

// A name to look up, which is `source[start..end]` of some source. A search sets `number`.
pub data Query { start: Size, end: Size, hash: u64, number: Size }

pub spec fn Query.is_in(self, source: [u8]) -> Bool {
  @start <= @end <= source.size
    and is_utf8(source[@start..@end])
    and @hash == plain_hash(source[@start..@end])
}

// Whether a query has its name's number.
pub spec fn Names.answers(self, query: Query, source: [u8]) -> Bool {
  query.is_in(source) and @is_found_as(source[query.start..query.end], query.number)
}

// Starts loading the slot that the query will need.
internal inline fn Names.query(self, source: [u8], start: Size, end: Size) -> Query {
  require start <= end <= source.size
  proved require is_utf8(source[start..end])
  claim result.start == start and result.end == end and result.is_in(source)

  hash = hash_of(source, start, end)
  @slots.prefetch(hash)
  Query { start, end, hash, number: 0 }
}

// Sets each query's number, and returns the positions of those that aren't in the table. A lookup
// is a chain of three reads that may all miss the cache. So each read is done for every query
// before the next, in loops with few branches, and the misses overlap.
internal simd fn Names.find_all(self, source: [u8], edit queries: [Query]) -> List<Size> {
  proved require every query in queries { query.is_in(source) }
  claim every i, query in queries { query == Query { ..(old queries)[i], number: query.number } }
  claim every i in result { i < queries.size }
  claim every i, query in queries { result.has(i) or @answers(query, source) }

  if @size() == 0 { return List.filled_by(queries.size, i => i) }

  (starts, text) = (@texts.starts[..], @texts.joined.bytes)
  for at, edit query in queries {
    invariant every i in 0..at { queries[i].number < @size() }

    // An empty slot gives 0, which the last loop will find to be another name.
    query.number = max(@slots.likely(query.hash) - 1, 0)
    starts.prefetch(query.number)
  }

  for query in queries { text.prefetch(starts[query.number]) }

  var missing = List<Size>()
  for i in 0..queries.size {
    invariant every k in 0..queries.size { queries[k].number < @size() }
    invariant every k in 0..i { missing.has(k) or @answers(queries[k], source) }

    Query { start, end, hash, number } = queries[i]
    from = starts[number]
    if starts[number + 1] - 1 - from == end - start
        and start + window <= source.size
        and from + window <= text.size {
      (ours, theirs) = (text[from..from + window], source[start..start + window])
      if masks.bitmask_x32(k => ours[k] != theirs[k]).trailing_zeros() >= end - start { continue }
    }

    queries[i].number = @find_hashed(source[start..end], hash) else {
      missing.push(i)
      continue
    }
  }

  missing
}

// Returns a name's number, and adds it if it's new.
pub fn Names.add(edit self, name: Str) -> ignorable Size {
  claim @has_added(name, result, old self)

  @add_span(name, 0, name.size)
}

// Whether `name` has that number, and nothing else has changed since `earlier`.
pub spec fn Names.has_added(self, name: [u8], number: Int, earlier: Names) -> Bool {
  0 <= number <= earlier.size()
    and @size() == max(earlier.size(), number + 1)
    and @texts.text(number) == name
    and @texts.extends(earlier.texts)
    and if earlier.are_distinct() { @are_distinct() }
}

// Adds `source[start..end]`. That's quicker than adding a slice, since it can read past the end.
internal inline fn Names.add_span(edit self, source: Str, start: Size, end: Size) -> Size {
  require start <= end <= source.size
  proved require is_utf8(source.bytes[start..end])
  claim @has_added(source.bytes[start..end], result, old self)

  hash = hash_of(source, start, end)
  @find_hashed(source.bytes[start..end], hash) else @add_new(source.bytes[start..end], hash)
}

// Sets each query's number, and adds the names that are new.
internal fn Names.add_all(edit self, source: [u8], edit queries: [Query]) {
  proved require every query in queries { query.is_in(source) }
  claim if (old self).are_distinct() { @are_distinct() }
  claim @texts.extends(old @texts)
  claim every i, query in queries {
    query == Query { ..(old queries)[i], number: query.number } and @answers(query, source)
  }

  for query in queries.first_items(lookahead) { @slots.prefetch(query.hash) }
  for i in 0..queries.size {
    if queries.get(i + lookahead) is some(later) { @slots.prefetch(later.hash) }
    Query { start, end, hash, .. } = queries[i]
    name = source[start..end]
    queries[i].number = @find_hashed(name, hash) else @add_new(name, hash)
  }
}

fn Names.add_new(edit self, name: [u8], hash: u64) -> Size {
  proved require is_utf8(name) and hash == plain_hash(name) and @is_found_as(name, none)
  claim @has_added(name, result, old self)

  number = @size()
  @texts.push(name.utf8() else never)
  if @slots.has_room_for(number + 1) {
    @slots.add(hash, number)
  } else {
    @slots = Slots(0)  // The old table is freed first.
    @slots = slots_for(@texts, has_repeats: false)
  }

  number
}

// Makes a table for all of the texts. If `has_repeats`, it leaves out each that's already in it.
fn slots_for(texts: Texts, has_repeats: Bool) -> Slots {
  claim result.limit <= texts.size() <= 1 << 31
  claim every number in 0..texts.size() { can_find(result, texts, number) }

  var slots = Slots(texts.size()), hashes = [u64(0); lookahead]
  for later in 0..texts.size() + lookahead {
    spec done = max(later - lookahead, 0)

    invariant slots.limit <= done and slots.has_room_for(texts.size())
    invariant every number in 0..done { can_find(slots, texts, number) }
    invariant every number in done..min(later, texts.size()) {
      hashes[number % lookahead] == plain_hash(texts.text(number))
    }

    if later >= lookahead {
      (number, hash) = (later - lookahead, hashes[later % lookahead])
      if not has_repeats or slots.find(hash, texts, texts.bytes_at(number)) is none {
        slots.add(hash, number)
      }
    }

    if later < texts.size() {
      hash = hash_of(texts.joined, texts.starts[later], texts.starts[later + 1] - 1)
      slots.prefetch(hash)
      hashes[later % lookahead] = hash
    }
  }

  slots
}

// For each size up to 16, the bits of two u64s that a text of that size fills.
const head_masks: [u64] = List.filled_by(34, i => low_bytes(i / 2 - 8 * (i % 2)))

fn low_bytes(count: Int) -> u64 {
  if count >= 8 { u64.max_value() } else { (u64(1) << (8 * max(count, 0))) - 1 }
}

// A name's hash doesn't depend on the bytes around it.
pub spec fn plain_hash(name: [u8]) -> u64 {
  opaque

  if name.size > 1 << 48 { return 0 }
  if name.size > 16 { return long_hash(name) }
  mix(name.load_le64_padded(), name[min(8, name.size)..].load_le64_padded())
}

// Hashes `source[start..end]`. Most names need no loop, and no branch on their size.
pub inline fn hash_of(source: [u8], start: Size, end: Size) -> u64 {
  require start <= end <= source.size
  claim result == plain_hash(source[start..end])

  size = end - start
  if size > 16 { return long_hash(source[start..end]) }
  if start + 16 > source.size {
    return mix(
      source[start..end].load_le64_padded(),
      source[min(start + 8, end)..end].load_le64_padded(),
    )
  }

  proof masked_load(source, start, min(size, 8))
  proof masked_load(source, start + 8, max(size - 8, 0))
  prove head_masks[2 * size] == low_bytes(min(size, 8))
  prove head_masks[2 * size + 1] == low_bytes(max(size - 8, 0))
  mix(
    source.load_le64(start) & head_masks[2 * size],
    source.load_le64(start + 8) & head_masks[2 * size + 1],
  )
}

proof fn masked_load(source: [u8], at: Size, size: Int) {
  require at + 8 <= source.size and 0 <= size <= 8
  claim (source.load_le64(at) & low_bytes(size)) == source[at..at + size].load_le64_padded()
}

inline fn long_hash(name: [u8]) -> u64 {
  require name.size > 16

  var hash = u64(name.size), at = 0
  while at + 16 < name.size {
    hash = mix(name.load_le64(at), name.load_le64(at + 8) ^ hash)
    at += 16
  }

  mix(name.load_le64(name.size - 16), name.load_le64(name.size - 8) ^ hash)
}

inline fn mix(a: u64, b: u64) -> u64 {
  (x, y) = (a ^ 0x9e37_79b9_7f4a_7c15, b ^ 0xc2b2_ae3d_27d4_eb4f)
  (x *% y) ^ x.mul_high(y)
}
