// A table that numbers texts from 0, in the order that they're first added.

import masks
import ./texts { Texts }

// This many bytes of two names are compared at once.
const window = 32

// How many items ahead a loop starts loading the slot that it'll need.
const lookahead = 16

pub type Names {
  pub readonly texts: Texts = Texts(),
  // A hash table that's at most half full. A slot is 0 if it's empty. Otherwise it has one more
  // than a name's number, and some of the name's hash in the bits that this leaves free.
  slots: List<u32> = List.filled(16, 0),
}

pub fn Names.new() -> Names { Names {} }

// Numbers texts by their positions. One that's repeated is found at its first.
pub fn Names.of(take texts: Texts) -> Names {
  var names = Names { texts }
  names.rebuild(has_repeats: true)
  names
}

pub inline fn Names.size(self) -> Size { @texts.size() }
pub inline fn Names.at(self, number: Size) -> Str { @texts.at(number) }

pub fn Names.find(self, name: [u8]) -> Size? { @find_hashed(name, hash_of(name, 0, name.size)) }

fn Names.find_hashed(self, name: [u8], hash: u64) -> Size? {
  mask = number_mask(@slots)
  var at = first_slot(hash, @slots.size)
  while @slots[at] != 0 {
    number = Size(@slots[at] & mask) - 1
    if (@slots[at] ^ u32.wrap(hash)) <= mask and @texts.bytes_at(number) == name { return number }
    at = (at + 1) & (@slots.size - 1)
  }

  none
}

// Returns the number that a name almost surely has if it's in the table, without reading any names.
// If that's none, it isn't there.
pub inline fn Names.guess(self, name: [u8]) -> Size? {
  slot = likely_slot(@slots, hash_of(name, 0, name.size))
  if slot == 0 { none } else { Size(slot & number_mask(@slots)) - 1 }
}

// Returns the first slot on a hash's path that's empty, or agrees with it.
inline fn likely_slot(slots: [u32], hash: u64) -> u32 {
  var at = first_slot(hash, slots.size)
  while (slots[at] ^ u32.wrap(hash)) > number_mask(slots) and slots[at] != 0 {
    at = (at + 1) & (slots.size - 1)
  }

  slots[at]
}

// A name to look up, which is `source[start..end]` of some source. A search sets `number`.
pub data Query { start: Size, end: Size, hash: u64, number: Size }

// Starts loading the slot that the query will need.
pub inline fn Names.query(self, source: [u8], start: Size, end: Size) -> Query {
  hash = hash_of(source, start, end)
  @prefetch(hash)
  Query { start, end, hash, number: 0 }
}

// Sets each query's number, and returns the positions of those that aren't in the table. A lookup
// is a chain of three reads that may all miss the cache. So each read is done for every query
// before the next, in loops with few branches, and the misses overlap.
pub simd fn Names.find_all(self, source: [u8], edit queries: [Query]) -> List<Size> {
  if @size() == 0 { return List.filled_by(queries.size, i => i) }

  (slots, starts, text) = (@slots[..], @texts.starts[..], @texts.joined.bytes)
  mask = number_mask(slots)
  for edit query in queries {
    // An empty slot gives 0, which the last loop will find to be another name.
    query.number = max(Int(likely_slot(slots, query.hash) & mask) - 1, 0)
    starts.prefetch(query.number)
  }

  for query in queries { text.prefetch(starts[query.number]) }

  var missing = List<Size>()
  for i in 0..queries.size {
    Query { start, end, hash, number } = queries[i]
    from = starts[number]
    if starts[number + 1] - 1 - from == end - start
        and start + window <= source.size
        and from + window <= text.size {
      (ours, theirs) = (text[from..from + window], source[start..start + window])
      if masks.bitmask_x32(k => ours[k] != theirs[k]).trailing_zeros() >= end - start { continue }
    }

    queries[i].number = @find_hashed(source[start..end], hash) else {
      missing.push(i)
      continue
    }
  }

  missing
}

// Returns a name's number, and adds it if it's new.
pub fn Names.add(edit self, name: Str) -> ignorable Size { @add_span(name, 0, name.size) }

// Adds `source[start..end]`. That's quicker than adding a slice, since it can read past the end.
pub inline fn Names.add_span(edit self, source: Str, start: Size, end: Size) -> Size {
  hash = hash_of(source, start, end)
  @find_hashed(source.bytes[start..end], hash) else @add_new(source[start..end], hash)
}

// Sets each query's number, and adds the names that are new. Those have to be UTF-8.
pub fn Names.add_all(edit self, source: [u8], edit queries: [Query]) {
  for query in queries.first_items(lookahead) { @prefetch(query.hash) }
  for i in 0..queries.size {
    if queries.get(i + lookahead) is some(later) { @prefetch(later.hash) }
    Query { start, end, hash, .. } = queries[i]
    queries[i].number = @find_hashed(source[start..end], hash)
      else @add_new(source[start..end].utf8() else panic("a name isn't UTF-8"), hash)
  }
}

fn Names.add_new(edit self, name: Str, hash: u64) -> Size {
  number = @size()
  @texts.push(name)
  if 2 * @size() > @slots.size { @rebuild(has_repeats: false) } else { @fill_slot(number, hash) }
  number
}

// Makes a table for all of the texts. If `has_repeats`, it leaves out each that's already in it.
fn Names.rebuild(edit self, has_repeats: Bool) {
  @slots = []  // The old table is freed first.
  @slots = List.filled(max(2 << @size().bit_width(), 16), 0)
  var hashes = [u64(0); lookahead]
  for later in 0..@size() + lookahead {
    if later >= lookahead {
      (number, hash) = (later - lookahead, hashes[later % lookahead])
      if not has_repeats or @find_hashed(@texts.bytes_at(number), hash) is none {
        @fill_slot(number, hash)
      }
    }

    if later < @size() {
      (start, end) = (@texts.starts[later], @texts.starts[later + 1] - 1)
      hashes[later % lookahead] = @query(@texts.joined, start, end).hash
    }
  }
}

inline fn Names.fill_slot(edit self, number: Size, hash: u64) {
  var at = first_slot(hash, @slots.size)
  while @slots[at] != 0 { at = (at + 1) & (@slots.size - 1) }
  @slots[at] = (u32.wrap(hash) & ~number_mask(@slots)) | u32(number + 1)
}

inline fn Names.prefetch(self, hash: u64) { @slots.prefetch(first_slot(hash, @slots.size)) }

// The bits of a slot that hold a number. In a table of 2^32 slots or more, that's all of them.
inline fn number_mask(slots: [u32]) -> u32 { u32.wrap(slots.size - 1) }

inline fn first_slot(hash: u64, slot_count: Size) -> Int { Int(hash.mul_high(u64(slot_count))) }

// For each size up to 16, the bits of two u64s that a text of that size fills.
const head_masks: [u64] = List.filled_by(34, i => low_bytes(i / 2 - 8 * (i % 2)))

fn low_bytes(count: Int) -> u64 {
  if count >= 8 { u64.max_value() } else { (u64(1) << (8 * max(count, 0))) - 1 }
}

// Hashes `source[start..end]`. Most names need no loop, and no branch on their size.
inline fn hash_of(source: [u8], start: Size, end: Size) -> u64 {
  require start <= end <= source.size

  size = end - start
  if size > 16 { return long_hash(source[start..end]) }
  if start + 16 > source.size {
    return mix(
      source[start..end].load_le64_padded(),
      source[min(start + 8, end)..end].load_le64_padded(),
    )
  }

  mix(
    source.load_le64(start) & head_masks[2 * size],
    source.load_le64(start + 8) & head_masks[2 * size + 1],
  )
}

inline fn long_hash(name: [u8]) -> u64 {
  require name.size > 16

  var hash = u64(name.size), at = 0
  while at + 16 < name.size {
    hash = mix(name.load_le64(at), name.load_le64(at + 8) ^ hash)
    at += 16
  }

  mix(name.load_le64(name.size - 16), name.load_le64(name.size - 8) ^ hash)
}

inline fn mix(a: u64, b: u64) -> u64 {
  (x, y) = (a ^ 0x9e37_79b9_7f4a_7c15, b ^ 0xc2b2_ae3d_27d4_eb4f)
  (x *% y) ^ x.mul_high(y)
}
