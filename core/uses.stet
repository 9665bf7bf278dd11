// Keeps where each identifier is used in one file.

import sorted/numbers
import ./limits { too_large, total_size }
import ./packed { Packed }

pub type OffsetBits = Int where 0 <= it <= 56

// A file's uses as they were found. `offset_bits` is enough for any offset in it, and `id_count` is
// the number of identifiers that the project had by its end.
pub type FoundUses { parts: List<List<u64>>, offset_bits: OffsetBits, pub readonly id_count: Size }
  claim are_uses_below(@parts, @offset_bits, @id_count)

pub spec fn are_uses_below(parts: [List<u64>], offset_bits: OffsetBits, id_count: Int) -> Bool {
  every part in parts, use in part { use >> offset_bits < id_count }
}

internal fn FoundUses.new(
  take parts: List<List<u64>>,
  offset_bits: OffsetBits,
  id_count: Size,
) -> FoundUses {
  proved require are_uses_below(parts, offset_bits, id_count)
  claim result.id_count == id_count

  FoundUses { parts, offset_bits, id_count }
}

// The number of uses.
pub fn FoundUses.size(self) -> Size { total_size(@parts.map(part => part.size)) }

// Puts a use in one number, so that uses sort by identifier and then by offset.
internal inline fn use_of(id: Size, offset: Size, offset_bits: OffsetBits) -> u64 {
  proved require offset >> offset_bits == 0
  claim result >> offset_bits == id

  if u64(id) > u64.max_value() >> offset_bits { too_large() }
  (u64(id) << offset_bits) | u64(offset)
}

pub type FileUses {
  // The numbers of the identifiers that the file uses, in order.
  ids: Packed,
  // Where each one's uses begin in `offsets`, and then where the last one's end.
  firsts: Packed,
  offsets: Packed,
}
  claim @firsts.size == @ids.size + 1
  claim every i in 0..@ids.size { @firsts.numbers[i] < @firsts.numbers[i + 1] <= @offsets.size }

pub spec fn FileUses.are_below(self, id_count: Int) -> Bool {
  every id in @ids.numbers { id < id_count }
}

pub fn FileUses.new(found: FoundUses) -> FileUses {
  claim result.are_below(found.id_count)

  (bits, id_count) = (found.offset_bits, found.id_count)
  var uses = found.parts.flatten()
  prove every use in uses { use >> bits < id_count }
  numbers.sort_u64s(edit uses)

  var firsts = List<Size>.filled(uses.size + 1, 0), count: Size = 0, previous = u64.max_value()
  for i, use in uses {
    invariant count <= i and every k in 0..count { firsts[k] < i }
    invariant every k in 1..count { firsts[k - 1] < firsts[k] }

    firsts[count] = i
    count += Int((use >> bits) != previous)
    previous = use >> bits
  }

  firsts[count] = uses.size
  firsts.truncate(count + 1)
  offset_mask = (u64(1) << bits) - 1
  FileUses {
    ids: Packed(List.filled_by(count, i => Size(uses[firsts[i]] >> bits)), id_count),
    firsts: Packed(firsts, uses.size),
    offsets: Packed(uses.map(use => Size(use & offset_mask)), Size(offset_mask)),
  }
}

// The number of different identifiers that the file uses.
pub inline fn FileUses.size(self) -> Size { @ids.size }

// Returns one of those identifiers, and how many times the file uses it.
pub inline fn FileUses.count_at(self, i: Size) -> (Size, Size) {
  require i < @size()
  claim result.0 == @ids.numbers[i]

  (@ids.at(i), @firsts.at(i + 1) - @firsts.at(i))
}

pub inline fn FileUses.has(self, id: Size) -> Bool {
  @ids.size > 0 and @ids.at(@ids.last_up_to(0, @ids.size, id)) == id
}

// Adds the file's uses of each identifier to its count.
internal fn FileUses.add_to(self, edit counts: [Size]) {
  proved require @are_below(counts.size)

  for i in 0..@size() {
    (id, count) = @count_at(i)
    counts[id] = Size.of(counts[id] + count) else too_large()
  }
}

internal fn FileUses.subtract_from(self, edit counts: [Size]) {
  proved require @are_below(counts.size)

  for i in 0..@size() {
    (id, count) = @count_at(i)
    counts[id] = Size.of(counts[id] - count) else miscounted()
  }
}

// Gives each identifier its new number. They have to stay in the same order.
internal fn FileUses.renumber(edit self, new_ids: [Size?], id_count: Size) {
  proved require @are_below(new_ids.size)
  proved require every new_id in new_ids {
    if new_id is some(id) { id < id_count }
  }

  claim @are_below(id_count)

  @ids = Packed(List.filled_by(@size(), i => new_ids[@ids.at(i)] else miscounted()), id_count)
}

fn miscounted() -> never { panic("a file has uses that weren't counted") }

// Returns the number of bytes between `offset` and the nearest use of an identifier of `size`
// bytes, which is 0 if they touch. Returns none if the file doesn't use it. `place` starts at
// 0, and remembers where a search ended, which shortens the next if it's for a higher number.
pub fn FileUses.distance(self, id: Size, size: Size, offset: Size, edit place: Size) -> Size? {
  if @ids.size == 0 { return none }
  if place >= @ids.size or @ids.at(place) > id { place = 0 }

  // The numbers all differ, so it can't be more places on than it's higher.
  place = @ids.last_up_to(place, min(place + max(id - @ids.at(place), 0) + 1, @ids.size), id)
  if @ids.at(place) != id { return none }

  end = @firsts.at(place + 1)
  before = @offsets.last_up_to(@firsts.at(place), end, offset)
  after = min(before + 1, end - 1)
  min(gap(offset, @offsets.at(before), size), gap(offset, @offsets.at(after), size))
}

pub inline fn FileUses.prefetch(self) {
  @ids.prefetch()
  @firsts.prefetch()
}

fn gap(offset: Size, start: Size, size: Size) -> Size {
  if offset < start { start - offset } else { max(offset - start - size, 0) }
}
