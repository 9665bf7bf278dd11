// A hash table that leads from hashes to numbers. Its user keeps the texts that were hashed.

import ./limits { too_large }
import ./texts { Texts }

// A slot is 0 if it's empty. Otherwise it has one more than a number, and some of the number's hash
// in the bits that this leaves free. All of the numbers are below `limit`.
pub type Slots { items: List<u32>, pub readonly limit: Size = 0 }
  where 16 <= items.size <= 1 << 32 and (items.size & (items.size - 1)) == 0
  claim 2 * @limit <= @items.size
  claim @items.count(slot => slot != 0) <= @limit
  claim every slot in @items {
    slot == 0 or 1 <= (slot & number_mask(@items.size)) <= @limit
  }

// Makes a table with room for the numbers below `limit`.
pub fn Slots.new(limit: Size) -> Slots {
  claim result.limit == 0 and result.has_room_for(limit)

  if limit >= 1 << 31 { too_large() }
  Slots { items: List.filled(max(2 << limit.bit_width(), 16), 0) }
}

pub inline fn Slots.has_room_for(self, limit: Size) -> Bool { 2 * limit <= @items.size }

// Whether a search for `hash` comes to `number`.
pub spec fn Slots.has(self, hash: u64, number: Int) -> Bool {
  opaque

  any at in 0..@items.size { is_kept_at(@items, hash, number, at) }
}

spec fn is_kept_at(items: [u32], hash: u64, number: Int, at: Int) -> Bool {
  16 <= items.size <= 1 << 32
    and 0 <= at < items.size
    and items[at] != 0
    and (items[at] & number_mask(items.size)) == number + 1
    and (items[at] ^ u32.wrap(hash)) <= number_mask(items.size)
    and are_full(items, first_slot(hash, items.size), at)
}

// Whether the slots from `start` up to `end` are all in use. They may go round to the first.
spec fn are_full(items: [u32], start: Int, end: Int) -> Bool {
  every at in 0..items.size {
    if is_between(start, at, end) { items[at] != 0 }
  }
}

spec fn is_between(start: Int, at: Int, end: Int) -> Bool {
  if start <= end { start <= at < end } else { at >= start or at < end }
}

// How many more slots a search can try before it's at an empty one.
spec fn Slots.steps_left(self, at: Int) -> Int {
  empty = @items.find(0) else 0
  if at <= empty { empty - at } else { empty + @items.size - at }
}

pub inline fn Slots.add(edit self, hash: u64, number: Size) {
  require number >= @limit and @has_room_for(number + 1)
  claim @limit == number + 1 and @has(hash, number)
  claim every limit: Size { @has_room_for(limit) == (old self).has_room_for(limit) }
  claim every other: u64, n: Size {
    if (old self).has(other, n) { @has(other, n) }
  }

  // The table is at most half full, which is why every search ends.
  prove @items.has(0)
  var at = first_slot(hash, @items.size)
  while @items[at] != 0 {
    decreases @steps_left(at)

    at = next_slot(at, @items.size)
  }

  @items[at] = slot_for(hash, number, @items.size)
  @limit = number + 1
  prove is_kept_at(@items, hash, number, at)
}

// Returns one of a hash's numbers whose text is `name`.
internal inline fn Slots.find(self, hash: u64, texts: Texts, name: [u8]) -> Size? {
  proved require @limit <= texts.size()
  claim if result is some(number) { number < @limit and texts.text(number) == name }
  claim if result is none {
    every number in 0..@limit {
      if @has(hash, number) { texts.text(number) != name }
    }
  }

  prove @items.has(0)
  mask = number_mask(@items.size)
  var at = first_slot(hash, @items.size)
  while @items[at] != 0 {
    invariant 0 <= at < @items.size and are_full(@items, first_slot(hash, @items.size), at)
    invariant every number in 0..@limit, place in 0..@items.size {
      if is_kept_at(@items, hash, number, place) and texts.text(number) == name {
        is_between(first_slot(hash, @items.size), at, place) or at == place
      }
    }

    decreases @steps_left(at)

    number = Size(@items[at] & mask) - 1
    if (@items[at] ^ u32.wrap(hash)) <= mask and texts.bytes_at(number) == name { return number }
    at = next_slot(at, @items.size)
  }

  none
}

// Returns one more than the first number that agrees with a hash, or 0 if none does.
pub inline fn Slots.likely(self, hash: u64) -> Size {
  claim result <= @limit

  prove @items.has(0)
  mask = number_mask(@items.size)
  var at = first_slot(hash, @items.size)
  while (@items[at] ^ u32.wrap(hash)) > mask and @items[at] != 0 {
    invariant 0 <= at < @items.size
    decreases @steps_left(at)

    at = next_slot(at, @items.size)
  }

  Size(@items[at] & mask)
}

pub inline fn Slots.prefetch(self, hash: u64) { @items.prefetch(first_slot(hash, @items.size)) }

// The bits of a slot that hold a number.
inline fn number_mask(slot_count: Size) -> u32 { u32.wrap(slot_count - 1) }

inline fn slot_for(hash: u64, number: Size, slot_count: Size) -> u32 {
  require number + 1 < slot_count <= 1 << 32 and (slot_count & (slot_count - 1)) == 0
  claim result != 0 and (result & number_mask(slot_count)) == number + 1
  claim (result ^ u32.wrap(hash)) <= number_mask(slot_count)

  (u32.wrap(hash) & ~number_mask(slot_count)) | u32(number + 1)
}

inline fn first_slot(hash: u64, slot_count: Size) -> Int {
  claim result >= 0 and (slot_count == 0 or result < slot_count)

  Int(hash.mul_high(u64(slot_count)))
}

inline fn next_slot(at: Int, slot_count: Size) -> Int {
  require 0 <= at < slot_count and (slot_count & (slot_count - 1)) == 0
  claim result == if at + 1 == slot_count { 0 } else { at + 1 }

  (at + 1) & (slot_count - 1)
}
