// A list of numbers that all take the same number of bits.

// The widest that a number can be, and still be read with one load from any bit of a byte.
type Width = Int where 0 <= it <= 57

// `bytes` has 8 to spare at its end.
pub type Packed { bytes: List<u8>, width: Width, pub readonly size: Size }

// Packs `number_at(i)` for each `i` below `size`. None may be over `largest`.
pub inline fn Packed.new(size: Size, largest: Size, number_at: fn(Size) -> Size) -> Packed {
  width = Width(largest.bit_width())
  var bytes = List<u8>.filled(size * width / 8 + 8, 0), at = 0, waiting: u64 = 0, used = 0
  for i in 0..size {
    waiting |= u64(number_at(i)) << used
    bytes.store_le64(at, waiting)

    // The last byte that was reached isn't full, so it's stored again with the next number.
    whole = (used + width) >> 3
    waiting = waiting >> (4 * whole) >> (4 * whole)
    used = (used + width) & 7
    at += whole
  }

  Packed { bytes, width, size }
}

pub inline fn Packed.at(self, i: Int) -> Size {
  require 0 <= i < @size

  bit = i * @width
  Size((@bytes.load_le64(bit >> 3) >> (bit & 7)) & ((u64(1) << @width) - 1))
}

// Returns the position of the last number in `low..high` that's no more than `limit`, or `low` if
// there's none. They have to be in order. It has no branch that depends on them.
pub inline fn Packed.last_up_to(self, low: Size, high: Size, limit: Int) -> Size {
  require low < high <= @size

  var first = low, count = high - low
  while count > 1 {
    half = count >> 1
    first += half * Int(@at(first + half) <= limit)
    count -= half
  }

  first
}

// Starts loading what a search will read, which in a short list is all of it.
pub inline fn Packed.prefetch(self) {
  for part in 1..16 { @bytes.prefetch(@bytes.size * part / 16) }
}
