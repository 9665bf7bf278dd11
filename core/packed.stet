// A list of numbers that all take the same number of bits.

// The widest that a number can be, and still be read with one load from any bit of a byte.
type Width = Int where 0 <= it <= 57

// `bytes` has 8 to spare at its end.
pub type Packed {
  bytes: List<u8>,
  width: Width,
  pub readonly size: Size,
  pub readonly numbers: ProofOnly<List<Size>>,
}
  claim @numbers.size == @size <= 1 << 48 and @bytes.size == @size * @width / 8 + 8
  claim every i, number in @numbers { is_stored(@bytes, i * @width, @width, number) }

// Whether the `width` bits from bit `first` on are `number`.
spec fn is_stored(bytes: [u8], first: Int, width: Width, number: Size) -> Bool {
  opaque

  u64(number) >> width == 0
    and every k in 0..width { bit_at(bytes, first + k) == has_bit(u64(number), k) }
}

spec fn bit_at(bytes: [u8], bit: Int) -> Bool {
  bit >= 0 and bytes.get(bit / 8) is some(byte) and has_bit(byte, bit % 8)
}

proof fn load_has_bits(bytes: [u8], at: Int) {
  require 0 <= at <= bytes.size - 8
  claim every k in 0..64 { has_bit(bytes.load_le64(at), k) == bit_at(bytes, 8 * at + k) }
}

proof fn same_bits(a: u64, b: u64) {
  claim if every k in 0..64 { has_bit(a, k) == has_bit(b, k) } { a == b } by bits
}

internal fn Packed.new(numbers: [Size], largest: Size) -> Packed {
  proved require every number in numbers { number <= largest }
  claim result.numbers == numbers

  width = Width(largest.bit_width())
  var bytes = List<u8>.filled(numbers.size * width / 8 + 8, 0), bit: Size = 0, waiting: u64 = 0
  for i, number in numbers {
    invariant bit == i * width and bytes.size == numbers.size * width / 8 + 8

    spec before = bytes
    waiting = put(edit bytes, bit, waiting, number, width)
    prove every j in 0..i { is_stored(bytes, j * width, width, numbers[j]) } by {
      mul_monotonic(j + 1, i, width)
      prove is_stored(before, j * width, width, numbers[j])
    }

    bit += width
  }

  Packed { bytes, width, size: numbers.size, numbers: proof_only(numbers) }
}

// Whether `waiting` is the bits before `bit` in its byte.
spec fn is_waiting(bytes: [u8], bit: Size, waiting: u64) -> Bool {
  every k in 0..64 {
    has_bit(waiting, k) == (k < bit % 8 and bit_at(bytes, bit - bit % 8 + k))
  }
}

// Stores a number at `bit`. The last byte that it reaches isn't full, so it returns that, to be
// stored again with the next number.
inline fn put(edit bytes: [u8], bit: Size, waiting: u64, number: Size, width: Width) -> u64 {
  proved require bit / 8 + 8 <= bytes.size and bit + width <= 1 << 56
  proved require is_waiting(bytes, bit, waiting) and u64(number) >> width == 0
  claim is_stored(bytes, bit, width, number) and is_waiting(bytes, bit + width, result)
  claim every earlier in 0..bit { bit_at(bytes, earlier) == bit_at(old bytes, earlier) }

  word = waiting | (u64(number) <<% (bit & 7))
  bytes.store_le64(bit >> 3, word)
  proof load_has_bits(bytes, bit >> 3)
  prove every k in width..64 { not has_bit(u64(number), k) }
  whole = ((bit & 7) + width) >> 3
  word >> (4 * whole) >> (4 * whole)
}

pub inline fn Packed.at(self, i: Int) -> Size {
  require 0 <= i < @size
  claim result == @numbers[i]

  bit = i * @width
  proof {
    mul_monotonic(i, @size, @width)
    load_has_bits(@bytes, bit >> 3)
  }

  word = @bytes.load_le64(bit >> 3)
  number = (word >> (bit & 7)) & ((u64(1) << @width) - 1)
  prove is_stored(@bytes, bit, @width, @numbers[i])
  prove every k in 0..64 {
    has_bit(number, k) == (k < @width and has_bit(word, k + bit % 8))
  }

  prove every k in @width..64 { not has_bit(u64(@numbers[i]), k) }
  proof same_bits(number, u64(@numbers[i]))
  Size(number)
}

// Returns the position of the last number in `low..high` that's no more than `limit`, or `low` if
// there's none. They have to be in order. It has no branch that depends on them.
pub inline fn Packed.last_up_to(self, low: Size, high: Size, limit: Int) -> Size {
  require low < high <= @size
  claim low <= result < high

  var first = low, count = high - low
  while count > 1 {
    half = count >> 1
    first += half * Int(@at(first + half) <= limit)
    count -= half
  }

  first
}

// Starts loading what a search will read, which in a short list is all of it.
pub inline fn Packed.prefetch(self) {
  for part in 1..16 { @bytes.prefetch(@bytes.size * part / 16) }
}
