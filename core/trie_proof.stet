// Says when a trie's bytes are well formed, which is what keeps a search inside them.

part of trie

// `starts` says of each byte whether it's a prefix, and `given` has the values of all the keys.
spec data Layout { bytes: [u8], starts: [Bool], value_size: Int, given: [u64] }

spec fn Layout.has(self, prefix: Int) -> Bool { 0 <= prefix < @starts.size and @starts[prefix] }

spec fn Layout.is_well_formed(self) -> Bool {
  @starts.size == @bytes.size and 1 <= @value_size <= 8 and every at in 0..@starts.size {
    if @starts[at] { @is_prefix(at) }
  }
}

// Whether a byte is shared by some keys and comes before a prefix, or is a node's marker.
spec fn Layout.is_prefix(self, at: Int) -> Bool {
  opaque

  if not 0 <= at < @bytes.size - 1 { return false }
  if @bytes[at] >= 0x20 { return @has(at + 1) }
  1 <= @offset_size(at) <= 8
    and at + 2 + @child_count(at) <= @values_at(at) <= @bytes.size
    and (every k in 0..@child_count(at) { @has(at - @offset(at, k)) })
    and (@bytes[at] < has_values or @are_values(@values_at(at)))
}

spec fn Layout.offset_size(self, at: Int) -> Int { Int((@bytes.get(at) else 0) & 0xf) }
spec fn Layout.child_count(self, at: Int) -> Int { Int(@bytes.get(at + 1) else 0) }

spec fn Layout.offset(self, at: Int, k: Int) -> Int {
  number_at(@bytes, at + 2 + @child_count(at) + k * @offset_size(at), @offset_size(at))
}

spec fn Layout.values_at(self, at: Int) -> Int {
  at + 2 + @child_count(at) + @child_count(at) * @offset_size(at)
}

spec fn Layout.are_values(self, at: Int) -> Bool {
  decreases @bytes.size - at

  if not (at >= 0 and @value_size > 0 and at + @value_size <= @bytes.size) { return false }
  stored = number_at(@bytes, at, @value_size)
  @given.has(stored >> 1) and ((stored & 1) == 0 or @are_values(at + @value_size))
}

spec fn number_at(bytes: [u8], at: Int, size: Int) -> u64 {
  opaque

  if 0 <= at <= at + size <= bytes.size { u64.wrap(little_endian(bytes[at..at + size])) } else { 0 }
}

proof fn numbers_are_kept(bytes: [u8], longer: [u8], at: Int, size: Int, count: Int) {
  require bytes.is_prefix_of(longer) and at >= 0 and size > 0 and at + count * size <= bytes.size
  claim every k in 0..count {
    number_at(longer, at + k * size, size) == number_at(bytes, at + k * size, size)
  }
}

proof fn masked_load(bytes: [u8], at: Size, size: Int) {
  require at + 8 <= bytes.size <= 1 << 48 and 1 <= size <= 8
  claim (bytes.load_le64(at) & byte_masks[size]) == number_at(bytes, at, size)
}

spec fn Layout.extends(self, earlier: Layout) -> Bool {
  earlier.bytes.is_prefix_of(@bytes)
    and earlier.starts.is_prefix_of(@starts)
    and @value_size == earlier.value_size
    and @given == earlier.given
}

proof fn prefix_is_kept(earlier: Layout, later: Layout, at: Int) {
  require later.extends(earlier) and earlier.is_prefix(at)
  claim later.is_prefix(at)

  if earlier.bytes[at] < 0x20 {
    if earlier.bytes[at] >= has_values { values_are_kept(earlier, later, earlier.values_at(at)) }
  }
}

proof fn values_are_kept(earlier: Layout, later: Layout, at: Int) {
  require later.extends(earlier) and earlier.are_values(at)
  decreases earlier.bytes.size - at
  claim later.are_values(at)

  if earlier.are_values(at + earlier.value_size) {
    values_are_kept(earlier, later, at + earlier.value_size)
  }
}

// What's stored for a node's value `k`.
spec fn stored_for(values: [u64], k: Int) -> Int {
  2 * (values.get(k) else 0) + Int(k + 1 < values.size)
}

proof fn stored_values_are_values(layout: Layout, at: Int, values: [u64], k: Int) {
  require 0 <= k < values.size and layout.value_size > 0 and at >= 0
  require at + values.size * layout.value_size <= layout.bytes.size
  require every i, value in values {
    layout.given.has(value)
      and number_at(layout.bytes, at + i * layout.value_size, layout.value_size)
        == stored_for(values, i)
  }

  decreases values.size - k
  claim layout.are_values(at + k * layout.value_size)

  if k + 1 < values.size { stored_values_are_values(layout, at, values, k + 1) }
}

// A head has no marker, so the bytes that agree with it are all shared ones.
proof fn passes_shared_bytes(layout: Layout, at: Int, head: u64, count: Int) {
  require layout.is_well_formed() and layout.has(at) and is_head(head) and 0 <= count <= 8
  require every k in 0..count {
    at + k >= layout.bytes.size or layout.bytes[at + k] == byte_of(head, k)
  }

  decreases count
  claim layout.has(at + count)

  if count > 0 { passes_shared_bytes(layout, at, head, count - 1) }
}

proof fn rest_is_head(head: u64, count: Int) {
  require is_head(head) and 0 <= count <= 8
  claim is_head(head >> (4 * count) >> (4 * count)) by { cases count }
}

proof fn low_bytes_agree(a: u64, b: u64) {
  claim every k in 0..8 {
    if k < (a ^ b).trailing_zeros() >> 3 { byte_of(a, k) == byte_of(b, k) }
  } by bits
}
