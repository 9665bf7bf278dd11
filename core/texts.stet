// A list of texts in one buffer.

import sorted/numbers

pub type Texts {
  // Each text, and a space after it.
  pub readonly joined: Text = "",
  // Where each text starts, and then where the next one will.
  pub readonly starts: List<Size> = [0],
} where starts.size > 0
  claim @starts[0] == 0 and @starts[@starts.size - 1] == @joined.size
  claim every i in 1..@starts.size {
    @starts[i - 1] < @starts[i] <= @joined.size and @joined[@starts[i] - 1] == ' '
  }
  claim every i in 0..@starts.size, j in 0..i { @starts[j] < @starts[i] }

pub fn Texts.new() -> Texts { Texts {} }

pub inline fn Texts.size(self) -> Size { @starts.size - 1 }

pub spec fn Texts.text(self, i: Int) -> [u8] {
  opaque

  if 0 <= i < @size() { @joined.bytes[@starts[i]..@starts[i + 1] - 1] } else { [] }
}

// Whether the first texts are those of `earlier`.
pub spec fn Texts.extends(self, earlier: Texts) -> Bool {
  @size() >= earlier.size() and every i in 0..earlier.size() { @text(i) == earlier.text(i) }
}

pub inline fn Texts.at(self, i: Size) -> Str {
  require i < @size()
  claim result == @text(i)

  @joined[@starts[i]..@starts[i + 1] - 1]
}

pub inline fn Texts.bytes_at(self, i: Size) -> [u8] {
  require i < @size()
  claim result == @text(i)

  @joined.bytes[@starts[i]..@starts[i + 1] - 1]
}

pub inline fn Texts.push(edit self, text: Str) {
  claim @size() == (old self).size() + 1 and @extends(old self)
  claim @text(@size() - 1) == text

  @joined.add(text)
  @joined.push(' ')
  @starts.push(@joined.size)
}

pub fn Texts.append(edit self, more: Texts) {
  claim @size() == (old self).size() + more.size() and @extends(old self)
  claim every i in 0..more.size() { @text((old self).size() + i) == more.text(i) }

  base = @joined.size
  @joined.add(more.joined)
  for start in more.starts[1..] { @starts.push(base + start) }
}

// Makes room for `count` more texts, with `size` bytes in all.
pub fn Texts.reserve(edit self, count: Size, size: Size) {
  @joined.reserve(size + count)
  @starts.reserve_exact(count)
}

pub fn Texts.shrink_to_fit(edit self) {
  @joined.shrink_to_fit()
  @starts.shrink_to_fit()
}

// The items in `low..high` agree in their first `depth` bytes.
data Tie { low: Size, high: Size, depth: Size } where low <= high

// No more than this many bytes are left to compare, if no text is longer than `longest`.
spec fn bytes_left(ties: [Tie], longest: Int) -> Int {
  ties.sum(tie => (tie.high - tie.low) * max(longest + 1 - tie.depth, 0))
}

// Returns the texts' positions, in order of their bytes. Equal texts keep their order. None may
// have a zero byte.
pub fn Texts.sorted_positions(self) -> List<u64> {
  claim result.size == @size() and every position in result { position < @size() }

  // An item has a position in its low bits, and the text's next few bytes above those.
  step = (64 - @size().bit_width()) / 8
  low_bits = u64.max_value() >> (4 * step) >> (4 * step)
  prove 1 <= step <= 8 and @size() <= low_bits + 1
  var items = List.filled_by(@size(), i => u64(i))
  var ties: List<Tie> = [Tie { low: 0, high: @size(), depth: 0 }]
  while ties.pop() is some(Tie { low, high, depth }) {
    invariant items.size == @size() and every item in items { item & low_bits < @size() }
    invariant every tie in ties { tie.high <= items.size and tie.depth <= @joined.size }
    decreases (bytes_left(ties, @joined.size), ties.size)

    edit tied = items[low..high]
    @sort_by_head(edit tied, depth, low_bits)
    if depth + step > @joined.size { continue }

    spec others = bytes_left(ties, @joined.size)
    spec each_left = @joined.size + 1 - depth - step
    var first = 0
    for i in 1..tied.size + 1 {
      invariant 0 <= first < i and bytes_left(ties, @joined.size) <= others + first * each_left

      if i < tied.size and (tied[i] ^ tied[first]) <= low_bits { continue }
      goes_on = ((tied[first] >> (64 - 8 * step)) & 0xff) != 0
      if i - first > 1 and goes_on {
        ties.push(Tie { low: low + first, high: low + i, depth: depth + step })
      }

      first = i
    }
  }

  items.map(item => item & low_bits)
}

// Puts each text's bytes from `depth` on above the `low_bits` of its item, and sorts the items.
inline fn Texts.sort_by_head(self, edit items: [u64], depth: Size, low_bits: u64) {
  proved require every item in items { item & low_bits < @size() }
  claim every item in items { item & low_bits < @size() }

  for edit item in items {
    invariant every each in items { each & low_bits < @size() }

    text = @bytes_at(Size(item & low_bits))
    head = text[min(depth, text.size)..].load_le64_padded().swap_bytes()
    prove ((head & ~low_bits) | (item & low_bits)) & low_bits == item & low_bits by bits
    item = (head & ~low_bits) | (item & low_bits)
  }

  numbers.sort_u64s(edit items)
}
