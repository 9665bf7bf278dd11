// A map from texts to lists of numbers, which is searched a few bytes at a time. It's a radix tree
// in one buffer, so that a small subtree takes few cache lines.
//
// A node comes after its children. It has:
// - the bytes that all of its keys go on with, which are 0x20 or more
// - a marker below 0x20, which has the size of an offset and says if a key ends here
// - the number of children, then the byte that leads to each, then how far back each begins
// - the values of the keys that end here, each with a low bit that says if another follows

part trie_proof

import masks
import ./texts { Texts }

// Stands for the keys that begin with some text. It's a position in the buffer.
pub type Prefix = Size

// No key begins with the text. It's a node that has no children or values.
pub const dead_end: Prefix = 0

const has_values = 0x10

// This many of a node's children are searched at once, so the buffer has that much to spare.
const window = 32

// For each size up to 8, the bits of a u64 that a number of that many bytes fills.
const byte_masks: [u64] =
  List.filled_by(9, size => ~(u64.max_value() <<% (4 * size) <<% (4 * size)))

pub type Trie {
  bytes: List<u8>,
  value_size: NumberSize,
  pub readonly root: Prefix,
  layout: ProofOnly<Layout>,
}
  claim @bytes.size == @layout.bytes.size + 2 + window and @layout.bytes.is_prefix_of(@bytes)
  claim @layout.is_well_formed() and @layout.value_size == @value_size
  claim @layout.has(dead_end) and @layout.has(@root)

// How many bytes an offset or a value takes.
type NumberSize = Int where 1 <= it <= 8

// Whether a prefix is one of this trie's.
pub spec fn Trie.has(self, prefix: Int) -> Bool { @layout.has(prefix) }

// The values that it was given.
pub spec fn Trie.values(self) -> [u64] { @layout.given }

// No word has a control character, and a trie would take one for a marker.
pub inline fn check_printable(text: [u8]) {
  claim text.all(byte => byte >= 0x20)

  if text.any(byte => byte < 0x20) { panic("a word has a control character") }
}

// Whether each byte of a head could be in a key, or is padding.
pub spec fn is_head(head: u64) -> Bool {
  every k in 0..8 { byte_of(head, k) == 0 or byte_of(head, k) >= 0x20 }
}

// Returns the first 8 bytes of a text, as `follow_head` takes them.
pub inline fn head_of(text: [u8]) -> u64 {
  claim if text.all(byte => byte >= 0x20) { is_head(result) }
  claim if text.is_empty() { result == 0 }

  text.load_le64_padded()
}

// Adds a text of up to 8 bytes to a prefix.
internal inline fn Trie.follow_head(self, prefix: Prefix, head: u64) -> Prefix {
  proved require @has(prefix) and is_head(head)
  claim @has(result)

  bytes = @bytes[..]
  var at = prefix, rest = head
  loop {
    invariant @has(at) and is_head(rest)

    shared = (bytes.load_le64(at) ^ rest).trailing_zeros() >> 3
    proof {
      loaded_word_has_bytes(bytes, at)
      low_bytes_agree(bytes.load_le64(at), rest)
      passes_shared_bytes(@layout, at, rest, shared)
      rest_is_head(rest, shared)
    }

    rest = rest >> (4 * shared) >> (4 * shared)  // In halves, since it may be all 64 bits.
    at += shared
    if rest == 0 { return at }

    proof unfold @layout.is_prefix(at)
    node = bytes[at..at + 2 + window]
    if node[0] >= 0x20 { return dead_end }
    (count, byte) = (Int(node[1]), u8.wrap(rest))
    var child = masks.bitmask_x32(k => node[2 + k] == byte).trailing_zeros()
    if child == window and count > window {
      child = bytes[at + 2..at + 2 + count].find_or_end(byte)
    }

    if child >= count { return dead_end }

    size = Int(node[0] & 0xf)
    proof mul_monotonic(child + 1, count, size)
    back = @number_at(at + 2 + count + child * size, size)
    prove back == @layout.offset(at, child)
    at -= Int(back)
    proof rest_is_head(rest, 1)
    rest >>= 8
    @prefetch(at)
  }
}

// Like a key, the text mustn't have a byte below 0x20.
internal simd fn Trie.follow(self, prefix: Prefix, text: [u8]) -> Prefix {
  proved require @has(prefix)
  claim @has(result)

  check_printable(text)
  var reached = prefix, at = 0
  while at < text.size and reached != dead_end {
    reached = @follow_head(reached, head_of(text[at..]))
    at += 8
  }

  reached
}

// Adds a text to each of some prefixes, and leaves out the dead ends.
internal fn Trie.follow_all(self, prefixes: [Prefix], text: [u8]) -> List<Prefix> {
  proved require every prefix in prefixes { @has(prefix) }
  claim every prefix in result { @has(prefix) }

  prefixes.map(prefix => @follow(prefix, text)).filter(prefix => prefix != dead_end)
}

// Whether some key is longer than the prefix.
internal inline fn Trie.goes_on(self, prefix: Prefix) -> Bool {
  proved require @has(prefix)

  @bytes[prefix] >= 0x20 or @bytes[prefix + 1] > 0
}

// Passes `visit` the value of each key that's all of the prefix, in the order that they were given.
internal inline fn Trie.each_value(self, prefix: Prefix, visit: fn(u64)) {
  proved require @has(prefix)

  var at = @values_at(prefix) else return
  loop {
    invariant @layout.are_values(at)
    decreases @bytes.size - at

    stored = @number_at(at, @value_size)
    visit(stored >> 1)
    if (stored & 1) == 0 { return }
    at += @value_size
  }
}

internal fn Trie.values_of(self, prefix: Prefix) -> List<u64> {
  proved require @has(prefix)
  claim every value in result { @values().has(value) }

  var values = List<u64>()
  @each_value(prefix, value => values.push(value))
  values
}

internal inline fn Trie.first_value(self, prefix: Prefix) -> u64? {
  proved require @has(prefix)
  claim if result is some(value) { @values().has(value) }

  @number_at(try @values_at(prefix), @value_size) >> 1
}

inline fn Trie.values_at(self, prefix: Prefix) -> Int? {
  proved require @has(prefix)
  claim if result is some(at) { @layout.are_values(at) }

  marker = @bytes[prefix]
  if (marker & 0xf0) != has_values { return none }
  prefix + 2 + Int(@bytes[prefix + 1]) * (1 + Int(marker & 0xf))
}

inline fn Trie.number_at(self, at: Int, size: Int) -> u64 {
  proved require 1 <= size <= 8 and 0 <= at <= @layout.bytes.size - size
  claim result == number_at(@layout.bytes, at, size)

  proof masked_load(@bytes, at, size)
  @bytes.load_le64(at) & byte_masks[size]
}

// Starts loading a prefix's node, and the last of its subtree.
pub inline fn Trie.prefetch(self, prefix: Prefix) {
  for line in 0..4 { @bytes.prefetch(prefix + 64 - 64 * line) }
}

// Makes each key lead to the value at its position. A key can be given several times, and mustn't
// have a byte below 0x20.
internal fn Trie.new(keys: Texts, values: [u64]) -> Trie {
  proved require values.size == keys.size() and every value in values { value < 1 << 63 }
  claim result.values() == values

  order = keys.sorted_positions()
  var writer = Writer(values), previous: [u8] = []
  for i, position in order {
    if order.get(i + 16) is some(later) { keys.starts.prefetch(Int(later)) }
    if order.get(i + 8) is some(later) {
      keys.joined.bytes.prefetch(keys.starts[Int(later)])
      values.prefetch(Int(later))
    }

    key = keys.bytes_at(Size(position))
    writer.close_below(previous.common_prefix(key).size, previous)
    writer.open(key.size)
    writer.add_value(values[Int(position)])
    previous = key
  }

  writer.close_below(0, previous)
  writer.finish()
}

inline fn size_of(number: u64) -> NumberSize {
  claim number <= byte_masks[result]

  (number | 1).bit_width().ceil_div(8)
}

// A node that may get more children. Its keys share `depth` bytes.
data OpenNode { depth: Size, first_child: Size, first_value: Size }

data Child { byte: u8, start: Prefix }

// The open nodes are those on the path to the latest key. Their children and values are stacked.
type Writer {
  nodes: Nodes,
  path: List<OpenNode> = [OpenNode { depth: 0, first_child: 0, first_value: 0 }],
  children: List<Child> = [],
  values: List<u64> = [],
}
  claim @path.size > 0 and @path[0].depth == 0
  claim every i, node in @path {
    node.first_child <= @children.size and node.first_value <= @values.size and every j in 0..i {
      @path[j].depth < node.depth
        and @path[j].first_child <= node.first_child
        and @path[j].first_value <= node.first_value
    }
  }
  claim @nodes.can_lead_to(@children, @values)

fn Writer.new(values: [u64]) -> Writer {
  proved require every value in values { value < 1 << 63 }
  claim result.nodes.given == values and result.depth() == 0

  Writer { nodes: Nodes(values) }
}

inline fn Writer.depth(self) -> Size { @path[@path.size - 1].depth }

inline fn Writer.open(edit self, depth: Size) {
  claim @depth() == max(depth, (old self).depth()) and identical(@nodes, old @nodes)

  if depth > @depth() {
    @path.push(OpenNode { depth, first_child: @children.size, first_value: @values.size })
  }
}

inline fn Writer.add_value(edit self, value: u64) {
  proved require @nodes.given.has(value)

  @values.push(value)
}

// Writes out the nodes that are deeper than `depth` on the path to `key`.
inline fn Writer.close_below(edit self, depth: Size, key: [u8]) {
  proved require depth <= @depth() <= key.size
  claim @depth() == depth and @nodes.given == old @nodes.given

  while @depth() > depth {
    decreases @depth()

    node = @path[@path.size - 1]
    parent_depth = max(depth, @path[@path.size - 2].depth)
    start = @nodes.write(
      key[parent_depth + 1..node.depth],
      @children[node.first_child..],
      @values[node.first_value..],
    )

    @path.truncate(@path.size - 1)
    @children.truncate(node.first_child)
    @values.truncate(node.first_value)
    @open(parent_depth)
    @children.push(Child { byte: key[parent_depth], start })
  }
}

fn Writer.finish(take self) -> Trie {
  claim result.values() == @nodes.given

  root = @nodes.write([], @children, @values)
  spec layout = @nodes.layout()
  Nodes { bytes: written, value_size, .. } = take @nodes
  var bytes = written
  bytes.grow_by(2 + window, 0)
  bytes.shrink_to_fit()
  Trie { bytes, value_size, root, layout: proof_only(layout) }
}

// The nodes that have been written out. The first is the dead end.
type Nodes {
  bytes: List<u8> = [1, 0],
  value_size: NumberSize,
  starts: ProofOnly<List<Bool>> = proof_only([true, false]),
  given: ProofOnly<List<u64>>,
}
  claim @layout().is_well_formed() and @layout().has(dead_end)
  claim every value in @given { 2 * value + 1 <= byte_masks[@value_size] }

spec fn Nodes.layout(self) -> Layout {
  Layout { bytes: @bytes, starts: @starts, value_size: @value_size, given: @given }
}

fn Nodes.new(values: [u64]) -> Nodes {
  proved require every value in values { value < 1 << 63 }
  claim result.given == values

  Nodes { value_size: size_of(2 * (values.max() else 0) + 1), given: proof_only(values) }
}

// Whether the children have been written, in order, and the values were given.
spec fn Nodes.can_lead_to(self, children: [Child], values: [u64]) -> Bool {
  (every i, child in children {
    @layout().has(child.start) and every j in 0..i { children[j].start <= child.start }
  }) and every value in values { @given.has(value) }
}

// Writes out a node, and returns where it starts.
fn Nodes.write(edit self, shared: [u8], children: [Child], values: [u64]) -> Prefix {
  proved require @can_lead_to(children, values)
  claim result == old @bytes.size
    and @layout().has(result)
    and @layout().extends((old self).layout())

  check_printable(shared)
  count = u8.of(children.size) else panic("sorted keys give a node one child for each byte")
  start = @bytes.size
  marker_at = start + shared.size
  offset_size: NumberSize = if children.is_empty() {
    1
  } else {
    size_of(u64(marker_at - children[0].start))
  }

  @bytes.extend(shared)
  @bytes.push(u8(offset_size) | if values.is_empty() { 0 } else { has_values })
  @bytes.push(count)
  for child in children { @bytes.push(child.byte) }

  spec offsets_at = @bytes.size
  spec head = @bytes
  for k, child in children {
    invariant head.is_prefix_of(@bytes) and @bytes.size == offsets_at + k * offset_size
    invariant every j in 0..k {
      number_at(@bytes, offsets_at + j * offset_size, offset_size) == marker_at - children[j].start
    }

    spec before = @bytes
    push_number(edit @bytes, u64(marker_at - child.start), offset_size)
    proof numbers_are_kept(before, @bytes, offsets_at, offset_size, k)
  }

  spec values_at = @bytes.size
  spec with_offsets = @bytes
  for k, value in values {
    invariant with_offsets.is_prefix_of(@bytes) and @bytes.size == values_at + k * @value_size

    spec before = @bytes
    push_number(edit @bytes, 2 * value + u64(Int(k + 1 < values.size)), @value_size)
    proof numbers_are_kept(before, @bytes, values_at, @value_size, k)
  }

  @starts = proof_only(@starts + range_list(start, @bytes.size).map(at => at <= marker_at))
  spec layout = Layout { bytes: @bytes, starts: @starts, value_size: @value_size, given: @given }
  proof {
    numbers_are_kept(with_offsets, @bytes, offsets_at, offset_size, children.size)
    if values.size > 0 { stored_values_are_values(layout, values_at, values, 0) }
    prove layout.offset_size(marker_at) == offset_size
      and layout.child_count(marker_at) == children.size
    prove layout.values_at(marker_at) == values_at
    prove every k, child in children { layout.offset(marker_at, k) == marker_at - child.start }
    prove layout.is_prefix(marker_at)
    prove every at in start..marker_at { layout.is_prefix(at) }
    prove every at in 0..start {
      if layout.has(at) { layout.is_prefix(at) }
    } by {
      prefix_is_kept((old self).layout(), layout, at)
    }
  }

  start
}

// It stores all 8 bytes, which is quicker, and then drops those that the number doesn't need.
inline fn push_number(edit bytes: List<u8>, number: u64, size: NumberSize) {
  proved require number <= byte_masks[size]
  claim (old bytes).is_prefix_of(bytes) and bytes.size == old bytes.size + size
  claim number_at(bytes, old bytes.size, size) == number

  at = bytes.size
  bytes.put_le64(number)
  bytes.truncate(at + size)
}
