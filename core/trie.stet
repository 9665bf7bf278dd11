// A map from texts to lists of numbers, which is searched a few bytes at a time. It's a radix tree
// in one buffer, so that a small subtree takes few cache lines.
//
// A node comes after its children. It has:
// - the bytes that all of its keys go on with, which are 0x20 or more
// - a marker below 0x20, which has the size of an offset and says if a key ends here
// - the number of children, then the byte that leads to each, then how far back each begins
// - the values of the keys that end here, each with a low bit that says if another follows

import masks
import ./texts { Texts }

// Stands for the keys that begin with some text. It's a position in the buffer.
pub type Prefix = Size

// No key begins with the text. It's a node that has no children or values.
pub const dead_end: Prefix = 0

const has_values = 0x10

// This many of a node's children are searched at once, so the buffer has that much to spare.
const window = 32

// For each size up to 8, the bits of a u64 that a number of that many bytes fills.
const byte_masks: [u64] =
  List.filled_by(9, size => ~(u64.max_value() <<% (4 * size) <<% (4 * size)))

pub type Trie { bytes: List<u8>, value_size: Size, pub readonly root: Prefix }

// Returns the first 8 bytes of a text, as `follow_head` takes them.
pub inline fn head_of(text: [u8]) -> u64 { text.load_le64_padded() }

// Adds a text of up to 8 bytes to a prefix. Like a key, it mustn't have a byte below 0x20.
pub inline fn Trie.follow_head(self, prefix: Prefix, head: u64) -> Prefix {
  bytes = @bytes[..]
  var at = prefix, rest = head
  loop {
    shared = (bytes.load_le64(at) ^ rest).trailing_zeros() >> 3
    rest = rest >> (4 * shared) >> (4 * shared)  // In halves, since it may be all 64 bits.
    at += shared
    if rest == 0 { return at }

    node = bytes[at..at + 2 + window]
    if node[0] >= 0x20 { return dead_end }
    (count, byte) = (Int(node[1]), u8.wrap(rest))
    var child = masks.bitmask_x32(k => node[2 + k] == byte).trailing_zeros()
    if child == window and count > window {
      child = bytes[at + 2..at + 2 + count].find_or_end(byte)
    }

    if child >= count { return dead_end }

    size = Int(node[0] & 0xf)
    at -= Int(bytes.load_le64(at + 2 + count + child * size) & byte_masks[size])
    rest >>= 8
    @prefetch(at)
  }
}

pub simd fn Trie.follow(self, prefix: Prefix, text: [u8]) -> Prefix {
  require text.all(byte => byte >= 0x20)

  var reached = prefix, at = 0
  while at < text.size and reached != dead_end {
    reached = @follow_head(reached, head_of(text[at..]))
    at += 8
  }

  reached
}

// Whether some key is longer than the prefix.
pub inline fn Trie.goes_on(self, prefix: Prefix) -> Bool {
  @bytes[prefix] >= 0x20 or @bytes[prefix + 1] > 0
}

// Passes `visit` the value of each key that's all of the prefix, in the order that they were given.
pub inline fn Trie.each_value(self, prefix: Prefix, visit: fn(u64)) {
  var at = @values_at(prefix) else return
  loop {
    stored = @bytes.load_le64(at) & byte_masks[@value_size]
    visit(stored >> 1)
    if (stored & 1) == 0 { return }
    at += @value_size
  }
}

pub inline fn Trie.first_value(self, prefix: Prefix) -> u64? {
  (@bytes.load_le64(try @values_at(prefix)) & byte_masks[@value_size]) >> 1
}

inline fn Trie.values_at(self, prefix: Prefix) -> Int? {
  marker = @bytes[prefix]
  if (marker & 0xf0) != has_values { return none }
  prefix + 2 + Int(@bytes[prefix + 1]) * (1 + Int(marker & 0xf))
}

// Starts loading a prefix's node, and the last of its subtree.
pub inline fn Trie.prefetch(self, prefix: Prefix) {
  for line in 0..4 { @bytes.prefetch(prefix + 64 - 64 * line) }
}

// Makes key `i` lead to `value_of(i)`, which is no more than `largest`. A key can be given several
// times, and mustn't have a byte below 0x20.
pub inline fn Trie.new(keys: Texts, largest: u64, value_of: fn(Size) -> u64) -> Trie {
  order = keys.sorted_positions()
  var writer = Writer { value_size: size_of(2 * largest + 1) }, previous: [u8] = []
  for i, position in order {
    if order.get(i + 16) is some(later) { keys.starts.prefetch(Int(later)) }
    if order.get(i + 8) is some(later) { keys.joined.bytes.prefetch(keys.starts[Int(later)]) }

    key = keys.bytes_at(Size(position))
    writer.close_below(previous.common_prefix(key).size, previous)
    writer.open(key.size)
    writer.values.push(value_of(Size(position)))
    previous = key
  }

  writer.close_below(0, previous)
  root = writer.write_last([])
  writer.bytes.grow_by(2 + window, 0)
  writer.bytes.shrink_to_fit()
  Trie { bytes: writer.bytes.take(), value_size: writer.value_size, root }
}

inline fn size_of(number: u64) -> Size { (number | 1).bit_width().ceil_div(8) }

// A node that may get more children. Its keys share `depth` bytes.
data OpenNode { depth: Size, first_child: Size, first_value: Size }

data Child { byte: u8, start: Prefix }

// The open nodes are those on the path to the latest key. Their children and values are stacked.
type Writer {
  value_size: Size,
  bytes: List<u8> = [1, 0],
  path: List<OpenNode> = [OpenNode { depth: 0, first_child: 0, first_value: 0 }],
  children: List<Child> = [],
  values: List<u64> = [],
}

inline fn Writer.depth(self) -> Size { @path[@path.size - 1].depth }

inline fn Writer.open(edit self, depth: Size) {
  if depth > @depth() {
    @path.push(OpenNode { depth, first_child: @children.size, first_value: @values.size })
  }
}

// Writes out the nodes that are deeper than `depth` on the path to `key`.
inline fn Writer.close_below(edit self, depth: Size, key: [u8]) {
  while @depth() > depth {
    parent_depth = max(depth, @path[@path.size - 2].depth)
    start = @write_last(key[parent_depth + 1..@depth()])
    @open(parent_depth)
    @children.push(Child { byte: key[parent_depth], start })
  }
}

// Writes out the last node of the path, and returns where it starts.
fn Writer.write_last(edit self, shared: [u8]) -> Prefix {
  node = @path.pop() else panic("no node is open")
  (children, values) = (@children[node.first_child..], @values[node.first_value..])
  start = @bytes.size
  marker_at = start + shared.size
  offset_size = if children.is_empty() { 1 } else { size_of(u64(marker_at - children[0].start)) }
  values_at = marker_at + 2 + children.size * (1 + offset_size)
  end = values_at + values.size * @value_size

  // Each number is stored as 8 bytes, and the next one overwrites those that it didn't need.
  @bytes.extend(shared)
  @bytes.grow_to(end + 8, 0)
  edit bytes = @bytes[..]
  bytes[marker_at] = u8(offset_size) | if values.is_empty() { 0 } else { has_values }
  bytes[marker_at + 1] = u8(children.size)
  for k, child in children {
    bytes[marker_at + 2 + k] = child.byte
    bytes.store_le64(marker_at + 2 + children.size + k * offset_size, u64(marker_at - child.start))
  }

  for k, value in values {
    bytes.store_le64(values_at + k * @value_size, 2 * value + u64(Int(k + 1 < values.size)))
  }

  @bytes.truncate(end)
  @children.truncate(node.first_child)
  @values.truncate(node.first_value)
  start
}
