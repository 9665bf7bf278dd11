// Finds identifiers and word breaks 64 bytes at a time. Each mask has a bit for every byte of a
// block, and the first byte has the lowest.

import masks
import ./characters { Kind, is_mark, kind_of }
import ./plain_scan

pub const block_size = 64

// What the scanner keeps of a block.
pub data Block {
  edges: u64,   // The first byte of each identifier, and the first byte after it.
  breaks: u64,  // The first byte of each piece.
}

// Whether `blocks` say of each byte what the plain version does.
pub spec fn describe(blocks: [Block], source: [u8]) -> Bool {
  blocks.size == source.size / block_size + 1
    and every index, block in blocks { block.describes(source, index * block_size) }
}

pub spec fn Block.describes(self, source: [u8], at: Int) -> Bool {
  opaque

  every k in 0..64 {
    has_bit(@edges, k) == is_edge(source, at + k)
      and has_bit(@breaks, k) == plain_scan.starts_piece(source, at + k)
  }
}

pub spec fn is_edge(source: [u8], at: Int) -> Bool {
  plain_scan.is_in_identifier(source, at) != plain_scan.is_in_identifier(source, at - 1)
}

pub proof fn edge_is_in_source(source: [u8], at: Int) {
  claim if is_edge(source, at) { at <= source.size }
}

// The bytes of each kind in a block. All the bytes of a character are of the same kind.
data Kinds {
  upper: u64 = 0,
  lower: u64 = 0,
  caseless: u64 = 0,
  digit: u64 = 0,
  underscore: u64 = 0,
  before_lower: u64 = 0,  // Of the capitals, the first byte of each that lowercase follows.
}

// Whether bit `k` of each mask is right for byte `at`.
spec fn Kinds.is_right(self, k: Int, source: [u8], at: Int) -> Bool {
  @has_only(k, plain_scan.kind_at(source, at))
    and if has_bit(@upper, k) {
      has_bit(@before_lower, k) == plain_scan.is_before_lower(source, at)
    }
}

spec fn Kinds.has_only(self, k: Int, kind: Kind) -> Bool {
  has_bit(@upper, k) == (kind is :upper)
    and has_bit(@lower, k) == (kind is :lower)
    and has_bit(@caseless, k) == (kind is :caseless)
    and has_bit(@digit, k) == (kind is :digit)
    and has_bit(@underscore, k) == (kind is :underscore)
}

spec fn Kinds.describe(self, source: [u8], at: Int) -> Bool {
  every k in 0..64 { @is_right(k, source, at + k) }
}

// Returns the blocks of `source`. The last one is never full, so that an identifier at the very
// end has a bit for its second edge.
pub simd fn of(source: [u8]) -> List<Block> {
  claim describe(result, source)

  var blocks = List<Block>(), previous = Kinds {}, in_identifier = false
  blocks.reserve_exact(source.size / block_size + 1)
  for index in 0..source.size / block_size + 1 {
    spec at = index * block_size

    // All that a block needs to know of those before it is in their last byte.
    invariant previous.has_only(63, plain_scan.kind_at(source, at - 1))
    invariant in_identifier == plain_scan.is_in_identifier(source, at - 1)

    kinds = kinds_at(source, index * block_size, previous)
    inside = identifier_bytes(kinds, previous, in_identifier)
    edges = inside ^ after(inside, if in_identifier { u64(1) << 63 } else { 0 })
    block = Block { edges, breaks: piece_starts(kinds, previous) }
    proof {
      breaks_are_plain(kinds, previous, source, at)
      edges_are_plain(kinds, previous, source, at, in_identifier)
    }

    prove block.describes(source, at)
    blocks.push(block)
    previous = kinds
    in_identifier = (inside >> 63) == 1
  }

  blocks
}

proof fn breaks_are_plain(kinds: Kinds, previous: Kinds, source: [u8], at: Int) {
  require kinds.describe(source, at) and previous.has_only(63, plain_scan.kind_at(source, at - 1))
  claim every k in 0..64 {
    has_bit(piece_starts(kinds, previous), k) == plain_scan.starts_piece(source, at + k)
  } by {
    prove kinds.is_right(k, source, at + k)
    prove if k > 0 { kinds.is_right(k - 1, source, at + k - 1) }
  }
}

proof fn edges_are_plain(
  kinds: Kinds,
  previous: Kinds,
  source: [u8],
  at: Size,
  in_identifier: Bool,
) {
  require kinds.describe(source, at) and previous.has_only(63, plain_scan.kind_at(source, at - 1))
  require in_identifier == plain_scan.is_in_identifier(source, at - 1)

  spec inside = identifier_bytes(kinds, previous, in_identifier)
  claim every k in 0..64 {
    has_bit(inside, k) == plain_scan.is_in_identifier(source, at + k)
  } by {
    prove kinds.is_right(k, source, at + k)
    prove if k > 0 { kinds.is_right(k - 1, source, at + k - 1) }
    unfold plain_scan.is_in_identifier(source, at + k)
  }
}

inline fn kinds_at(source: [u8], at: Int, previous: Kinds) -> Kinds {
  require 0 <= at <= source.size
  proved require previous.has_only(63, plain_scan.kind_at(source, at - 1))
  claim result.describe(source, at)

  if at + block_size < source.size {
    window = source[at..at + block_size + 1]
    if is_ascii(window) {
      proof ascii_kinds_are_plain(window, source, at)
      return ascii_kinds(window)
    }
  } else {
    var padded = [u8(0); block_size + 1]
    padded[..source.size - at].copy_from(source[at..])
    if is_ascii(padded) {
      proof ascii_kinds_are_plain(padded, source, at)
      return ascii_kinds(padded)
    }
  }

  decoded_kinds(source, at, previous.last_letter())
}

proof fn ascii_kinds_are_plain(window: [u8], source: [u8], at: Size) {
  require window.size == block_size + 1 and source.size <= 1 << 48
  require every k, byte in window { byte < 0x80 and byte == (source.get(at + k) else 0) }
  claim every k in 0..64 { ascii_kinds(window).is_right(k, source, at + k) } by {
    plain_scan.ascii_kind(source, at + k)
    plain_scan.ascii_kind(source, at + k + 1)
  }
}

inline fn is_ascii(window: [u8]) -> Bool {
  require window.size == block_size + 1
  claim if result {
    every byte in window { byte < 0x80 }
  }

  masks.bitmask_x64(k => window[k] >= 0x80) == 0 and window[block_size] < 0x80
}

// `window` is a block and the byte after it.
inline fn ascii_kinds(window: [u8]) -> Kinds {
  require window.size == block_size + 1
  claim every k in 0..64 {
    has_bit(result.upper, k) == ('A' <= window[k] <= 'Z')
      and has_bit(result.lower, k) == ('a' <= window[k] <= 'z')
      and not has_bit(result.caseless, k)
      and has_bit(result.digit, k) == ('0' <= window[k] <= '9')
      and has_bit(result.underscore, k) == (window[k] == '_')
      and has_bit(result.before_lower, k) == ('a' <= window[k + 1] <= 'z')
  }

  lower = masks.bitmask_x64(k => window[k] -% 'a' < 26)
  Kinds {
    upper: masks.bitmask_x64(k => window[k] -% 'A' < 26),
    lower,
    digit: masks.bitmask_x64(k => window[k] -% '0' < 10),
    underscore: masks.bitmask_x64(k => window[k] == '_'),
    before_lower: (lower >> 1) | if window[block_size] -% 'a' < 26 { u64(1) << 63 } else { 0 },
  }
}

// Fills in the masks a character at a time, for a block that isn't all ASCII. `before` is the kind
// of the byte before the block, if that's in a letter.
fn decoded_kinds(source: [u8], at: Size, before: Kind) -> Kinds {
  require at <= source.size
  spec plain_before = plain_scan.kind_at(source, at - 1)
  proved require before == if plain_before.is_letter() { plain_before } else { :other }
  claim result.describe(source, at)

  proof if at < source.size and plain_scan.char_start(source, at) < at {
    plain_scan.kind_inside_char(source, at)
  }

  var kinds = Kinds {}, kind = before, next = first_boundary(source, at)
  for k in 0..min(block_size, source.size - at) {
    invariant kind == if k == 0 { before } else { plain_scan.kind_at(source, at + k - 1) }
    invariant next == next_boundary(source, at + k)
    invariant every done in 0..k { kinds.is_right(done, source, at + done) }
    invariant every later in k..64 {
      kinds.has_only(later, :other) and not has_bit(kinds.before_lower, later)
    }

    proof plain_scan.is_in_its_char(source, at + k)

    var is_before_lower = false
    if at + k == next {
      (c, size) = char_at(source, next)
      kind = kind_of(c, kind)
      next += size
      is_before_lower = kind is :upper and not is_mark(c) and is_lower_at(source, next)
    }

    prove kind == plain_scan.kind_at(source, at + k)
    kinds.add(k, kind, is_before_lower)
  }

  kinds
}

// Sets bit `k` of the masks that a byte belongs in.
inline fn Kinds.add(edit self, k: Int, kind: Kind, is_before_lower: Bool) {
  require 0 <= k < 64
  claim every j in 0..64 {
    has_bit(@upper, j) == (has_bit(old @upper, j) or (j == k and kind is :upper))
      and has_bit(@lower, j) == (has_bit(old @lower, j) or (j == k and kind is :lower))
      and has_bit(@caseless, j) == (has_bit(old @caseless, j) or (j == k and kind is :caseless))
      and has_bit(@digit, j) == (has_bit(old @digit, j) or (j == k and kind is :digit))
      and has_bit(@underscore, j)
        == (has_bit(old @underscore, j) or (j == k and kind is :underscore))
      and has_bit(@before_lower, j)
        == (has_bit(old @before_lower, j) or (j == k and is_before_lower))
  }

  bit = u64(1) << k
  if is_before_lower { @before_lower |= bit }
  match kind {
    :upper => @upper |= bit
    :lower => @lower |= bit
    :caseless => @caseless |= bit
    :digit => @digit |= bit
    :underscore => @underscore |= bit
    :other => {}
  }
}

// Returns a character and its size. A byte that isn't valid UTF-8 is read as a space, so that it
// separates identifiers. So is the end of the source.
fn char_at(source: [u8], at: Int) -> (Char, Size) {
  claim result.0 == plain_scan.char_at(source, at) and result.1 == plain_scan.size_at(source, at)
  claim result.0 == ' ' or 0 <= at <= source.size - result.1

  source.decode_char(at) else (Char(' '), 1)
}

spec fn next_boundary(source: [u8], at: Int) -> Int {
  start = plain_scan.char_start(source, at)
  if start == at { at } else { start + plain_scan.size_at(source, start) }
}

// Returns `at`, or the end of the character that it's in the middle of.
fn first_boundary(source: [u8], at: Size) -> Int {
  claim result == next_boundary(source, at)

  for start in at - 3..at {
    if source.decode_char(start) is some((_, size)) and start + size > at {
      proof plain_scan.valid_char_is_read(source, start, at)
      return start + size
    }
  }

  at
}

// Whether the first character from `at` on that isn't a mark is a lowercase letter.
fn is_lower_at(source: [u8], at: Int) -> Bool {
  claim result == plain_scan.is_lower_from(source, at)

  var next = at
  loop {
    invariant plain_scan.is_lower_from(source, next) == plain_scan.is_lower_from(source, at)

    (c, size) = char_at(source, next)
    if not is_mark(c) { return kind_of(c) is :lower }
    next += size
  }
}

inline fn Kinds.last_letter(self) -> Kind {
  if (@upper >> 63) == 1 { return :upper }
  if (@lower >> 63) == 1 { return :lower }
  if (@caseless >> 63) == 1 { :caseless } else { :other }
}

// The bytes that an identifier or a number can be made of.
inline fn Kinds.named(self) -> u64 { @upper | @lower | @caseless | @digit | @underscore }

// Returns the bytes that come just after those of `mask`, or after the previous block's last.
inline fn after(mask: u64, previous: u64) -> u64 {
  claim every k in 0..64 { has_bit(result, k) == follows(mask, previous, k) }

  (mask <<% 1) | (previous >> 63)
}

spec fn follows(mask: u64, previous: u64, k: Int) -> Bool {
  if k == 0 { has_bit(previous, 63) } else { has_bit(mask, k - 1) }
}

// Returns the bytes that are in an identifier. That leaves out the runs that begin with a digit,
// such as 0xFF and 10px. `in_identifier` says whether the previous block ended in one.
inline fn identifier_bytes(kinds: Kinds, previous: Kinds, in_identifier: Bool) -> u64 {
  // A byte is in an identifier if it continues one, or starts a run and isn't a digit.
  claim every k in 0..64 {
    has_bit(result, k)
      == (has_bit(kinds.named(), k)
        and if follows(kinds.named(), previous.named(), k) {
          if k == 0 { in_identifier } else { has_bit(result, k - 1) }
        } else {
          not has_bit(kinds.digit, k)
        })
  } by bits

  run_starts = kinds.named() & ~after(kinds.named(), previous.named())
  continued_number = if in_identifier { 0 } else { kinds.named() & (previous.named() >> 63) }

  // Adding a run's first bit to it carries through the whole run, and clears it.
  (kinds.named() +% ((run_starts & kinds.digit) | continued_number)) & kinds.named()
}

inline fn piece_starts(kinds: Kinds, previous: Kinds) -> u64 {
  cased = kinds.upper | kinds.lower
  changes = (cased ^ after(cased, previous.upper | previous.lower))
    | (kinds.caseless ^ after(kinds.caseless, previous.caseless))
    | (kinds.digit ^ after(kinds.digit, previous.digit))
    | (kinds.underscore ^ after(kinds.underscore, previous.underscore))

  // A capital starts a word after a lowercase letter (parse|HTTP), or before one (HTTP|Header).
  changes | (kinds.upper & (after(kinds.lower, previous.lower) | kinds.before_lower))
}
