// Finds identifiers and word breaks 64 bytes at a time. Each mask has a bit for every byte of a
// block, and the first byte has the lowest.

import masks
import ./characters { Kind, is_mark, kind_of }

pub const block_size = 64

// What the scanner keeps of a block.
pub data Block {
  edges: u64,   // The first byte of each identifier, and the first byte after it.
  breaks: u64,  // The first byte of each piece.
}

// The bytes of each kind in a block. All the bytes of a character are of the same kind.
data Kinds {
  upper: u64 = 0,
  lower: u64 = 0,
  caseless: u64 = 0,
  digit: u64 = 0,
  underscore: u64 = 0,
  before_lower: u64 = 0,  // Of the capitals, the first byte of each that lowercase follows.
}

// Returns the blocks of `source`. The last one is never full, so that an identifier at the very
// end has a bit for its second edge.
pub simd fn of(source: [u8]) -> List<Block> {
  var blocks = List<Block>(), previous = Kinds {}, in_identifier = false
  blocks.reserve_exact(source.size / block_size + 1)
  for index in 0..source.size / block_size + 1 {
    kinds = kinds_at(source, index * block_size, previous)
    inside = identifier_bytes(kinds, previous, in_identifier)
    edges = inside ^ ((inside <<% 1) | if in_identifier { 1 } else { 0 })
    blocks.push(Block { edges, breaks: piece_starts(kinds, previous) })
    previous = kinds
    in_identifier = (inside >> 63) == 1
  }

  blocks
}

inline fn kinds_at(source: [u8], at: Int, previous: Kinds) -> Kinds {
  require 0 <= at <= source.size

  if at + block_size < source.size {
    window = source[at..at + block_size + 1]
    if is_ascii(window) { return ascii_kinds(window) }
  } else {
    var padded = [u8(0); block_size + 1]
    padded[..source.size - at].copy_from(source[at..])
    if is_ascii(padded) { return ascii_kinds(padded) }
  }

  decoded_kinds(source, at, previous.last_letter())
}

inline fn is_ascii(window: [u8]) -> Bool {
  require window.size == block_size + 1

  masks.bitmask_x64(k => window[k] >= 0x80) == 0 and window[block_size] < 0x80
}

// `window` is a block and the byte after it.
inline fn ascii_kinds(window: [u8]) -> Kinds {
  require window.size == block_size + 1

  lower = masks.bitmask_x64(k => window[k] -% 'a' < 26)
  Kinds {
    upper: masks.bitmask_x64(k => window[k] -% 'A' < 26),
    lower,
    digit: masks.bitmask_x64(k => window[k] -% '0' < 10),
    underscore: masks.bitmask_x64(k => window[k] == '_'),
    before_lower: (lower >> 1) | if window[block_size] -% 'a' < 26 { u64(1) << 63 } else { 0 },
  }
}

// Fills in the masks a character at a time, for a block that isn't all ASCII. `before` is the kind
// of the byte before the block, if that's in a letter.
fn decoded_kinds(source: [u8], at: Size, before: Kind) -> Kinds {
  var kinds = Kinds {}, kind = before, next = first_boundary(source, at)
  for k in 0..min(block_size, source.size - at) {
    bit = u64(1) << k
    if at + k == next {
      (c, size) = char_at(source, next)
      kind = kind_of(c, kind)
      next += size
      if kind is :upper and not is_mark(c) and is_lower_at(source, next) {
        kinds.before_lower |= bit
      }
    }

    match kind {
      :upper => kinds.upper |= bit
      :lower => kinds.lower |= bit
      :caseless => kinds.caseless |= bit
      :digit => kinds.digit |= bit
      :underscore => kinds.underscore |= bit
      :other => {}
    }
  }

  kinds
}

// Returns a character and its size. A byte that isn't valid UTF-8 is read as a space, so that it
// separates identifiers. So is the end of the source.
fn char_at(source: [u8], at: Int) -> (Char, Size) { source.decode_char(at) else (Char(' '), 1) }

// Returns `at`, or the end of the character that it's in the middle of.
fn first_boundary(source: [u8], at: Size) -> Int {
  for start in at - 3..at {
    if source.decode_char(start) is some((_, size)) and start + size > at { return start + size }
  }

  at
}

// Whether the first character from `at` on that isn't a mark is a lowercase letter.
fn is_lower_at(source: [u8], at: Int) -> Bool {
  var next = at
  loop {
    (c, size) = char_at(source, next)
    if not is_mark(c) { return kind_of(c) is :lower }
    next += size
  }
}

inline fn Kinds.last_letter(self) -> Kind {
  if (@upper >> 63) == 1 { return :upper }
  if (@lower >> 63) == 1 { return :lower }
  if (@caseless >> 63) == 1 { :caseless } else { :other }
}

// The bytes that an identifier or a number can be made of.
inline fn Kinds.named(self) -> u64 { @upper | @lower | @caseless | @digit | @underscore }

// Returns the bytes that come just after those of `mask`, or after the previous block's last.
inline fn after(mask: u64, previous: u64) -> u64 { (mask <<% 1) | (previous >> 63) }

spec fn follows(mask: u64, previous: u64, k: Int) -> Bool {
  if k == 0 { has_bit(previous, 63) } else { has_bit(mask, k - 1) }
}

// Returns the bytes that are in an identifier. That leaves out the runs that begin with a digit,
// such as 0xFF and 10px. `in_identifier` says whether the previous block ended in one.
inline fn identifier_bytes(kinds: Kinds, previous: Kinds, in_identifier: Bool) -> u64 {
  // A byte is in an identifier if it continues one, or starts a run and isn't a digit.
  claim every k in 0..64 {
    has_bit(result, k)
      == (has_bit(kinds.named(), k)
        and if follows(kinds.named(), previous.named(), k) {
          if k == 0 { in_identifier } else { has_bit(result, k - 1) }
        } else {
          not has_bit(kinds.digit, k)
        })
  } by bits

  run_starts = kinds.named() & ~after(kinds.named(), previous.named())
  continued_number = if in_identifier { 0 } else { kinds.named() & (previous.named() >> 63) }

  // Adding a run's first bit to it carries through the whole run, and clears it.
  (kinds.named() +% ((run_starts & kinds.digit) | continued_number)) & kinds.named()
}

inline fn piece_starts(kinds: Kinds, previous: Kinds) -> u64 {
  cased = kinds.upper | kinds.lower
  changes = (cased ^ after(cased, previous.upper | previous.lower))
    | (kinds.caseless ^ after(kinds.caseless, previous.caseless))
    | (kinds.digit ^ after(kinds.digit, previous.digit))
    | (kinds.underscore ^ after(kinds.underscore, previous.underscore))

  // A capital starts a word after a lowercase letter (parse|HTTP), or before one (HTTP|Header).
  changes | (kinds.upper & (after(kinds.lower, previous.lower) | kinds.before_lower))
}
