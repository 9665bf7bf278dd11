// Finds identifiers and word breaks 64 bytes at a time. Each mask has a bit for every byte of a
// block, and the first byte has the lowest.

import masks

pub const block_size = 64

// What the scanner keeps of a block.
pub data Block {
  edges: u64,   // The first byte of each identifier, and the first byte after it.
  breaks: u64,  // The first byte of each piece.
}

// The bytes of each kind in a block.
data Kinds {
  upper: u64 = 0,
  lower: u64 = 0,
  digit: u64 = 0,
  underscore: u64 = 0,
  before_lower: u64 = 0,  // The characters that a lowercase letter follows.
}

// Returns the blocks of `source`. The last one is never full, so that an identifier at the very
// end has a bit for its second edge.
pub simd fn of(source: [u8]) -> List<Block> {
  var blocks = List<Block>(), previous = Kinds {}, in_identifier = false
  blocks.reserve_exact(source.size / block_size + 1)
  for index in 0..source.size / block_size + 1 {
    kinds = kinds_at(source, index * block_size)
    inside = identifier_bytes(kinds, previous, in_identifier)
    edges = inside ^ ((inside <<% 1) | if in_identifier { 1 } else { 0 })
    blocks.push(Block { edges, breaks: piece_starts(kinds, previous) })
    previous = kinds
    in_identifier = (inside >> 63) == 1
  }

  blocks
}

inline fn kinds_at(source: [u8], at: Int) -> Kinds {
  require 0 <= at <= source.size

  if at + block_size < source.size { return ascii_kinds(source[at..at + block_size + 1]) }

  var padded = [u8(0); block_size + 1]
  padded[..source.size - at].copy_from(source[at..])
  ascii_kinds(padded)
}

// `window` is a block and the byte after it.
inline fn ascii_kinds(window: [u8]) -> Kinds {
  require window.size == block_size + 1

  lower = masks.bitmask_x64(k => window[k] -% 'a' < 26)
  Kinds {
    upper: masks.bitmask_x64(k => window[k] -% 'A' < 26),
    lower,
    digit: masks.bitmask_x64(k => window[k] -% '0' < 10),
    underscore: masks.bitmask_x64(k => window[k] == '_'),
    before_lower: (lower >> 1) | if window[block_size] -% 'a' < 26 { u64(1) << 63 } else { 0 },
  }
}

// The bytes that an identifier or a number can be made of.
inline fn Kinds.named(self) -> u64 { @upper | @lower | @digit | @underscore }

// Returns the bytes that come just after those of `mask`, or after the previous block's last.
inline fn after(mask: u64, previous: u64) -> u64 { (mask <<% 1) | (previous >> 63) }

// Returns the bytes that are in an identifier. That leaves out the runs that begin with a digit,
// such as 0xFF and 10px. `in_identifier` says whether the previous block ended in one.
inline fn identifier_bytes(kinds: Kinds, previous: Kinds, in_identifier: Bool) -> u64 {
  run_starts = kinds.named() & ~after(kinds.named(), previous.named())
  continued_number = if in_identifier { 0 } else { kinds.named() & (previous.named() >> 63) }

  // Adding a run's first bit to it carries through the whole run, and clears it.
  (kinds.named() +% ((run_starts & kinds.digit) | continued_number)) & kinds.named()
}

inline fn piece_starts(kinds: Kinds, previous: Kinds) -> u64 {
  letter = kinds.upper | kinds.lower
  changes = (letter ^ after(letter, previous.upper | previous.lower))
    | (kinds.digit ^ after(kinds.digit, previous.digit))
    | (kinds.underscore ^ after(kinds.underscore, previous.underscore))

  // A capital starts a word after a lowercase letter (parse|HTTP), or before one (HTTP|Header).
  changes | (kinds.upper & (after(kinds.lower, previous.lower) | kinds.before_lower))
}
