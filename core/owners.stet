// Lists the identifiers that have each word, with a sketch of the words around it.

import ./lexicon { Word }
import ./project { Id }
import ./wording { Wording }

pub type Side = before | after

// This many owners are tested at once, so the list has that many to spare.
pub const lane_count = 16

type IdBits = Int where 0 <= it <= 57

pub type Owners {
  // Each word's owners in turn. An item has an identifier's number in its low bits. The others are
  // a Bloom filter of the words that come before and after this one there, so a search can rule out
  // most owners without reading their words.
  pub readonly items: List<u64>,
  // Where each word's items begin, and then where the last one's end.
  pub readonly firsts: List<Size>,
  id_bits: IdBits,
}

pub fn Owners.new(wording: Wording) -> Owners {
  // A word's place is kept in the next one's item of `firsts`, which leaves that right at the end.
  var firsts = List<Size>.filled(wording.names.size() + 2, 0)
  var latest = List<Size>.filled(wording.names.size(), 0)
  for id in 0..wording.size() {
    for word in wording.words_in(id) {
      firsts[word + 2] += Int(latest[word] != id + 1)
      latest[word] = id + 1
    }
  }

  for i in 1..firsts.size { firsts[i] += firsts[i - 1] }
  count = firsts.pop() else panic("it isn't empty")

  var owners = Owners {
    items: List.filled(count + lane_count, 0),
    firsts,
    id_bits: wording.size().bit_width(),
  }

  var afters = List<u64>()
  latest.fill(0)
  for id in 0..wording.size() {
    if id + 4 < wording.size() {
      for word in wording.words_in(id + 4) { owners.items.prefetch(owners.firsts[word + 1]) }
    }

    words = wording.words_in(id)
    afters.grow_to(words.size, 0)
    afters[words.size - 1] = 0
    for i in reverse 1..words.size { afters[i - 1] = afters[i] | owners.bits_of(words[i], :after) }

    var befores: u64 = 0
    for i, word in words {
      owners.firsts[word + 1] += Int(latest[word] != id + 1)
      latest[word] = id + 1
      owners.items[owners.firsts[word + 1] - 1] |= befores | afters[i] | u64(id)
      befores |= owners.bits_of(word, :before)
    }
  }

  owners
}

// Returns the bits that an item has if `word` is on that side of its own.
pub inline fn Owners.bits_of(self, word: Word, side: Side) -> u64 {
  product = (2 * u64(word) + u64(Int(side)) + 1) *% 0x9e37_79b9_7f4a_7c15
  hash = (product ^ (product >> 29)) *% 0xbf58_476d_1ce4_e5b9
  var bits: u64 = 0
  for k in 0..3 {
    place = (((hash >> (16 + 16 * k)) & 0xffff) * u64(64 - @id_bits)) >> 16
    bits |= (u64(1) << 63) >> Int(place)
  }

  bits
}

pub inline fn Owners.id_of(self, item: u64) -> Id { Id(item & ((u64(1) << @id_bits) - 1)) }

pub inline fn Owners.count(self, word: Word) -> Int { @firsts[word + 1] - @firsts[word] }
