// Lists the identifiers that have each word, with a sketch of the words around it.

import ./lexicon { Word }
import ./limits { too_large }
import ./project { Id }
import ./wording { Wording }

pub type Side = before | after

// This many owners are tested at once, so the list has that many to spare.
pub const lane_count = 16

type IdBits = Int where 0 <= it <= 32

pub type Owners {
  // Each word's owners in turn. An item has an identifier's number in its low bits. The others are
  // a Bloom filter of the words that come before and after this one there, so a search can rule out
  // most owners without reading their words.
  pub readonly items: List<u64>,
  // Where each word's items begin, and then where the last one's end.
  pub readonly firsts: List<Size>,
  id_bits: IdBits,
}

pub spec fn Owners.are_for(self, wording: Wording) -> Bool {
  @firsts.size == wording.names.size() + 1
    and (every first in @firsts { first + lane_count <= @items.size })
    and every item in @items {
      item & id_mask(@id_bits) < wording.size() or @firsts.all(first => first == 0)
    }
}

// How many of the first `count` identifiers have a word.
spec fn owners_of(wording: Wording, word: Int, count: Int) -> Int {
  claim 0 <= result <= max(count, 0)

  if count <= 0 { return 0 }
  owners_of(wording, word, count - 1) + Int(wording.written(count - 1).any(each => each == word))
}

// How many items the words before this one have.
spec fn first_of(wording: Wording, word: Int) -> Int {
  claim result >= 0 and if wording.size() == 0 { result == 0 }

  if word <= 0 {
    0
  } else {
    first_of(wording, word - 1) + owners_of(wording, word - 1, wording.size())
  }
}

proof fn items_fit(wording: Wording, word: Int, count: Int) {
  require 0 <= word < wording.names.size() and 0 <= count <= wording.size()
  claim first_of(wording, word) + owners_of(wording, word, count)
    <= first_of(wording, wording.names.size())
}

// Returns where each word's items begin, one place late, and then where the last one's end.
fn firsts_in(wording: Wording) -> List<Size> {
  claim result.size == wording.names.size() + 2
  claim every i, first in result { first == first_of(wording, i - 1) }

  var firsts = List<Size>.filled(wording.names.size() + 2, 0)
  var latest = List<Size>.filled(wording.names.size(), 0)
  for id in 0..wording.size() {
    invariant firsts[0] == 0 and firsts[1] == 0

    words = wording.words_in(id)
    for i, word in words {
      invariant every each, seen in latest {
        seen <= id + 1
          and (seen == id + 1) == words[..i].any(other => other == each)
          and firsts[each + 2] == owners_of(wording, each, id) + Int(seen == id + 1)
      }

      firsts[word + 2] += Int(latest[word] != id + 1)
      latest[word] = id + 1
    }
  }

  for i in 2..firsts.size {
    invariant every k, first in firsts {
      first
        == if k < i { first_of(wording, k - 1) } else { owners_of(wording, k - 2, wording.size()) }
    }

    firsts[i] = Size.of(firsts[i] + firsts[i - 1]) else too_large()
  }

  firsts
}

pub fn Owners.new(wording: Wording) -> Owners {
  claim result.are_for(wording)

  // A word's place is kept in the next one's item of `firsts`, which leaves that right at the end.
  var firsts = firsts_in(wording)
  count = firsts[firsts.size - 1]
  firsts.truncate(firsts.size - 1)

  id_bits: IdBits = wording.size().bit_width()
  var items = List<u64>.filled(count + lane_count, 0), afters = List<u64>()
  var latest = List<Size>.filled(wording.names.size(), 0)
  for id in 0..wording.size() {
    invariant firsts[0] == 0 and every item in items { item & id_mask(id_bits) <= id }

    invariant every each, seen in latest {
      seen <= id and firsts[each + 1] == first_of(wording, each) + owners_of(wording, each, id)
    }

    if id + 4 < wording.size() {
      for word in wording.words_in(id + 4) { items.prefetch(firsts[word + 1]) }
    }

    words = wording.words_in(id)
    afters.grow_to(words.size, 0)
    afters[words.size - 1] = 0
    for i in reverse 1..words.size {
      afters[i - 1] = afters[i] | bits_of(words[i], :after, id_bits)
    }

    var befores: u64 = 0
    for i, word in words {
      invariant firsts[0] == 0 and every item in items { item & id_mask(id_bits) <= id }
      invariant every each, seen in latest {
        seen <= id + 1
          and (seen == id + 1) == words[..i].any(other => other == each)
          and firsts[each + 1]
            == first_of(wording, each) + owners_of(wording, each, id) + Int(seen == id + 1)
      }

      proof items_fit(wording, word, id + 1)
      firsts[word + 1] += Int(latest[word] != id + 1)
      latest[word] = id + 1
      at = firsts[word + 1] - 1
      items[at] = item_of(items[at] | befores | afters[i], id, id_bits)
      befores |= bits_of(word, :before, id_bits)
    }
  }

  Owners { items, firsts, id_bits }
}

inline fn id_mask(id_bits: IdBits) -> u64 { (u64(1) << id_bits) - 1 }

inline fn item_of(sketch: u64, id: Id, id_bits: IdBits) -> u64 {
  proved require id >> id_bits == 0
  claim result & id_mask(id_bits) == id

  (sketch & ~id_mask(id_bits)) | u64(id)
}

// Returns the bits that an item has if `word` is on that side of its own.
pub inline fn Owners.bits_of(self, word: Word, side: Side) -> u64 { bits_of(word, side, @id_bits) }

inline fn bits_of(word: Word, side: Side, id_bits: IdBits) -> u64 {
  product = (2 * u64(word) + u64(Int(side)) + 1) *% 0x9e37_79b9_7f4a_7c15
  hash = (product ^ (product >> 29)) *% 0xbf58_476d_1ce4_e5b9
  var bits: u64 = 0
  for k in 0..3 {
    place = (((hash >> (16 + 16 * k)) & 0xffff) * u64(64 - id_bits)) >> 16
    bits |= (u64(1) << 63) >> Int(place)
  }

  bits
}

pub inline fn Owners.id_of(self, item: u64) -> Id { Id(item & id_mask(@id_bits)) }

pub inline fn Owners.count(self, word: Word) -> Int {
  require word + 1 < @firsts.size

  @firsts[Int(word) + 1] - @firsts[word]
}
