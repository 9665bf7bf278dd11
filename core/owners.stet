// Lists the identifiers that have each word, with a sketch of the words around it.
//
// In encoded data, every short word has many owners, and few of those have any one neighbor. So
// pairs of short words get lists too, which they share by a hash.

import ./lexicon { Word }
import ./limits { too_large }
import ./project { Id }
import ./wording { Wording }

pub type Side = before | after

// This many owners are tested at once, so the list has that many to spare.
pub const lane_count = 16

// A word's list has the word's number, and the lists for pairs come after those.
pub type OwnerList = Size

const longest_paired = 3
const words_per_pair_list = 8

type IdBits = Int where 0 <= it <= 32

pub type Owners {
  // Each list's owners in turn. An item has an identifier's number in its low bits. The others are
  // a Bloom filter of the words that come before and after this one there, or a pair's first, so a
  // search can rule out most owners without reading their words.
  pub readonly items: List<u64>,
  // Where each list's items begin, and then where the last one's end.
  pub readonly firsts: List<Size>,
  id_bits: IdBits,
}

pub spec fn Owners.are_for(self, wording: Wording) -> Bool {
  @firsts.size == list_count(wording) + 1
    and (every first in @firsts { first + lane_count <= @items.size })
    and every item in @items {
      item & id_mask(@id_bits) < wording.size() or @firsts.all(first => first == 0)
    }
}

inline fn pair_list_count(wording: Wording) -> Size {
  wording.word_count() / words_per_pair_list + 1
}

inline fn list_count(wording: Wording) -> Size { wording.names.size() + pair_list_count(wording) }

inline fn is_short(wording: Wording, word: Word) -> Bool {
  word < wording.names.size() and wording.names.texts.bytes_at(word).size <= longest_paired
}

// Returns a list that has the owners of two neighbors. It's the first one's unless both are short.
inline fn pair_list(wording: Wording, first: Word, second: Word) -> OwnerList {
  claim result == first or result < list_count(wording)

  if not (is_short(wording, first) and is_short(wording, second)) { return first }
  hash = hash_of((u64(first) << 32) | u64(second)) >> 32
  wording.names.size() + Size(hash) % pair_list_count(wording)
}

// An identifier is in two lists for each of its words: the word's, and then the one for it and the
// next. This returns list `k`.
inline fn list_at(wording: Wording, words: [Word], k: Size) -> OwnerList {
  require k < 2 * words.size

  word = words[k / 2]
  if k % 2 == 1 and words.get(k / 2 + 1) is some(next) {
    pair_list(wording, word, next)
  } else {
    word
  }
}

// Whether a list is among the first `count` that an identifier is in.
spec fn is_listed(wording: Wording, id: Int, list: Int, count: Int) -> Bool {
  words = wording.written(id)
  0 <= id < wording.size()
    and any k in 0..min(count, 2 * words.size) { list_at(wording, words, k) == list }
}

// How many of the first `count` identifiers are in a list.
spec fn owners_of(wording: Wording, list: Int, count: Int) -> Int {
  claim 0 <= result <= max(count, 0)

  if count <= 0 { return 0 }
  owners_of(wording, list, count - 1)
    + Int(is_listed(wording, count - 1, list, 2 * wording.written(count - 1).size))
}

// How many items the lists before this one have.
spec fn first_of(wording: Wording, list: Int) -> Int {
  claim result >= 0 and if wording.size() == 0 { result == 0 }

  if list <= 0 {
    0
  } else {
    first_of(wording, list - 1) + owners_of(wording, list - 1, wording.size())
  }
}

proof fn items_fit(wording: Wording, list: Int, count: Int) {
  require 0 <= list < list_count(wording) and 0 <= count <= wording.size()
  claim first_of(wording, list) + owners_of(wording, list, count)
    <= first_of(wording, list_count(wording))
}

// Returns where each list's items begin, one place late, and then where the last one's end.
fn firsts_in(wording: Wording) -> List<Size> {
  claim result.size == list_count(wording) + 2
  claim every i, first in result { first == first_of(wording, i - 1) }

  var firsts = List<Size>.filled(list_count(wording) + 2, 0)
  var latest = List<Size>.filled(list_count(wording), 0)
  for id in 0..wording.size() {
    invariant firsts[0] == 0 and firsts[1] == 0

    words = wording.words_in(id)
    for k in 0..2 * words.size {
      invariant every each, seen in latest {
        seen <= id + 1
          and (seen == id + 1) == is_listed(wording, id, each, k)
          and firsts[each + 2] == owners_of(wording, each, id) + Int(seen == id + 1)
      }

      list = list_at(wording, words, k)
      firsts[list + 2] += Int(latest[list] != id + 1)
      latest[list] = id + 1
    }
  }

  for i in 2..firsts.size {
    invariant every k, first in firsts {
      first
        == if k < i { first_of(wording, k - 1) } else { owners_of(wording, k - 2, wording.size()) }
    }

    firsts[i] = Size.of(firsts[i] + firsts[i - 1]) else too_large()
  }

  firsts
}

pub fn Owners.new(wording: Wording) -> Owners {
  claim result.are_for(wording)

  // A list's place is kept in the next one's item of `firsts`, which leaves that right at the end.
  var firsts = firsts_in(wording)
  count = firsts[firsts.size - 1]
  firsts.truncate(firsts.size - 1)

  id_bits: IdBits = wording.size().bit_width()
  var items = List<u64>.filled(count + lane_count, 0), afters = List<u64>()
  var latest = List<Size>.filled(list_count(wording), 0)
  for id in 0..wording.size() {
    invariant firsts[0] == 0 and every item in items { item & id_mask(id_bits) <= id }

    invariant every each, seen in latest {
      seen <= id and firsts[each + 1] == first_of(wording, each) + owners_of(wording, each, id)
    }

    if id + 4 < wording.size() {
      later = wording.words_in(id + 4)
      for k in 0..2 * later.size {
        list = list_at(wording, later, k)
        latest.prefetch(list)
        items.prefetch(firsts[list + 1])
      }
    }

    words = wording.words_in(id)
    afters.grow_to(words.size, 0)
    afters[words.size - 1] = 0
    for i in reverse 1..words.size {
      afters[i - 1] = afters[i] | bits_of(words[i], :after, id_bits)
    }

    var befores: u64 = 0
    for k in 0..2 * words.size {
      invariant firsts[0] == 0 and every item in items { item & id_mask(id_bits) <= id }
      invariant every each, seen in latest {
        seen <= id + 1
          and (seen == id + 1) == is_listed(wording, id, each, k)
          and firsts[each + 1]
            == first_of(wording, each) + owners_of(wording, each, id) + Int(seen == id + 1)
      }

      list = list_at(wording, words, k)
      proof items_fit(wording, list, id + 1)
      firsts[list + 1] += Int(latest[list] != id + 1)
      latest[list] = id + 1
      at = firsts[list + 1] - 1
      items[at] = item_of(items[at] | befores | afters[k / 2], id, id_bits)
      if k % 2 == 1 { befores |= bits_of(words[k / 2], :before, id_bits) }
    }
  }

  Owners { items, firsts, id_bits }
}

inline fn id_mask(id_bits: IdBits) -> u64 { (u64(1) << id_bits) - 1 }

inline fn item_of(sketch: u64, id: Id, id_bits: IdBits) -> u64 {
  proved require id >> id_bits == 0
  claim result & id_mask(id_bits) == id

  (sketch & ~id_mask(id_bits)) | u64(id)
}

// Returns the bits that an item has if `word` is on that side of its own.
pub inline fn Owners.bits_of(self, word: Word, side: Side) -> u64 { bits_of(word, side, @id_bits) }

inline fn bits_of(word: Word, side: Side, id_bits: IdBits) -> u64 {
  hash = hash_of(2 * u64(word) + u64(Int(side)) + 1)
  var bits: u64 = 0
  for k in 0..3 {
    place = (((hash >> (16 + 16 * k)) & 0xffff) * u64(64 - id_bits)) >> 16
    bits |= (u64(1) << 63) >> Int(place)
  }

  bits
}

inline fn hash_of(number: u64) -> u64 {
  product = number *% 0x9e37_79b9_7f4a_7c15
  (product ^ (product >> 29)) *% 0xbf58_476d_1ce4_e5b9
}

pub inline fn Owners.id_of(self, item: u64) -> Id { Id(item & id_mask(@id_bits)) }

pub inline fn Owners.count(self, list: OwnerList) -> Int {
  require list + 1 < @firsts.size

  @firsts[list + 1] - @firsts[list]
}

// Returns a short list that has all the owners of a word, or of two neighbors.
internal inline fn Owners.list_for(
  self,
  wording: Wording,
  first: Word,
  second: Word?,
) -> OwnerList {
  proved require @are_for(wording) and first < wording.names.size()
  proved require if second is some(next) { next < wording.names.size() }
  claim result + 1 < @firsts.size

  next = second else return first
  rarer = if @count(next) < @count(first) { next } else { first }
  if @count(rarer) <= lane_count { return rarer }

  pair = pair_list(wording, first, next)
  if @count(pair) < @count(rarer) { pair } else { rarer }
}
