// Finds the identifiers that sound alike.
//
// They do if they share a key. One key is for those that have the same letters, as "file name" and
// "filename" do, and the other is for those that sound alike word by word. An identifier has both
// keys as it's written, and again with its abbreviations read out, since someone may say either.
//
// Most keys belong to one identifier. So they're sorted by a hash that's made from their words',
// and only those that tie are written out and compared.

part sounds_proof

import graph { UnionFind }
import sorted/numbers
import ./groups { are_joined }
import ./lexicon { Word, are_below }
import ./plain_sounds
import ./wording { Wording }

// An owner is an identifier, or a listed sound-alike, which is numbered after those. Listing "a
// lot" with "allot" joins their identifiers by way of these two extra owners.
data Key { owner: Size, is_spoken: Bool, is_by_sounds: Bool }

inline fn Key.bits(self) -> u64 { u64(4 * @owner + 2 * Int(@is_spoken) + Int(@is_by_sounds)) }

inline fn Key.from_bits(bits: u64) -> Key {
  require bits < 1 << 36
  claim result.bits() == bits

  Key { owner: Size(bits >> 2), is_spoken: (bits & 2) != 0, is_by_sounds: (bits & 1) != 0 }
}

// Returns sets of identifiers that sound alike. They may have other numbers too.
pub fn alike(wording: Wording) -> UnionFind {
  claim every a in 0..wording.size(), b in 0..wording.size() {
    if plain_sounds.are_alike(wording, a, b) { are_joined(result, a, b) }
  } by {
    joins_all_alike(result, wording, a, b)
  }

  key_bits = (u64(1) << (4 * (wording.size() + wording.lexicon.names.size())).bit_width()) - 1
  var items = hashed_keys(wording, key_bits)
  spec unsorted = items
  numbers.sort_u64s(edit items)
  prove every key: Key {
    if key.is_in(unsorted, wording, key_bits) { key.is_in(items, wording, key_bits) }
  }

  var sets = join_equal_keys(wording, items, key_bits)
  for word in 0..wording.lexicon.names.size() {
    _ = sets.union(wording.size() + word, wording.size() + wording.lexicon.sound_of(Word(word)))
  }

  sets
}

const multiplier: u64 = 0x9e37_79b9_7f4a_7c15

// A polynomial hash, so that a text's is the same however it's cut into words. `scale` is what the
// hash of any text before it gets multiplied by.
data Letters { hash: u64, scale: u64 }

fn letters_of(word: [u8]) -> Letters {
  claim result == Letters { hash: hash_of_letters(word), scale: scale_of(word.size) }

  var hash: u64 = 0, scale: u64 = 1
  for byte in word {
    (hash, scale) = ((hash +% u64(byte)) *% multiplier, scale *% multiplier)
  }

  Letters { hash, scale }
}

spec fn are_letters_of(letters: [Letters], wording: Wording) -> Bool {
  letters.size == wording.names.size() and every word, each in letters {
    each.hash == hash_of_letters(wording.names.texts.text(word))
      and each.scale == scale_of(wording.names.texts.text(word).size)
  }
}

// Returns each key's `bits`, with a hash of its text above them.
fn hashed_keys(wording: Wording, key_bits: u64) -> List<u64> {
  proved require is_key_mask(key_bits, wording)
  claim are_keys(result, wording, key_bits)
  claim has_keys(result, wording, key_bits, 4 * owner_count(wording))

  lexicon = wording.lexicon
  letters = List.filled_by(wording.names.size(), word => letters_of(wording.names.at(word)))
  prove are_letters_of(letters, wording)
  var items = List<u64>(), spoken = List<Word>()
  for owner in 0..wording.size() {
    written = wording.words_in(owner)
    add_keys(edit items, wording, letters, key_bits, owner, is_spoken: false, written)
    speak_all(wording, owner, edit spoken)
    if spoken[..] != written {
      add_keys(edit items, wording, letters, key_bits, owner, is_spoken: true, spoken)
    }
  }

  for word in 0..lexicon.names.size() {
    invariant are_keys(items, wording, key_bits)
    invariant has_keys(items, wording, key_bits, 4 * (wording.size() + word))

    if not lexicon.has_sound_alikes(Word(word)) { continue }
    key = Key { owner: wording.size() + word, is_spoken: false, is_by_sounds: false }
    add_key(edit items, wording, key_bits, key, letters[word].hash)
  }

  items
}

pub inline fn speak_all(wording: Wording, id: Size, edit spoken: List<Word>) {
  require id < wording.size()
  claim spoken == plain_sounds.spoken(wording, id) and are_below(spoken, wording.names.size())

  spoken.clear()
  written = wording.words_in(id)
  for i, word in written {
    invariant spoken == written[..i].flat_map(each => wording.said_for(each))

    wording.speak(word, edit spoken)
  }
}

// Adds the keys for one way to say an identifier, which is `words`.
inline fn add_keys(
  edit items: List<u64>,
  wording: Wording,
  letters: [Letters],
  key_bits: u64,
  owner: Size,
  is_spoken: Bool,
  words: [Word],
) {
  spec start = 4 * owner + 2 * Int(is_spoken)
  proved require is_key_mask(key_bits, wording) and are_letters_of(letters, wording)
  proved require owner < wording.size() and are_below(words, wording.names.size())
  proved require words == Key { owner, is_spoken, is_by_sounds: false }.words(wording)
  proved require are_keys(items, wording, key_bits) and has_keys(items, wording, key_bits, start)
  claim are_keys(items, wording, key_bits) and has_keys(items, wording, key_bits, start + 2)

  lexicon = wording.lexicon
  var by_letters: u64 = 0, by_sounds: u64 = 1, has_sound_alikes = false
  for i, word in words {
    invariant by_letters == hash_of_letters(plain_sounds.letters(wording, words[..i]))
    invariant by_sounds == hash_of_sounds(plain_sounds.sounds(wording, words[..i]))
    invariant has_sound_alikes == words[..i].any(each => lexicon.has_sound_alikes(each))

    spec done = plain_sounds.letters(wording, words[..i])
    proof hash_of_joined(done, wording.names.texts.text(word))
    prove plain_sounds.sounds(wording, words[..i + 1])[..i]
      == plain_sounds.sounds(wording, words[..i])
    by_letters = by_letters *% letters[word].scale +% letters[word].hash
    by_sounds = (by_sounds.rotate_left(23) ^ u64(lexicon.sound_of(word))) *% multiplier
    has_sound_alikes |= lexicon.has_sound_alikes(word)
  }

  add_key(edit items, wording, key_bits, Key { owner, is_spoken, is_by_sounds: false }, by_letters)

  // In any other case, whatever shares this key is already joined by its letters.
  if has_sound_alikes and words.size > 1 {
    add_key(edit items, wording, key_bits, Key { owner, is_spoken, is_by_sounds: true }, by_sounds)
  }
}

inline fn add_key(edit items: List<u64>, wording: Wording, key_bits: u64, key: Key, hash: u64) {
  proved require is_key_mask(key_bits, wording) and key.owner < owner_count(wording)
  proved require hash == key.hash(wording)
  proved require are_keys(items, wording, key_bits)
    and has_keys(items, wording, key_bits, key.bits())
  claim are_keys(items, wording, key_bits) and has_keys(items, wording, key_bits, key.bits() + 1)

  item = (hash & ~key_bits) | key.bits()
  prove (item & key_bits) == key.bits() and (item ^ hash) <= key_bits
  prove key_in(item & key_bits) == key
  items.push(item)
  prove key.is_in(items, wording, key_bits)
  prove every other: Key {
    if other.is_in(old items, wording, key_bits) { other.is_in(items, wording, key_bits) }
  }
}

// Two keys that have the same hash, of which `first` is the first that does.
data Tie { first: u64, later: u64 }

fn ties_in(items: [u64], key_bits: u64) -> List<Tie> {
  proved require (key_bits & (key_bits +% 1)) == 0
  claim every i, item in items {
    first = first_of_run(items, key_bits, i)
    first == i or result.has(Tie { first: items[first] & key_bits, later: item & key_bits })
  }

  claim every tie in result {
    (any item in items { tie.first == item & key_bits })
      and any item in items { tie.later == item & key_bits }
  }

  var ties = List<Tie>(), first = 0
  if items.is_empty() { return ties }
  for i in 1..items.size {
    invariant first == first_of_run(items, key_bits, i - 1)
      and (items[first] ^ items[i - 1]) <= key_bits

    proof same_hash_carries_over(items[i], items[first], items[i - 1], key_bits)
    if (items[i] ^ items[first]) > key_bits {
      first = i
    } else {
      ties.push(Tie { first: items[first] & key_bits, later: items[i] & key_bits })
    }
  }

  ties
}

// `items` are from `hashed_keys`, and sorted.
fn join_equal_keys(wording: Wording, items: [u64], key_bits: u64) -> UnionFind {
  proved require is_key_mask(key_bits, wording) and are_keys(items, wording, key_bits)
  proved require has_keys(items, wording, key_bits, 4 * owner_count(wording))
  proved require every a in 0..items.size, b in 0..a { items[b] <= items[a] }
  claim joins_keys(result, wording)

  var ties = ties_in(items, key_bits)
  prove every tie in ties { max(tie.first, tie.later) < 4 * owner_count(wording) }

  // This keeps the reads of each identifier's words close together.
  ties.sort_by_int(tie => Int.wrap(tie.later))
  prove every tie in ties { max(tie.first, tie.later) < 4 * owner_count(wording) }
  var sets = UnionFind.new(), clashes = Map<Text, Size>()
  var text = "", first_text = "", spoken = List<Word>()
  for at, tie in ties {
    invariant every _, owner in clashes { owner < owner_count(wording) }
    invariant every done in ties[..at] {
      is_settled(wording, key_in(done.first), key_in(done.later), sets, clashes)
    }

    (key, first) = (Key.from_bits(tie.later), Key.from_bits(tie.first))
    prove key == key_in(tie.later) and first == key_in(tie.first)
    var alike = first.owner
    if not has_same_words(wording, key, first) {
      write_key(wording, key, edit text, edit spoken)
      write_key(wording, first, edit first_text, edit spoken)
      if text != first_text { alike = clashes.get_or_insert(text, key.owner) }
    }

    _ = sets.union(key.owner, alike)
  }

  prove every i in 0..items.size { is_settled_at(i, items, key_bits, wording, sets, clashes) }
  prove every key: Key {
    if key.is_needed(wording) { key.is_in(items, wording, key_bits) }
  }

  prove every a: Key, b: Key {
    if are_same_keys(a, b, wording) { are_joined(sets, a.owner, b.owner) }
  } by {
    settled_keys_are_joined(a, b, items, key_bits, wording, sets, clashes)
  }

  sets
}

// This is the usual reason for a tie, as with fileName and FILE_NAME.
inline fn has_same_words(wording: Wording, a: Key, b: Key) -> Bool {
  claim if result { a.text(wording) == b.text(wording) }

  (a.bits() & 3) == (b.bits() & 3)
    and max(a.owner, b.owner) < wording.size()
    and wording.words_in(a.owner) == wording.words_in(b.owner)
}

// `spoken` is only memory to work in.
fn write_key(wording: Wording, key: Key, edit text: Text, edit spoken: List<Word>) {
  proved require key.owner < owner_count(wording)
  claim text == key.text(wording)

  text.clear()
  if key.owner >= wording.size() {
    text.add(wording.names.at(key.owner - wording.size()))
    return
  }

  if key.is_spoken { speak_all(wording, key.owner, edit spoken) }
  words = if key.is_spoken { spoken[..] } else { wording.words_in(key.owner) }
  for i, word in words {
    invariant text
      == if key.is_by_sounds {
        spaced(wording, plain_sounds.sounds(wording, words[..i]))
      } else {
        plain_sounds.letters(wording, words[..i])
      }

    if key.is_by_sounds {
      text.add(wording.names.at(wording.lexicon.sound_of(word)))
      text.push(' ')
    } else {
      text.add(wording.names.at(word))
    }
  }
}
