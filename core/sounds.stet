// Finds the identifiers that sound alike.
//
// They do if they share a key. One key is for those that have the same letters, as "file name" and
// "filename" do, and the other is for those that sound alike word by word. An identifier has both
// keys as it's written, and again with its abbreviations read out, since someone may say either.
//
// Most keys belong to one identifier. So they're sorted by a hash that's made from their words',
// and only those that tie are written out and compared.

import graph { UnionFind }
import sorted/numbers
import ./lexicon { Word }
import ./wording { Wording }

// An owner is an identifier, or a listed sound-alike, which is numbered after those. Listing "a
// lot" with "allot" joins their identifiers by way of these two extra owners.
data Key { owner: Size, is_spoken: Bool, is_by_sounds: Bool }

inline fn Key.bits(self) -> u64 { u64(4 * @owner + 2 * Int(@is_spoken) + Int(@is_by_sounds)) }

inline fn Key.from_bits(bits: u64) -> Key {
  Key { owner: Size(bits >> 2), is_spoken: (bits & 2) != 0, is_by_sounds: (bits & 1) != 0 }
}

// Returns sets of identifiers that sound alike. They may have other numbers too.
pub fn alike(wording: Wording) -> UnionFind {
  key_bits = (u64(1) << (4 * (wording.size() + wording.lexicon.names.size())).bit_width()) - 1
  var items = hashed_keys(wording, key_bits)
  numbers.sort_u64s(edit items)
  var sets = join_equal_keys(wording, items, key_bits)
  for word in 0..wording.lexicon.names.size() {
    _ = sets.union(wording.size() + word, wording.size() + wording.lexicon.sound_of(Word(word)))
  }

  sets
}

const multiplier: u64 = 0x9e37_79b9_7f4a_7c15

// A polynomial hash, so that a text's is the same however it's cut into words. `scale` is what the
// hash of any text before it gets multiplied by.
data Letters { hash: u64, scale: u64 }

fn letters_of(word: [u8]) -> Letters {
  var hash: u64 = 0, scale: u64 = 1
  for byte in word {
    (hash, scale) = ((hash +% u64(byte)) *% multiplier, scale *% multiplier)
  }

  Letters { hash, scale }
}

// Returns each key's `bits`, with a hash of its text above them.
fn hashed_keys(wording: Wording, key_bits: u64) -> List<u64> {
  lexicon = wording.lexicon
  letters = List.filled_by(wording.names.size(), word => letters_of(wording.names.at(word)))
  var items = List<u64>(), spoken = List<Word>()
  for owner in 0..wording.size() {
    written = wording.words_in(owner)
    spoken.clear()
    for word in written { wording.speak(word, edit spoken) }
    for is_spoken in [false, true] {
      if is_spoken and spoken[..] == written { break }

      words = if is_spoken { spoken[..] } else { written }
      var by_letters: u64 = 0, by_sounds: u64 = 1, has_sound_alikes = false
      for word in words {
        by_letters = by_letters *% letters[word].scale +% letters[word].hash
        by_sounds = (by_sounds.rotate_left(23) ^ u64(lexicon.sound_of(word))) *% multiplier
        has_sound_alikes |= lexicon.has_sound_alikes(word)
      }

      items.push((by_letters & ~key_bits) | Key { owner, is_spoken, is_by_sounds: false }.bits())

      // In any other case, whatever shares this key is already joined by its letters.
      if has_sound_alikes and words.size > 1 {
        items.push((by_sounds & ~key_bits) | Key { owner, is_spoken, is_by_sounds: true }.bits())
      }
    }
  }

  for word in 0..lexicon.names.size() {
    if not lexicon.has_sound_alikes(Word(word)) { continue }
    key = Key { owner: wording.size() + word, is_spoken: false, is_by_sounds: false }
    items.push((letters[word].hash & ~key_bits) | key.bits())
  }

  items
}

// `items` are from `hashed_keys`, and sorted.
fn join_equal_keys(wording: Wording, items: [u64], key_bits: u64) -> UnionFind {
  // Each tie is with the first key that has its hash.
  var ties = List<(u64, u64)>(), first = 0
  for i in 1..items.size {
    if (items[i] ^ items[first]) > key_bits {
      first = i
    } else {
      ties.push((items[first] & key_bits, items[i] & key_bits))
    }
  }

  // This keeps the reads of each identifier's words close together.
  ties.sort_by_int(tie => Int(tie.1))
  var sets = UnionFind.new(), clashes = Map<Text, Size>(), text = "", other_text = ""
  for (first_bits, bits) in ties {
    (key, other) = (Key.from_bits(bits), Key.from_bits(first_bits))
    if has_same_words(wording, key, other) {
      _ = sets.union(key.owner, other.owner)
      continue
    }

    write_key(wording, key, edit text)
    write_key(wording, other, edit other_text)
    alike = if text == other_text { other.owner } else { clashes.get_or_insert(text, key.owner) }
    _ = sets.union(key.owner, alike)
  }

  sets
}

// This is the usual reason for a tie, as with fileName and FILE_NAME.
inline fn has_same_words(wording: Wording, a: Key, b: Key) -> Bool {
  (a.bits() & 3) == (b.bits() & 3)
    and max(a.owner, b.owner) < wording.size()
    and wording.words_in(a.owner) == wording.words_in(b.owner)
}

fn write_key(wording: Wording, key: Key, edit text: Text) {
  text.clear()
  if key.owner >= wording.size() {
    text.add(wording.names.at(key.owner - wording.size()))
    return
  }

  for word in wording.words_in(key.owner) {
    if key.is_spoken {
      var spoken = List<Word>()
      wording.speak(word, edit spoken)
      for said in spoken { write_word(wording, key, said, edit text) }
    } else {
      write_word(wording, key, word, edit text)
    }
  }
}

inline fn write_word(wording: Wording, key: Key, word: Word, edit text: Text) {
  if key.is_by_sounds {
    text.add(wording.names.at(wording.lexicon.sound_of(word)))
    text.push(' ')
  } else {
    text.add(wording.names.at(word))
  }
}
