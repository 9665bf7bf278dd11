// Finds the groups of an index that share a key, as in sounds.stet, with an identifier from outside
// it. The two have different numbers for their words, so these keys are hashes of text.

import arrays
import parallel
import sorted/numbers
import ./index { Index }
import ./lexicon { Word, are_below }
import ./names { hash_of }
import ./project { Id }
import ./sounds
import ./wording { Wording }

// Each item has a key in its high half, and in its low half the first member of a group that has
// it.
pub type SoundKeys { items: List<u64> }

pub fn SoundKeys.new(index: Index) -> SoundKeys {
  by_owner = parallel.filled_by(index.size(), id => {
    owner = index.groups.first_with(id)
    arrays.map(keys_of(index.dictionary.wording, id), key => item_of(key, owner))
  })

  var items = List<u64>()
  items.reserve_exact(4 * by_owner.size)
  for four in by_owner { items.extend(four) }
  numbers.sort_u64s(edit items)
  items.dedup()
  items.shrink_to_fit()
  SoundKeys { items }
}

// Returns a member of each group that shares a key with one of `outside`'s identifiers. If hashes
// clash, it returns others too.
pub fn SoundKeys.sharing_with(self, outside: Wording, id: Id) -> List<Id> {
  require id < outside.size()

  var owners = List<Id>()
  for key in keys_of(outside, id) {
    for item in @items[@items.partition_point(each => each < item_of(key, 0))..] {
      if item / half != key { break }
      owners.push(Id(item % half))
    }
  }

  owners
}

const half: u64 = 1 << 32

inline fn item_of(key: u32, owner: Id) -> u64 {
  require owner < half

  u64(key) * half + u64(owner)
}

// An identifier has keys for its letters and for its sounds, as it's written and as it's read out.
fn keys_of(wording: Wording, id: Id) -> [u32; 4] {
  require id < wording.size()

  written = wording.words_in(id)
  var spoken = List<Word>()
  sounds.speak_all(wording, id, edit spoken)
  [
    key_of(wording, written),
    key_of(wording, written.map(word => wording.lexicon.sound_of(word))),
    key_of(wording, spoken),
    key_of(wording, spoken.map(word => wording.lexicon.sound_of(word))),
  ]
}

// Letters that are listed as a sound-alike get the key of the word that stands for their group.
fn key_of(wording: Wording, words: [Word]) -> u32 {
  proved require are_below(words, wording.names.size())

  letters = wording.letters(words)
  sound = wording.lexicon.sound_of_text(letters)
  u32.wrap(hash_of(sound, 0, sound.size))
}
