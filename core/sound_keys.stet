// Finds the groups of an index that share a key, as in sounds.stet, with an identifier from outside
// it. The two have different numbers for their words, so these keys are hashes of text.

import parallel
import sorted/numbers
import ./index { Index }
import ./lexicon { Word, are_below, same_plain_sound }
import ./names { hash_of, plain_hash }
import ./plain_sounds { are_alike_across, are_said_alike_across }
import ./project { Id }
import ./sounds
import ./wording { Wording }

// Each item has a key in its high half, and in its low half the first member of a group that has
// it.
pub type SoundKeys { items: List<u64> }

pub spec fn SoundKeys.are_for(self, index: Index) -> Bool {
  opaque

  (every i in 0..@items.size, j in 0..i { @items[j] <= @items[i] })
    and (every item in @items { item % half < index.size() })
    and every id in 0..index.size(), key in plain_keys(index.dictionary.wording, id) {
      @items.has(item_of(key, index.groups.first_with(id)))
    }
}

pub fn SoundKeys.new(index: Index) -> SoundKeys {
  claim result.are_for(index)

  keys = parallel.filled_by(index.size(), id => keys_of(index.dictionary.wording, id))
  var items = List<u64>()
  items.reserve_exact(4 * keys.size)
  for id in 0..index.size() {
    invariant every item in items { item % half < index.size() }
    invariant every done in 0..id, key in keys[done] {
      items.has(item_of(key, index.groups.first_with(done)))
    }

    for key in keys[id] { items.push(item_of(key, index.groups.first_with(id))) }
  }

  // These steps keep an importer's proof quick.
  spec unsorted = items
  numbers.sort_u64s(edit items)
  items.dedup()
  items.shrink_to_fit()
  prove every item: u64 { items.has(item) == unsorted.has(item) }
  prove every i in 0..items.size, j in 0..i { items[j] <= items[i] }
  prove every id in 0..index.size() { keys[id][..] == plain_keys(index.dictionary.wording, id) }
  SoundKeys { items }
}

// Returns a member of each group that shares a key with one of `outside`'s identifiers. If hashes
// clash, it returns others too.
internal fn SoundKeys.sharing_with(self, index: Index, outside: Wording) -> List<Id> {
  spec inside = index.dictionary.wording
  proved require @are_for(index) and identical(inside.lexicon, outside.lexicon)
  claim every id in result { id < index.size() }
  claim every a in 0..index.size(), b in 0..outside.size() {
    if are_alike_across(inside, a, outside, b) { result.has(index.groups.first_with(a)) }
  } by {
    alike_share_a_key(inside, a, outside, b)
  }

  var owners = List<Id>()
  for id in 0..outside.size() {
    invariant every done in 0..id, key in plain_keys(outside, done) { @are_among(key, owners) }

    for key in keys_of(outside, id) { owners.append(@owners_of(key, index)) }
  }

  owners
}

// Whether all of a key's owners are among these.
spec fn SoundKeys.are_among(self, key: u32, owners: [Id]) -> Bool {
  every item in @items {
    if item / half == key { owners.has(Id(item % half)) }
  }
}

fn SoundKeys.owners_of(self, key: u32, index: Index) -> List<Id> {
  proved require @are_for(index)
  claim @are_among(key, result) and every id in result { id < index.size() }

  start = @items.partition_point(item => item / half < key)
  end = @items.partition_point(item => item / half <= key)
  @items[start..end].map(item => Id(item % half))
}

const half: u64 = 1 << 32

inline fn item_of(key: u32, owner: Id) -> u64 {
  require owner < half

  u64(key) * half + u64(owner)
}

// An identifier has keys for its letters and for its sounds, as it's written and as it's read out.
fn keys_of(wording: Wording, id: Id) -> [u32; 4] {
  require id < wording.size()
  claim result[..] == plain_keys(wording, id)

  written = wording.words_in(id)
  var spoken = List<Word>()
  sounds.speak_all(wording, id, edit spoken)
  [
    key_of(wording, written),
    key_of(wording, written.map(word => wording.lexicon.sound_of(word))),
    key_of(wording, spoken),
    key_of(wording, spoken.map(word => wording.lexicon.sound_of(word))),
  ]
}

// Letters that are listed as a sound-alike get the key of the word that stands for their group.
fn key_of(wording: Wording, words: [Word]) -> u32 {
  proved require are_below(words, wording.names.size())
  claim result == plain_key(wording, words)

  letters = wording.letters(words)
  sound = wording.lexicon.sound_of_text(letters)
  u32.wrap(hash_of(sound, 0, sound.size))
}

spec fn plain_keys(wording: Wording, id: Int) -> [u32] {
  opaque

  (written, spoken) = (wording.written(id), plain_sounds.spoken(wording, id))
  [
    plain_key(wording, written),
    plain_key(wording, plain_sounds.sounds(wording, written)),
    plain_key(wording, spoken),
    plain_key(wording, plain_sounds.sounds(wording, spoken)),
  ]
}

spec fn plain_key(wording: Wording, words: [Word]) -> u32 {
  opaque

  u32.wrap(plain_hash(wording.lexicon.plain_sound_of(plain_sounds.letters(wording, words))))
}

proof fn alike_share_a_key(ours: Wording, a: Int, theirs: Wording, b: Int) {
  require identical(ours.lexicon, theirs.lexicon)
  claim if are_alike_across(ours, a, theirs, b) {
    any key in plain_keys(ours, a) { plain_keys(theirs, b).has(key) }
  }

  said_alike_share_a_key(ours, ours.written(a), theirs, theirs.written(b))
  said_alike_share_a_key(ours, ours.written(a), theirs, plain_sounds.spoken(theirs, b))
  said_alike_share_a_key(ours, plain_sounds.spoken(ours, a), theirs, theirs.written(b))
  said_alike_share_a_key(ours, plain_sounds.spoken(ours, a), theirs, plain_sounds.spoken(theirs, b))
}

proof fn said_alike_share_a_key(ours: Wording, a: [Word], theirs: Wording, b: [Word]) {
  require identical(ours.lexicon, theirs.lexicon)

  spec our_sounds = plain_sounds.sounds(ours, a)
  spec their_sounds = plain_sounds.sounds(theirs, b)
  claim if are_said_alike_across(ours, a, theirs, b) {
    plain_key(ours, a) == plain_key(theirs, b)
      or plain_key(ours, our_sounds) == plain_key(theirs, their_sounds)
  }

  same_plain_sound(ours.lexicon, plain_sounds.letters(ours, a), plain_sounds.letters(theirs, b))
  same_texts_same_letters(ours, our_sounds, theirs, their_sounds)
}

proof fn same_texts_same_letters(ours: Wording, a: [Word], theirs: Wording, b: [Word]) {
  decreases a.size
  claim if plain_sounds.texts(ours, a) == plain_sounds.texts(theirs, b) {
    plain_sounds.letters(ours, a) == plain_sounds.letters(theirs, b)
  }

  if a.size > 0 and b.size > 0 {
    same_texts_same_letters(ours, a[..a.size - 1], theirs, b[..b.size - 1])
  }
}
