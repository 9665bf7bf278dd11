// Shows that identifiers which sound alike have keys that get joined.

part of sounds

spec fn owner_count(wording: Wording) -> Int { wording.size() + wording.lexicon.names.size() }

// Whether `key_bits` are the lowest bits of a number, and are enough for any key.
spec fn is_key_mask(key_bits: u64, wording: Wording) -> Bool {
  (key_bits & (key_bits +% 1)) == 0 and 4 * owner_count(wording) <= key_bits < 1 << 36
}

spec fn key_in(bits: u64) -> Key { Key.from_bits(bits & ((1 << 36) - 1)) }

spec fn Key.words(self, wording: Wording) -> [Word] {
  if @is_spoken { plain_sounds.spoken(wording, @owner) } else { wording.written(@owner) }
}

spec fn Key.text(self, wording: Wording) -> [u8] {
  opaque

  if @owner >= wording.size() { return wording.names.texts.text(@owner - wording.size()) }
  if not @is_by_sounds { return plain_sounds.letters(wording, @words(wording)) }
  spaced(wording, plain_sounds.sounds(wording, @words(wording)))
}

spec fn spaced(wording: Wording, words: [Word]) -> [u8] {
  words.flat_map(word => wording.names.texts.text(word) + [u8(' ')])
}

spec fn Key.hash(self, wording: Wording) -> u64 {
  opaque

  if not @is_by_sounds { return hash_of_letters(@text(wording)) }
  hash_of_sounds(plain_sounds.sounds(wording, @words(wording)))
}

spec fn hash_of_letters(text: [u8]) -> u64 {
  byte = text.last() else return 0
  (hash_of_letters(text[..text.size - 1]) +% u64(byte)) *% multiplier
}

spec fn scale_of(size: Int) -> u64 {
  if size <= 0 { 1 } else { scale_of(size - 1) *% multiplier }
}

spec fn hash_of_sounds(sounds: [Word]) -> u64 {
  sound = sounds.last() else return 1
  (hash_of_sounds(sounds[..sounds.size - 1]).rotate_left(23) ^ u64(sound)) *% multiplier
}

// A text's hash is the same however it's cut.
proof fn hash_of_joined(a: [u8], b: [u8]) {
  decreases b.size
  claim hash_of_letters(a + b) == hash_of_letters(a) *% scale_of(b.size) +% hash_of_letters(b)

  if b.last() is some(byte) {
    rest = b[..b.size - 1]
    hash_of_joined(a, rest)
    multiplies_out(hash_of_letters(a), scale_of(rest.size), hash_of_letters(rest), u64(byte))
  }
}

proof fn multiplies_out(a: u64, scale: u64, b: u64, byte: u64) {
  claim (a *% scale +% b +% byte) *% multiplier
    == a *% (scale *% multiplier) +% (b +% byte) *% multiplier
}

// Whether a key is one of those that are worth sorting.
spec fn Key.is_needed(self, wording: Wording) -> Bool {
  opaque

  if @owner >= wording.size() {
    return @owner < owner_count(wording)
      and wording.lexicon.has_sound_alikes(u32.wrap(@owner - wording.size()))
      and not (@is_spoken or @is_by_sounds)
  }

  words = @words(wording)
  (not @is_spoken or words != wording.written(@owner))
    and if @is_by_sounds {
      words.size > 1 and words.any(word => wording.lexicon.has_sound_alikes(word))
    }
}

spec fn Key.is_in(self, items: [u64], wording: Wording, key_bits: u64) -> Bool {
  opaque

  any item in items {
    key_in(item & key_bits) == self and (item ^ @hash(wording)) <= key_bits
  }
}

spec fn are_keys(items: [u64], wording: Wording, key_bits: u64) -> Bool {
  every item in items { (item & key_bits) < 4 * owner_count(wording) }
}

// Whether `items` has each key that's needed, of those that come before `end`.
spec fn has_keys(items: [u64], wording: Wording, key_bits: u64, end: Int) -> Bool {
  every key: Key {
    if key.bits() < end and key.is_needed(wording) { key.is_in(items, wording, key_bits) }
  }
}

// Where the run of items that have the same hash as item `i` begins.
spec fn first_of_run(items: [u64], key_bits: u64, i: Int) -> Int {
  require 0 <= i < items.size
  claim 0 <= result <= i

  if i > 0 and (items[i] ^ items[i - 1]) <= key_bits {
    first_of_run(items, key_bits, i - 1)
  } else {
    i
  }
}

proof fn same_hash_same_run(items: [u64], key_bits: u64, i: Int, j: Int) {
  require (key_bits & (key_bits +% 1)) == 0 and 0 <= i <= j < items.size
  require (items[i] ^ items[j]) <= key_bits
  require every a in 0..items.size, b in 0..a { items[b] <= items[a] }
  decreases j
  claim first_of_run(items, key_bits, i) == first_of_run(items, key_bits, j)

  if i < j { same_hash_same_run(items, key_bits, i, j - 1) }
}

proof fn same_hash_carries_over(a: u64, b: u64, c: u64, key_bits: u64) {
  require (key_bits & (key_bits +% 1)) == 0 and (b ^ c) <= key_bits
  claim ((a ^ b) <= key_bits) == ((a ^ c) <= key_bits) by bits
}

// Whether a key has been joined to the first of its run, or else to the first that has its text.
spec fn is_settled(
  wording: Wording,
  first: Key,
  key: Key,
  sets: UnionFind,
  clashes: Map<Text, Size>,
) -> Bool {
  if key.text(wording) == first.text(wording) { return are_joined(sets, key.owner, first.owner) }
  any text, owner in clashes {
    text == key.text(wording) and are_joined(sets, key.owner, owner)
  }
}

// Whether keys that have the same hash and text have been joined.
spec fn joins_keys(sets: UnionFind, wording: Wording) -> Bool {
  every a: Key, b: Key {
    if are_same_keys(a, b, wording) { are_joined(sets, a.owner, b.owner) }
  }
}

spec fn are_same_keys(a: Key, b: Key, wording: Wording) -> Bool {
  a.is_needed(wording)
    and b.is_needed(wording)
    and a.hash(wording) == b.hash(wording)
    and a.text(wording) == b.text(wording)
}

// Whether item `i`'s key is settled.
spec fn is_settled_at(
  i: Int,
  items: [u64],
  key_bits: u64,
  wording: Wording,
  sets: UnionFind,
  clashes: Map<Text, Size>,
) -> Bool {
  require 0 <= i < items.size

  first = items[first_of_run(items, key_bits, i)]
  is_settled(wording, key_in(first & key_bits), key_in(items[i] & key_bits), sets, clashes)
}

proof fn settled_keys_are_joined(
  a: Key,
  b: Key,
  items: [u64],
  key_bits: u64,
  wording: Wording,
  sets: UnionFind,
  clashes: Map<Text, Size>,
) {
  require (key_bits & (key_bits +% 1)) == 0 and are_same_keys(a, b, wording)
  require a.is_in(items, wording, key_bits) and b.is_in(items, wording, key_bits)
  require every i in 0..items.size, j in 0..i { items[j] <= items[i] }
  require every i in 0..items.size { is_settled_at(i, items, key_bits, wording, sets, clashes) }
  claim are_joined(sets, a.owner, b.owner)

  hash = a.hash(wording)
  i = items.find_where(item => key_in(item & key_bits) == a and (item ^ hash) <= key_bits)
    else never
  j = items.find_where(item => key_in(item & key_bits) == b and (item ^ hash) <= key_bits)
    else never
  same_hash_carries_over(items[i], items[j], hash, key_bits)
  same_hash_same_run(items, key_bits, min(i, j), max(i, j))
  prove is_settled_at(i, items, key_bits, wording, sets, clashes)
  prove is_settled_at(j, items, key_bits, wording, sets, clashes)
}

// Whether the first `count` words of the lists have been joined to those that stand for them.
spec fn joins_listed(sets: UnionFind, wording: Wording, count: Int) -> Bool {
  every word: Word {
    if word < count {
      are_joined(sets, wording.size() + word, wording.size() + wording.lexicon.sound_of(word))
    }
  }
}

proof fn joins_all_alike(sets: UnionFind, wording: Wording, a: Int, b: Int) {
  require joins_keys(sets, wording) and joins_listed(sets, wording, wording.lexicon.names.size())
  require 0 <= a < wording.size() and 0 <= b < wording.size()
  claim if plain_sounds.are_alike(wording, a, b) { are_joined(sets, a, b) }

  written_a = Key { owner: a, is_spoken: false, is_by_sounds: false }
  written_b = Key { owner: b, is_spoken: false, is_by_sounds: false }
  spoken_a = Key { ..written_a, is_spoken: plain_sounds.spoken(wording, a) != wording.written(a) }
  spoken_b = Key { ..written_b, is_spoken: plain_sounds.spoken(wording, b) != wording.written(b) }

  // Each of the two may be said in either way.
  proof {
    joins_said_alike(sets, wording, written_a, written_b)
    joins_said_alike(sets, wording, written_a, spoken_b)
    joins_said_alike(sets, wording, spoken_a, written_b)
    joins_said_alike(sets, wording, spoken_a, spoken_b)
  }
}

proof fn joins_said_alike(sets: UnionFind, wording: Wording, a: Key, b: Key) {
  require joins_keys(sets, wording) and joins_listed(sets, wording, wording.lexicon.names.size())
  require a.owner < wording.size() and a.is_needed(wording) and not a.is_by_sounds
  require b.owner < wording.size() and b.is_needed(wording) and not b.is_by_sounds

  spec ours = a.words(wording)
  spec theirs = b.words(wording)
  claim if plain_sounds.are_said_alike(wording, ours, theirs) { are_joined(sets, a.owner, b.owner) }

  prove a.text(wording) == plain_sounds.letters(wording, ours)
  prove b.text(wording) == plain_sounds.letters(wording, theirs)
  prove if a.text(wording) == b.text(wording) { are_joined(sets, a.owner, b.owner) }
  prove every x: Word, y: Word {
    if plain_sounds.are_listed_as(wording, ours, theirs, x, y) {
      are_joined(sets, a.owner, b.owner)
    }
  } by {
    if x != y {
      joins_listed_word(sets, wording, a, x)
      joins_listed_word(sets, wording, b, y)
    }
  }

  if plain_sounds.sounds(wording, ours) == plain_sounds.sounds(wording, theirs) and ours != theirs {
    prove ours.size == theirs.size
    prove every i, word in ours {
      wording.lexicon.sound_of(word) == wording.lexicon.sound_of(theirs[i])
    }

    prove any i, word in ours { word != theirs[i] }
    if ours.size == 1 {
      prove plain_sounds.are_listed_as(wording, ours, theirs, ours[0], theirs[0])
    } else {
      by_sounds_a = Key { ..a, is_by_sounds: true }
      by_sounds_b = Key { ..b, is_by_sounds: true }
      prove by_sounds_a.is_needed(wording) and by_sounds_b.is_needed(wording)
      prove by_sounds_a.hash(wording) == by_sounds_b.hash(wording)
      prove by_sounds_a.text(wording) == by_sounds_b.text(wording)
    }
  }
}

// An identifier that has the letters of a listed word is joined to the word that stands for it.
proof fn joins_listed_word(sets: UnionFind, wording: Wording, key: Key, word: Word) {
  require joins_keys(sets, wording) and joins_listed(sets, wording, wording.lexicon.names.size())
  require key.is_needed(wording) and not key.is_by_sounds and wording.lexicon.has_sound_alikes(word)
  require key.text(wording) == wording.names.texts.text(word)
  claim are_joined(sets, key.owner, wording.size() + wording.lexicon.sound_of(word))

  listed = Key { owner: wording.size() + word, is_spoken: false, is_by_sounds: false }
  prove listed.is_needed(wording) and listed.text(wording) == key.text(wording)
}
