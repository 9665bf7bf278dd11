// Says plainly when two identifiers sound alike, given their words. None of this is compiled. It
// leaves out the pairs that confusions.stet finds.

import ./lexicon { Word }
import ./wording { Wording }

// Someone may say either identifier as it's written, or with its abbreviations read out.
pub spec fn are_alike(wording: Wording, a: Int, b: Int) -> Bool {
  opaque

  are_said_alike(wording, wording.written(a), wording.written(b))
    or are_said_alike(wording, wording.written(a), spoken(wording, b))
    or are_said_alike(wording, spoken(wording, a), wording.written(b))
    or are_said_alike(wording, spoken(wording, a), spoken(wording, b))
}

// They have the same letters, or sound alike word by word, or a list says that they do as a whole.
pub spec fn are_said_alike(wording: Wording, a: [Word], b: [Word]) -> Bool {
  opaque

  letters(wording, a) == letters(wording, b)
    or sounds(wording, a) == sounds(wording, b)
    or any x: Word, y: Word { are_listed_as(wording, a, b, x, y) }
}

pub spec fn are_listed_as(wording: Wording, a: [Word], b: [Word], x: Word, y: Word) -> Bool {
  letters(wording, a) == wording.names.texts.text(x)
    and letters(wording, b) == wording.names.texts.text(y)
    and wording.lexicon.sound_of(x) == wording.lexicon.sound_of(y)
}

// The same for identifiers of two wordings, which have one lexicon but number other words apart.
pub spec fn are_alike_across(ours: Wording, a: Int, theirs: Wording, b: Int) -> Bool {
  opaque

  are_said_alike_across(ours, ours.written(a), theirs, theirs.written(b))
    or are_said_alike_across(ours, ours.written(a), theirs, spoken(theirs, b))
    or are_said_alike_across(ours, spoken(ours, a), theirs, theirs.written(b))
    or are_said_alike_across(ours, spoken(ours, a), theirs, spoken(theirs, b))
}

pub spec fn are_said_alike_across(ours: Wording, a: [Word], theirs: Wording, b: [Word]) -> Bool {
  opaque

  letters(ours, a) == letters(theirs, b)
    or texts(ours, sounds(ours, a)) == texts(theirs, sounds(theirs, b))
    or ours.lexicon.has_same_sound(letters(ours, a), letters(theirs, b))
}

pub spec fn texts(wording: Wording, words: [Word]) -> [[u8]] {
  words.map(word => wording.names.texts.text(word))
}

pub spec fn spoken(wording: Wording, id: Int) -> [Word] {
  wording.written(id).flat_map(word => wording.said_for(word))
}

pub spec fn letters(wording: Wording, words: [Word]) -> [u8] {
  words.flat_map(word => wording.names.texts.text(word))
}

pub spec fn sounds(wording: Wording, words: [Word]) -> [Word] {
  words.map(word => wording.lexicon.sound_of(word))
}
