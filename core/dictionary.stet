// Looks up texts in a project's identifiers, and knows in advance where each word leads.

import parallel
import sorted/numbers
import ./lexicon { Word }
import ./texts { Texts }
import ./trie { Prefix, Trie, dead_end, head_of }
import ./wording { Wording }

// A word of an identifier, or two neighbors joined, since a recognizer may write "filename" for
// someone who said "file name".
pub data Term { first: Word, second: Word? }

// All that a search needs of a word, so that it takes one trip to memory.
pub data Form {
  is_ascii: Bool,
  // The first 16 bytes, as the tries take them.
  head: [u64; 2],
  // Where the word leads from the root of each trie.
  in_wholes: Prefix,
  in_terms: Prefix,
  // The same for the lexicon's two keys, if either can go on with another word.
  by_sounds: Prefix,
  by_letters: Prefix,
}

pub type Dictionary {
  pub readonly wording: Wording,
  // Leads from an identifier's words, joined together, to its number.
  pub readonly wholes: Trie,
  // Leads from a text to each term that's written that way.
  pub readonly terms: Trie,
  term_shift: Int,
  pub readonly forms: List<Form> = [],
}

// The slow part of a dictionary. It only reads the wording, so other work can go on beside it.
pub type Tries { wholes: Trie, terms: Trie, term_shift: Int }

pub fn Tries.new(wording: Wording) -> Tries {
  term_shift = wording.names.size().bit_width()
  (wholes, terms) =
    parallel.both_complete(() => wholes_of(wording), () => terms_of(wording, term_shift))
  Tries { wholes, terms, term_shift }
}

pub fn Dictionary.new(take wording: Wording, take tries: Tries) -> Dictionary {
  Tries { wholes, terms, term_shift } = take tries
  var dictionary = Dictionary { wording, wholes, terms, term_shift }
  dictionary.forms = parallel.filled_by(dictionary.wording.names.size(), word => {
    dictionary.form_for(Word(word), dictionary.wording.names.at(word))
  })

  dictionary
}

fn wholes_of(wording: Wording) -> Trie {
  var keys = Texts(), key = ""
  keys.reserve(wording.size(), 0)
  for id in 0..wording.size() {
    key.clear()
    for word in wording.words_in(id) { key.add(wording.names.at(word)) }
    keys.push(key)
  }

  Trie(keys, List.filled_by(wording.size(), id => u64(id)))
}

// A term's value has its first word above `shift` bits. Below is one more than its second, or 0.
fn terms_of(wording: Wording, shift: Int) -> Trie {
  var values = List<u64>(), is_used = List.filled(wording.names.size(), false)
  values.reserve_exact(wording.word_count() - wording.size() + is_used.size)
  for id in 0..wording.size() {
    words = wording.words_in(id)
    for word in words { is_used[word] = true }
    for i in 1..words.size {
      values.push((u64(words[i - 1]) << shift) | (u64(words[i]) + 1))
    }
  }

  for word in 0..is_used.size {
    if is_used[word] { values.push(u64(word) << shift) }
  }

  numbers.sort_u64s(edit values)
  values.dedup()
  values.shrink_to_fit()

  var keys = Texts(), key = ""
  keys.reserve(values.size, 0)
  for value in values {
    term = term_of(value, shift)
    key.clear()
    key.add(wording.names.at(term.first))
    if term.second is some(second) { key.add(wording.names.at(second)) }
    keys.push(key)
  }

  Trie(keys, values)
}

inline fn term_of(value: u64, shift: Int) -> Term {
  low = value & ((u64(1) << shift) - 1)
  Term { first: Word(value >> shift), second: if low == 0 { none } else { Word(low - 1) } }
}

// Passes `visit` each term that's all of a prefix in `terms`.
pub inline fn Dictionary.each_term(self, prefix: Prefix, visit: fn(Term)) {
  @terms.each_value(prefix, value => visit(term_of(value, @term_shift)))
}

// `word` is past the dictionary's numbers if it doesn't have `text`.
pub fn Dictionary.form_for(self, word: Word, text: Str) -> Form {
  keys = @wording.lexicon.keys
  sound = @wording.lexicon.sound_of(word)
  letters = keys.follow(keys.root, text)
  sounds = if sound == word { letters } else { keys.follow(keys.root, @wording.names.at(sound)) }
  Form {
    is_ascii: text.bytes.is_ascii(),
    head: long_head_of(text),
    in_wholes: @wholes.follow(@wholes.root, text),
    in_terms: @terms.follow(@terms.root, text),
    by_sounds: keys.follow(sounds, " "),
    by_letters: if keys.goes_on(letters) { letters } else { dead_end },
  }
}

inline fn long_head_of(text: [u8]) -> [u64; 2] {
  [head_of(text), head_of(text[min(text.size, 8)..])]
}

pub inline fn Dictionary.find(self, text: [u8]) -> Word? {
  // A short word is checked against its form, which will be needed anyway, and not its name.
  guess = try @wording.names.guess(text)
  if text.size < 16 and @forms[guess].head == long_head_of(text) { return Word(guess) }
  Word(try @wording.names.find(text))
}
