// Looks up texts in a project's identifiers, and knows in advance where each word leads.

import parallel
import sorted/numbers
import ./lexicon { Word }
import ./numbered
import ./numerals { Numeral, numeral_of }
import ./texts { Texts }
import ./trie { Prefix, Trie, check_printable, dead_end, head_of, is_head }
import ./wording { Wording }

// A word of an identifier, or two neighbors joined, since a recognizer may write "filename" for
// someone who said "file name".
pub data Term { first: Word, second: Word? }

pub spec fn Term.is_below(self, count: Int) -> Bool {
  @first < count and if @second is some(second) { second < count }
}

pub fn Term.words(self) -> List<Word> {
  if @second is some(second) { [@first, second] } else { [@first] }
}

// All that a search needs of a word, so that it takes one trip to memory.
pub data Form {
  is_ascii: Bool,
  numeral: Numeral,
  has_inner_zero: Bool,
  // Whether a meaning that has numbers may begin with it.
  may_begin_numbered: Bool,
  // The first 16 bytes, as the tries take them.
  head: [u64; 2],
  // Where the word leads from the root of each trie.
  in_wholes: Prefix,
  in_terms: Prefix,
  // The same for the lexicon's two keys, if either can go on with another word.
  by_sounds: Prefix,
  by_letters: Prefix,
}

// The two tries that a phrase is looked up in.
pub type Lookup = wholes | terms

pub inline fn Form.prefix_in(self, lookup: Lookup) -> Prefix {
  match lookup {
    :wholes => @in_wholes
    :terms => @in_terms
  }
}

pub type Dictionary {
  pub readonly wording: Wording,
  pub readonly tries: Tries,
  pub readonly forms: List<Form>,
}
  claim @tries.are_for(@wording) and @forms.size == @wording.names.size()
  claim every word, form in @forms { form.fits(@wording.names.texts.text(word), @wording, @tries) }

// Whether a form is safe to follow in these tries, for a word that's written as `text`.
pub spec fn Form.fits(self, text: [u8], wording: Wording, tries: Tries) -> Bool {
  text.all(byte => byte >= 0x20)
    and is_head(@head[0])
    and is_head(@head[1])
    and (@head[1] == 0 or text.size > 8)
    and tries.wholes.has(@in_wholes)
    and tries.terms.has(@in_terms)
    and wording.lexicon.keys.has(@by_sounds)
    and wording.lexicon.keys.has(@by_letters)
}

// The slow part of a dictionary. It only reads the wording, so other work can go on beside it.
pub type Tries {
  // Leads from an identifier's words, joined together, to its number.
  pub readonly wholes: Trie,
  // Leads from a text to each term that's written that way.
  pub readonly terms: Trie,
  term_shift: TermShift,
}

type TermShift = Int where 0 <= it <= 32

pub spec fn Tries.are_for(self, wording: Wording) -> Bool {
  (every id in @wholes.values() { id < wording.size() })
    and every value in @terms.values() { is_term(value, @term_shift, wording.names.size()) }
}

pub fn Tries.new(wording: Wording) -> Tries {
  claim result.are_for(wording)

  term_shift: TermShift = wording.names.size().bit_width()
  (wholes, terms) =
    parallel.both_complete(() => wholes_of(wording), () => terms_of(wording, term_shift))
  Tries { wholes, terms, term_shift }
}

pub inline fn Tries.trie(self, lookup: Lookup) -> read Trie {
  match lookup {
    :wholes => @wholes
    :terms => @terms
  }
}

internal fn Dictionary.new(take wording: Wording, take tries: Tries) -> Dictionary {
  proved require tries.are_for(wording)
  claim identical(result.wording, wording)

  forms = parallel.filled_by(wording.names.size(), word => {
    form_for(wording, tries, Word(word), wording.names.at(word))
  })

  Dictionary { wording, tries, forms }
}

fn wholes_of(wording: Wording) -> Trie {
  claim every id in result.values() { id < wording.size() }

  var keys = Texts(), key = ""
  keys.reserve(wording.size(), 0)
  for id in 0..wording.size() {
    key.clear()
    for word in wording.words_in(id) { key.add(wording.names.at(word)) }
    keys.push(key)
  }

  Trie(keys, List.filled_by(wording.size(), id => u64(id)))
}

// A term's value has its first word above `shift` bits. Below is one more than its second, or 0.
fn terms_of(wording: Wording, shift: TermShift) -> Trie {
  spec count = wording.names.size()
  proved require count >> shift == 0
  claim every value in result.values() { is_term(value, shift, count) }

  var values = List<u64>(), is_used = List.filled(wording.names.size(), false)
  values.reserve_exact(wording.word_count() - wording.size() + is_used.size)
  for id in 0..wording.size() {
    words = wording.words_in(id)
    for word in words { is_used[word] = true }
    for i in 1..words.size {
      values.push(value_of(Term { first: words[i - 1], second: words[i] }, shift, is_used.size))
    }
  }

  for word in 0..is_used.size {
    if is_used[word] {
      values.push(value_of(Term { first: Word(word), second: none }, shift, is_used.size))
    }
  }

  prove every value in values { is_term(value, shift, count) }
  numbers.sort_u64s(edit values)
  values.dedup()
  values.shrink_to_fit()
  prove every value in values { is_term(value, shift, count) }

  var keys = Texts(), key = ""
  keys.reserve(values.size, 0)
  for value in values {
    term = term_of(value, shift)
    key.clear()
    key.add(wording.names.at(term.first))
    if term.second is some(second) { key.add(wording.names.at(second)) }
    keys.push(key)
  }

  Trie(keys, values)
}

spec fn is_term(value: u64, shift: TermShift, count: Int) -> Bool {
  value < 1 << 63 and value >> shift < count <= 1 << 31 and value & ((u64(1) << shift) - 1) <= count
}

// `count` is the number of words.
inline fn value_of(term: Term, shift: TermShift, count: Size) -> u64 {
  proved require term.is_below(count) and count <= 1 << 31 and count >> shift == 0
  claim is_term(result, shift, count)

  (u64(term.first) << shift) | if term.second is some(second) { u64(second) + 1 } else { 0 }
}

inline fn term_of(value: u64, shift: TermShift) -> Term {
  proved require value >> shift < 1 << 31
  claim every count: Size {
    if is_term(value, shift, count) { result.is_below(count) }
  }

  low = value & ((u64(1) << shift) - 1)
  Term { first: Word(value >> shift), second: if low == 0 { none } else { Word(low - 1) } }
}

// Passes `visit` each term that's all of a prefix in `terms`.
internal inline fn Dictionary.each_term(self, prefix: Prefix, visit: fn(Term)) {
  proved require @tries.terms.has(prefix)

  @tries.terms.each_value(prefix, value => visit(term_of(value, @tries.term_shift)))
}

// `word` is past the dictionary's numbers if it doesn't have `text`.
pub fn form_for(wording: Wording, tries: Tries, word: Word, text: Str) -> Form {
  claim result.fits(text, wording, tries)

  check_printable(text)
  keys = wording.lexicon.keys
  letters = keys.follow(keys.root, text)
  var sounds = letters
  sound = wording.lexicon.sound_of(word)
  if sound != word { sounds = keys.follow(keys.root, wording.names.at(sound)) }

  Form {
    is_ascii: text.bytes.is_ascii(),
    numeral: numeral_of(text),
    has_inner_zero: text.bytes.find_or_end('0') < text.size - 1,
    may_begin_numbered: numbered.may_begin_with(wording.lexicon, word, text),
    head: long_head_of(text),
    in_wholes: tries.wholes.follow(tries.wholes.root, text),
    in_terms: tries.terms.follow(tries.terms.root, text),
    by_sounds: keys.follow(sounds, " "),
    by_letters: if keys.goes_on(letters) { letters } else { dead_end },
  }
}

inline fn long_head_of(text: [u8]) -> [u64; 2] {
  [head_of(text), head_of(text[min(text.size, 8)..])]
}

pub inline fn Dictionary.find(self, text: [u8]) -> Word? {
  claim if result is some(word) { word < @forms.size }

  // A short word is checked against its form, which will be needed anyway, and not its name.
  guess = try @wording.names.guess(text)
  if text.size < 16 and @forms[guess].head == long_head_of(text) { return Word(guess) }
  Word(try @wording.names.find(text))
}
