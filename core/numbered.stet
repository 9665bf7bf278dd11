// Hears an abbreviation's meaning that has numbers, however they're said.
//
// A long number can be said in too many ways to list. So the meaning's keys have its numbers in
// digits, and heard numbers are turned into digits as they're looked up. For "base sixty four", the
// key by letters is "#base64." and the one by sounds is "# base 64.".

import ./lexicon { Lexicon, Word }
import ./numerals { in_digits, is_digits, numeral_of }
import ./trie { Prefix, Trie, dead_end }

// The first keeps these keys apart from the lexicon's others.
const key_start = "#"
const number_end = "."

// How a key has the words that aren't numbers.
pub type KeyKind = by_sounds | by_letters

// Returns a meaning's keys, or none if it has no number.
pub fn keys_of(meaning: [Text], sound_of: fn(Str) -> Text) -> List<Text> {
  words = in_digits(meaning)
  if not words.any(word => is_digits(word)) { return [] }

  var by_sounds = copy key_start, by_letters = copy key_start
  for word in words {
    by_sounds.add(if is_digits(word) { word + number_end } else { " {sound_of(word)} " })
    by_letters.add(if is_digits(word) { word + number_end } else { copy word })
  }

  [by_sounds, by_letters]
}

// Returns the letters and digits of one of these keys, or none for any other.
pub fn letters_in(key: Str) -> Text? {
  (try key.strip_prefix(key_start)).replace(number_end, "").replace(" ", "")
}

// Where all of these keys begin, among the lexicon's.
pub fn root_in(lexicon: Lexicon) -> Prefix {
  claim lexicon.keys.has(result)

  lexicon.keys.follow(lexicon.keys.root, key_start)
}

// Whether it's worth looking up a run that begins with a word.
pub fn may_begin_with(lexicon: Lexicon, word: Word, text: Str) -> Bool {
  root = root_in(lexicon)
  if root == dead_end { return false }

  digits_for(lexicon, word, text).any(digits => numeral_of(digits) is :ten)
    or KeyKind.all.any(kind => not moves_from(lexicon, root, kind, word, text, none).is_empty())
}

// The next `count` heard words can lead to `prefix`.
pub data Move { count: Size, prefix: Prefix }

// Returns the ways to go on from a prefix with a heard word, and maybe with the next one too.
internal fn moves_from(
  lexicon: Lexicon,
  from: Prefix,
  kind: KeyKind,
  word: Word,
  text: Str,
  next: Word?,
) -> List<Move> {
  proved require lexicon.keys.has(from)
  claim every move in result {
    lexicon.keys.has(move.prefix) and 1 <= move.count <= 1 + Int(next is not none)
  }

  keys = lexicon.keys
  var moves = List<Move>()
  as_word = match kind {
    :by_sounds => keys.follow(from, " {lexicon.sound_of_text(text)} ")
    :by_letters => keys.follow(from, text)
  }

  if as_word != dead_end { moves.push(Move { count: 1, prefix: as_word }) }
  for digits in digits_for(lexicon, word, text) {
    units = if numeral_of(digits) is :ten and next is some(after) {
      sound_alikes_of(lexicon, after).filter(alike => numeral_of(alike) is :unit)
    } else {
      []
    }

    // "Forty four" can be 44, or 40 and then 4, but not 404, even if that's listed a digit at a
    // time.
    alone = if digits != text and not units.is_empty() {
      keys.follow_all([from], digits + number_end)
    } else {
      follow_digits(keys, from, digits)
    }

    for prefix in alone { moves.push(Move { count: 1, prefix }) }
    for unit in units {
      for prefix in follow_digits(keys, from, [digits[0], unit[0]]) {
        moves.push(Move { count: 2, prefix })
      }
    }
  }

  moves
}

// Returns the numbers that a heard word is or sounds like.
fn digits_for(lexicon: Lexicon, word: Word, text: Str) -> List<Str> {
  var words = sound_alikes_of(lexicon, word)
  words.push_unique(text)
  words.retain(each => is_digits(each))
  words
}

fn sound_alikes_of(lexicon: Lexicon, word: Word) -> List<Str> {
  var alikes = List<Str>()
  for other in lexicon.spellings_of(word, :any_meaning) {
    if lexicon.sound_of(other) == lexicon.sound_of(word) { alikes.push(lexicon.names.at(other)) }
  }

  alikes
}

// Adds digits to a prefix. A number can end after any of them, so "24" is also 2 and then 4.
fn follow_digits(keys: Trie, from: Prefix, digits: [u8]) -> List<Prefix> {
  proved require keys.has(from)
  claim every prefix in result { keys.has(prefix) }

  var reached: List<Prefix> = [from]
  for i in 0..digits.size {
    inside = keys.follow_all(reached, digits[i..i + 1])
    reached = keys.follow_all(inside, number_end) + inside
  }

  reached
}
