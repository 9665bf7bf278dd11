// Cuts each of a project's identifiers into numbered words, and says them.

import masks
import parallel
import ./lexicon { Lexicon, Word, are_below }
import ./limits { total_size }
import ./names { Names }
import ./numerals { is_number }
import ./packed { Packed }
import ./project { Id }
import ./scanner { Scan }
import ./texts { Texts }
import ./words { words_of }

// How well a word would do in a phrase, best first. A number is worst, since by itself it sounds
// like a pick from a choice.
pub type Ease = easy | spelled_out | number

pub type Wording {
  pub readonly lexicon: Lexicon,
  // The lexicon's words, and then the project's others.
  pub readonly names: Names,
  eases: List<Ease>,
  // The words of each identifier in turn, and then a window to spare.
  words: List<Word>,
  // Where each identifier's words begin, and then where the last one's end.
  firsts: Packed,
}
  // A word has one number, which is the lexicon's if that has the word.
  claim @names.are_distinct() and @names.texts.extends(@lexicon.names.texts)
  claim are_below(@words, @names.size())
  claim 0 < @firsts.size <= (1 << 31) + 1 and are_firsts(@firsts.numbers, @words.size - window_size)
  claim @eases.size == @names.size() and every word, ease in @eases {
    if ease is :number { @names.texts.text(word).all(byte => byte.is_digit()) }
  }

// Whether each identifier has at least one word, and none is past `end`.
spec fn are_firsts(firsts: [Size], end: Int) -> Bool {
  (every first in firsts { first <= end })
    and every i in 1..firsts.size { firsts[i - 1] < firsts[i] }
}

pub const window_size = 16

// Each core numbers the words of a batch of identifiers, and the numberings are then merged.
const most_batches = 8
const least_batch_size = 4096

internal fn Wording.new(identifiers: Texts, take lexicon: Lexicon) -> Wording {
  proved require identifiers.size() <= 1 << 31
  claim result.size() == identifiers.size() and identical(result.lexicon, lexicon)

  size = max(identifiers.size().ceil_div(most_batches), least_batch_size)
  batches = parallel.filled_by(identifiers.size().ceil_div(size), k => {
    Batch(identifiers, k * size, min((k + 1) * size, identifiers.size()), lexicon)
  })

  var names = copy lexicon.names, words = List<Word>(), firsts: List<Size> = [0]
  words.reserve_exact(total_size(batches.map(batch => batch.words.size)) + window_size)
  firsts.reserve_exact(identifiers.size())
  for k, batch in batches {
    invariant names.are_distinct() and names.texts.extends(lexicon.names.texts)
    invariant are_below(words, names.size())
    invariant firsts.size == min(k * size, identifiers.size()) + 1
    invariant are_firsts(firsts, words.size) and firsts[firsts.size - 1] == words.size

    numbers = numbers_in(edit names, batch.names)
    base = words.size
    for word in batch.words { words.push(numbers[word]) }
    for i, end in batch.ends {
      // This keeps the proof quick.
      invariant are_firsts(firsts, words.size)
        and firsts[firsts.size - 1] == base + ([0] + batch.ends)[i]

      firsts.push(base + end)
    }
  }

  packed_firsts = Packed(firsts, words.size)
  words.grow_by(window_size, 0)
  eases = List.filled_by(names.size(), word => {
    ease_of(names.at(word), is_abbreviation: not lexicon.reading_of(Word(word)).is_empty())
  })

  Wording { lexicon, names, eases, words, firsts: packed_firsts }
}

// Adds `more` to `names`, and returns the number that each has there.
fn numbers_in(edit names: Names, more: Names) -> List<Word> {
  claim names.texts.extends(old names.texts)
    and if (old names).are_distinct() { names.are_distinct() }
  claim every word, number in result { names.texts.text(number) == more.texts.text(word) }
  claim result.size == more.size() and are_below(result, names.size())

  var numbers = List<Word>()
  numbers.reserve_exact(more.size())
  for word in 0..more.size() { numbers.push(Word(names.add(more.at(word)))) }
  numbers
}

// `ends` has where each identifier's words end.
type Batch { names: Names, words: List<Word> = [], ends: List<Size> = [] }
  claim are_below(@words, @names.size())
  claim are_firsts([0] + @ends, @words.size) and (@ends.last() else 0) == @words.size

fn Batch.new(identifiers: Texts, low: Id, high: Id, lexicon: Lexicon) -> Batch {
  require low <= high <= identifiers.size()
  claim result.ends.size == high - low

  var batch = Batch { names: lexicon.names }, pieces = List<Word>()
  base = identifiers.starts[low]
  text = identifiers.joined[base..identifiers.starts[high]]
  scan = Scan(text)
  lowered = text.lower_ascii()
  for id in low..high {
    pieces.clear()
    var at: Size = identifiers.starts[id] - base
    end = identifiers.starts[id + 1] - 1 - base
    if text.bytes[at..end].is_ascii() {
      while at < end {
        next = scan.next_break(at, end)
        if text[at] != '_' { pieces.push(Word(batch.names.add_span(lowered, at, next))) }
        at = next
      }
    } else {
      for word in words_of(identifiers.at(id)) { pieces.push(Word(batch.names.add(word))) }
    }

    batch.add(pieces, lexicon)
  }

  batch
}

// Adds the next identifier. It always gets at least one word.
inline fn Batch.add(edit self, pieces: [Word], lexicon: Lexicon) {
  proved require are_below(pieces, @names.size()) and @names.size() >= lexicon.names.size()
  claim @ends.size == old @ends.size + 1 and identical(@names, old @names)

  if pieces.is_empty() { @words.push(lexicon.underscore) }

  var at = 0
  while at < pieces.size {
    (word, size) = lexicon.first_word(pieces[at..])
    @words.push(word)
    at += size
  }

  @ends.push(@words.size)
}

const consonants = ascii_set("bcdfghjklmnpqrstvwxz")

fn ease_of(word: Str, is_abbreviation: Bool) -> Ease {
  claim if result is :number { word.bytes.all(byte => byte.is_digit()) }

  if word.bytes.all(byte => byte.is_digit()) { return :number }
  if is_abbreviation { return :easy }
  if word.size == 1 or word.bytes.skip(0, consonants) == word.size { :spelled_out } else { :easy }
}

// The number of identifiers.
pub inline fn Wording.size(self) -> Size { @firsts.size - 1 }

// The number of words in all of them.
pub inline fn Wording.word_count(self) -> Size { @firsts.at(@size()) }

pub spec fn Wording.written(self, id: Int) -> [Word] {
  opaque

  claim if 0 <= id < @size() { 0 < result.size <= 1 << 48 }
  claim are_below(result, @names.size())

  if 0 <= id < @size() { @words[@firsts.numbers[id]..@firsts.numbers[id + 1]] } else { [] }
}

pub inline fn Wording.words_in(self, id: Id) -> [Word] {
  require id < @size()
  claim result == @written(id)

  @words[@firsts.at(id)..@firsts.at(id + 1)]
}

// Returns the `window_size` words from an identifier's first, of which the last may be others'.
pub inline fn Wording.window_at(self, id: Id) -> [Word] {
  require id < @size()
  claim result.size == window_size

  @words[@firsts.at(id)..@firsts.at(id) + window_size]
}

// Starts loading an identifier's words, or the first few windows of a long one's.
pub inline fn Wording.prefetch(self, id: Id) {
  require id < @size()

  words = @words_in(id)
  for k in 0..6 { words.prefetch(min(k * window_size, words.size)) }
}

// Returns where a word, or two neighbors, first end among an identifier's words from `from` on.
pub inline fn Wording.end_of(self, first: Word, second: Word?, id: Id, from: Size) -> Size? {
  require id < @size()

  (start, end) = (@firsts.at(id), @firsts.at(id + 1))
  for at in start + from..end by window_size {
    window = @words[at..at + window_size + 1]
    var found = masks.bitmask_x16(k => window[k] == first)
    if second is some(next) { found &= masks.bitmask_x16(k => window[k + 1] == next) }
    if found == 0 { continue }

    after = at + found.trailing_zeros() + 1 + Int(second is not none)
    return if after <= end { after - start } else { none }
  }

  none
}

pub inline fn Wording.ease_of(self, word: Word) -> Ease {
  require word < @names.size()

  @eases[word]
}

// The words to say for a written one: an abbreviation's reading, a number's digits or the word.
pub spec fn Wording.said_for(self, word: Word) -> [Word] {
  opaque

  claim if word < @names.size() { are_below(result, @names.size()) }

  if not @lexicon.reading_of(word).is_empty() { return @lexicon.reading_of(word) }
  if @eases.get(word) != :number { return [word] }
  @names.texts.text(word)
    .map(digit => if digit.is_digit() { @lexicon.digit_name(digit) } else { word })
}

// Adds the words to say for a written one.
pub inline fn Wording.speak(self, word: Word, edit spoken: List<Word>) {
  require word < @names.size()
  claim spoken == old spoken + @said_for(word)

  reading = @lexicon.reading_of(word)
  if not reading.is_empty() {
    for said in reading { spoken.push(said) }
  } else if @eases[word] is :number {
    for digit in @names.texts.bytes_at(word) { spoken.push(@lexicon.digit_name(digit)) }
  } else {
    spoken.push(word)
  }
}

// Whether what's said for one word ends with a number, and what's said for the next begins with
// one.
pub fn Wording.do_numbers_meet(self, word: Word, next: Word) -> Bool {
  require word < @names.size() and next < @names.size()

  is_number(@names.at(@lexicon.reading_of(word).last() else word))
    and is_number(@names.at(@lexicon.reading_of(next).first() else next))
}

// Returns some words run together.
internal fn Wording.letters(self, words: [Word]) -> Text {
  proved require are_below(words, @names.size())
  claim result == words.flat_map(word => @names.texts.text(word))

  var letters = ""
  for word in words { letters.add(@names.at(word)) }
  letters
}

// Returns the text of some spoken words.
internal fn Wording.phrase(self, spoken: [Word]) -> Text {
  proved require are_below(spoken, @names.size())

  var phrase = ""
  phrase.reserve(32)
  for word in spoken {
    if not phrase.is_empty() { phrase.push(' ') }
    phrase.add(@names.at(word))
  }

  phrase
}
