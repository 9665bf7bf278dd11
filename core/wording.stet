// Cuts each of a project's identifiers into numbered words, and says them.

import parallel
import ./lexicon { Lexicon, Word }
import ./names { Names }
import ./packed { Packed }
import ./project { Id }
import ./scanner { Scan }
import ./texts { Texts }
import ./words { words_of }

// How well a word would do in a phrase, best first. A number is worst, since by itself it sounds
// like a pick from a choice.
pub type Ease = easy | spelled_out | number

pub type Wording {
  pub readonly lexicon: Lexicon,
  // The lexicon's words, and then the project's others.
  pub readonly names: Names,
  eases: List<Ease>,
  // The words of each identifier in turn, and then a window to spare.
  words: List<Word>,
  // Where each identifier's words begin, and then where the last one's end.
  firsts: Packed,
}

pub const window_size = 16

// Each core numbers the words of a batch of identifiers, and the numberings are then merged.
const most_batches = 8
const least_batch_size = 4096

pub fn Wording.new(identifiers: Texts, take lexicon: Lexicon) -> Wording {
  claim result.size() == identifiers.size()

  size = max(identifiers.size().ceil_div(most_batches), least_batch_size)
  batches = parallel.filled_by(identifiers.size().ceil_div(size), k => {
    Batch(identifiers, k * size, min((k + 1) * size, identifiers.size()), lexicon)
  })

  var names = copy lexicon.names, words = List<Word>(), bases = List<Size>()
  words.reserve_exact(batches.sum(batch => batch.words.size) + window_size)
  for batch in batches {
    bases.push(words.size)
    numbers = List.filled_by(batch.names.size(), word => Word(names.add(batch.names.at(word))))
    words.extend(batch.words)
    for edit word in words.last_items(batch.words.size) { word = numbers[word] }
  }

  firsts = Packed(
    List.filled_by(identifiers.size() + 1, id => {
      if id == identifiers.size() {
        words.size
      } else {
        bases[id / size] + batches[id / size].firsts[id % size]
      }
    }),
    words.size,
  )

  words.grow_by(window_size, 0)
  eases = List.filled_by(names.size(), word => {
    ease_of(names.at(word), is_abbreviation: not lexicon.reading_of(Word(word)).is_empty())
  })

  Wording { lexicon, names, eases, words, firsts }
}

type Batch { names: Names, words: List<Word> = [], firsts: List<Size> = [] }

fn Batch.new(identifiers: Texts, low: Id, high: Id, lexicon: Lexicon) -> Batch {
  var batch = Batch { names: lexicon.names }, pieces = List<Word>()
  base = identifiers.starts[low]
  text = identifiers.joined[base..identifiers.starts[high]]
  scan = Scan(text)
  lowered = text.lower_ascii()
  for id in low..high {
    pieces.clear()
    var at: Size = identifiers.starts[id] - base
    end = identifiers.starts[id + 1] - 1 - base
    if text.bytes[at..end].is_ascii() {
      while at < end {
        next = scan.next_break(at, end)
        if text[at] != '_' { pieces.push(Word(batch.names.add_span(lowered, at, next))) }
        at = next
      }
    } else {
      for word in words_of(text[at..end]) { pieces.push(Word(batch.names.add(word))) }
    }

    batch.add(pieces, lexicon)
  }

  batch
}

// Adds the next identifier. It always gets at least one word.
inline fn Batch.add(edit self, pieces: [Word], lexicon: Lexicon) {
  @firsts.push(@words.size)
  if pieces.is_empty() { @words.push(lexicon.underscore) }

  var at = 0
  while at < pieces.size {
    (word, size) = lexicon.first_word(pieces[at..])
    @words.push(word)
    at += size
  }
}

const consonants = ascii_set("bcdfghjklmnpqrstvwxz")

fn ease_of(word: Str, is_abbreviation: Bool) -> Ease {
  if word.bytes.all(byte => byte.is_digit()) { return :number }
  if is_abbreviation { return :easy }
  if word.size == 1 or word.bytes.skip(0, consonants) == word.size { :spelled_out } else { :easy }
}

// The number of identifiers.
pub inline fn Wording.size(self) -> Size { @firsts.size - 1 }

// The number of words in all of them.
pub inline fn Wording.word_count(self) -> Size { @firsts.at(@size()) }

pub inline fn Wording.words_in(self, id: Id) -> [Word] {
  @words[@firsts.at(id)..@firsts.at(id + 1)]
}

// Returns the `window_size` words from an identifier's first, of which the last may be others'.
pub inline fn Wording.window_at(self, id: Id) -> [Word] {
  @words[@firsts.at(id)..@firsts.at(id) + window_size]
}

pub inline fn Wording.ease_of(self, word: Word) -> Ease { @eases[word] }

// Passes `say` the words to say for a written one.
pub inline fn Wording.speak(self, word: Word, say: fn(Word)) {
  reading = @lexicon.reading_of(word)
  if not reading.is_empty() {
    for spoken in reading { say(spoken) }
  } else if @eases[word] is :number {
    for digit in @names.texts.bytes_at(word) { say(@lexicon.digit_name(digit)) }
  } else {
    say(word)
  }
}

// Returns what to say for those of some written words that are kept.
pub fn Wording.phrase(self, written: [Word], is_kept: [Bool]) -> Text {
  var phrase = ""
  phrase.reserve(32)
  for i, word in written {
    if not is_kept[i] { continue }
    @speak(word, spoken => {
      if not phrase.is_empty() { phrase.push(' ') }
      phrase.add(@names.at(spoken))
    })
  }

  phrase
}
