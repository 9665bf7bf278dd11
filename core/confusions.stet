// Finds the identifiers that sound alike though their words don't pair up, as with copyWrite and
// copyright. They share no key in sounds.stet, so each identifier is said in full, to see which
// others it's heard as.

import graph { UnionFind }
import parallel
import ./dictionary { Dictionary }
import ./groups { are_joined }
import ./lexicon { Word, are_below }
import ./phrase { Phrase, Ways }
import ./project { Id }
import ./wording { Wording }

const batch_count = 16

// A phrase whose walk takes this many more steps than it has words is remembered, so that none like
// it is walked.
const most_steps_repeated = 64

// Joins the set of each identifier to those of the others that it's heard as.
pub fn join_confused(edit sets: UnionFind, dictionary: Dictionary) {
  claim every a: Int, b: Int {
    if are_joined(old sets, a, b) { are_joined(sets, a, b) }
  }

  count = dictionary.wording.size()
  batches = parallel.filled_by(batch_count, k => {
    pairs_in(dictionary, count * k / batch_count, count * (k + 1) / batch_count)
  })

  for pairs in batches {
    for (a, b) in pairs { _ = sets.union(a, b) }
  }
}

simd fn pairs_in(dictionary: Dictionary, low: Id, high: Id) -> List<(u32, u32)> {
  require high <= dictionary.wording.size()

  var listener = Listener {}, as_written = List<Word>(), read_out = List<Word>()
  for id in low..high {
    say(dictionary.wording, id, edit as_written, edit read_out)
    listener.listen(dictionary, id, as_written)
    if read_out != as_written { listener.listen(dictionary, id, read_out) }
  }

  take listener.pairs
}

// Someone may say an identifier's abbreviations as they're written, or read them out. Its numbers
// are said by name either way.
pub inline fn say(
  wording: Wording,
  id: Id,
  edit as_written: List<Word>,
  edit read_out: List<Word>,
) {
  require id < wording.size()
  claim are_below(as_written, wording.names.size()) and are_below(read_out, wording.names.size())

  as_written.clear()
  read_out.clear()
  for word in wording.words_in(id) {
    wording.speak(word, edit read_out)
    if wording.ease_of(word) is :number {
      wording.speak(word, edit as_written)
    } else {
      as_written.push(word)
    }
  }
}

// Thousands of identifiers may all be heard as each other. `sets` keeps that from taking quadratic
// memory, and `walked` from taking quadratic time.
type Listener {
  pairs: List<(u32, u32)> = [],
  sets: UnionFind = UnionFind.new(),
  walked: Set<Ways> = Set(),
  phrase: Phrase = Phrase(),
}

// Pairs an identifier with each that's all of `words`, which are one way to say it.
inline fn Listener.listen(edit self, dictionary: Dictionary, id: Id, words: [Word]) {
  proved require id < dictionary.wording.size()
    and are_below(words, dictionary.wording.names.size())

  @phrase.set_words(dictionary, words)

  // With only one way to write it, it finds just those that have the same letters.
  if not @phrase.has_several_ways() { return }

  // The earlier walk found all that this one would, and that includes this identifier.
  if not @walked.is_empty() and @walked.has(@phrase.ways(dictionary)) { return }

  @phrase.walk(dictionary, :wholes, 0)
  for step in @phrase.steps {
    other = @phrase.whole_at(dictionary, step) else continue
    if other != id and @sets.union(id, other) { @pairs.push((u32(id), u32(other))) }
  }

  if @phrase.steps.size > words.size + most_steps_repeated { @walked.add(@phrase.ways(dictionary)) }
}
