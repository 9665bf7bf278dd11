// Lists the ways in which a heard phrase could be written, and looks them up.

import ./index { Index, Prefix, Term }
import ./lexicon { Lexicon, Spelling }
import ./words { words_of }

// For each heard word, the spellings that start there. Any chain of them from the first word to
// the last is a way to write the phrase. There can be too many chains to list.
pub type Phrase { spellings: List<List<Spelling>> }

pub fn Phrase.new(text: Str, lexicon: Lexicon) -> Phrase {
  heard = words_of(text)
  Phrase { spellings: List.filled_by(heard.size, start => lexicon.spellings_at(heard[start..])) }
}

// The number of heard words.
pub fn Phrase.size(self) -> Size { @spellings.size }

// The heard words from `start` up to `end` can be written as `term`.
pub data Hit { term: Term, start: Size, end: Size }

// Returns each term that a run of heard words from `start` can be written as. A chain of spellings
// is dropped as soon as no term begins with it, and chains that come to the same text are merged.
pub fn Phrase.hits<V: Owned>(self, index: Index<V>, start: Size) -> List<Hit> {
  var hits = List<Hit>()

  // The prefixes that each number of words can be written as.
  var reached: List<List<Prefix>> = [[index.empty_prefix()]]
  for at in start..@size() {
    if at - start == reached.size { break }
    for prefix in reached[at - start].take() {
      for spelling in @spellings[at] {
        longer = index.narrow(prefix, spelling.text) else continue
        end = at + spelling.word_count
        reached.grow_to(end - start + 1, [])
        if reached[end - start].has(longer) { continue }

        reached[end - start].push(longer)
        if index.exact(longer) is some(term) { hits.push(Hit { term, start, end }) }
      }
    }
  }

  hits
}
