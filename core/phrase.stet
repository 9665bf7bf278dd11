// Lists the ways in which a heard phrase could be written.

import ./lexicon { Lexicon }
import ./words { words_of }

// A way to write the heard words from some position up to `end`.
pub data Spelling { text: Text, end: Size }

// For each heard word, the spellings that start there. Any chain of them from the first word to
// the last is a way to write the phrase. There can be too many chains to list.
pub data Phrase { spellings: List<List<Spelling>> }

pub fn Phrase.new(text: Str, lexicon: Lexicon) -> Phrase {
  heard = words_of(text)
  spellings = List.filled_by(heard.size, start => {
    var found = List<Spelling>()
    for end in start + 1..=min(start + lexicon.longest_entry, heard.size) {
      for word in lexicon.spellings_of(heard[start..end]) {
        found.push(Spelling { text: word, end })
      }
    }

    found
  })

  Phrase { spellings }
}

// The number of heard words.
pub fn Phrase.size(self) -> Size { @spellings.size }
