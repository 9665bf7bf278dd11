// Finds a short phrase for an identifier, by trying phrases on the vocabulary itself.

part of vocabulary

pub data Suggestion {
  phrase: Text,
  // No phrase was found for this identifier alone, so the speaker will have to pick a number too.
  needs_choice: Bool,
}

// A phrase is shortened from at most this many of an identifier's words, since trying to drop each
// one takes quadratic time. Only a run of encoded data is likely to have more.
const most_words_tried = 32

// Returns a short phrase that leads back to an identifier, or none if it isn't in the project.
pub fn Vocabulary.suggest(self, identifier: Str) -> Suggestion? {
  claim (result is none) == (@project.find(identifier) is none)
  claim if result is some(suggestion) and @project.find(identifier) is some(found) {
    @matches(suggestion.phrase).has(found)
      and suggestion.needs_choice == (@matches(suggestion.phrase).size > 1)
  }

  id = try @project.find(identifier)
  phrase = @short_phrase(id)
  matches = @matches(phrase)
  if not matches.has(id) {
    panic("a suggested phrase doesn't lead back to its identifier")
  }

  Suggestion { phrase, needs_choice: matches.size > 1 }
}

// Drops one word after another, worst first, if the rest still pick out the identifier's group.
// The best word always stays, so that parse_v2 isn't called just "two".
fn Vocabulary.short_phrase(self, id: Id) -> Text {
  words = @dictionary.wording.words_in(id)
  var kept = List<Size>.filled_by(words.size, i => i)
  kept.sort_by(i => (Int(@dictionary.wording.ease_of(words[i])), @owner_counts[words[i]]))
  kept.truncate(most_words_tried)

  var best = @dictionary.wording.phrase(words)
  if kept.size < words.size {
    shorter = @phrase_of(words, kept)
    if not @picks_out(shorter, id) { return best }
    best = shorter
  }

  for rank in reverse 1..kept.size {
    dropped = kept.remove(rank)
    shorter = @phrase_of(words, kept)
    if @picks_out(shorter, id) { best = shorter } else { kept.insert(rank, dropped) }
  }

  best
}

fn Vocabulary.phrase_of(self, words: [Word], kept: [Size]) -> Text {
  @dictionary.wording.phrase(kept.sorted().map(i => words[i]))
}

simd fn Vocabulary.picks_out(self, text: Str, id: Id) -> Bool {
  var phrase = Phrase(), search = Search(), is_alone = false
  phrase.set_text(@dictionary, text)
  @each_match(edit phrase, edit search, found => {
    is_alone = @groups.group_of(found) == @groups.group_of(id)
    is_alone
  })

  is_alone
}
