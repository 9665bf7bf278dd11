// Finds a short phrase for an identifier, by trying phrases on the vocabulary itself.

part of vocabulary

pub data Suggestion {
  phrase: Text,
  // No phrase was found for this identifier alone, so the speaker will have to pick a number too.
  needs_choice: Bool,
}

// A phrase is shortened from at most this many of an identifier's words, since trying to drop each
// one takes quadratic time. Only a run of encoded data is likely to have more.
const most_words_tried = 32

// Returns a short phrase that leads back to an identifier, or none if it isn't in the project.
pub fn Vocabulary.suggest(self, identifier: Str) -> Suggestion? {
  claim (result is none) == (@project.find(identifier) is none)
  tested claim if result is some(suggestion) and @project.find(identifier) is some(found) {
    @matches(suggestion.phrase).has(found)
      and suggestion.needs_choice == (@matches(suggestion.phrase).size > 1)
  }

  id = try @project.find(identifier)
  wording = @dictionary.wording
  if @prepared.outcomes[id] is not :unknown {
    is_kept = @prepared.is_kept[wording.first_of(id)..wording.first_of(id + 1)]
    return @suggestion(id, is_kept, @prepared.outcomes[id])
  }

  var trial = Trial(), is_kept = List.filled(wording.words_in(id).size, true)
  outcome = @shorten(id, edit is_kept, edit trial)
  @suggestion(id, is_kept, outcome)
}

inline fn Vocabulary.suggestion(self, id: Id, is_kept: [Bool], outcome: Outcome) -> Suggestion {
  if outcome is :lost {
    panic("a suggested phrase doesn't lead back to its identifier")
  }

  phrase = @dictionary.wording.phrase(@dictionary.wording.words_in(id), is_kept)
  Suggestion { phrase, needs_choice: outcome is :in_choice }
}

// What hearing a phrase does for the identifier that it's meant for.
type Outcome = alone | in_choice | lost | unknown

// The memory for trying phrases, which can be used again.
type Trial { phrase: Phrase, search: Search, ranked: List<Size> }

fn Trial.new() -> Trial { Trial { phrase: Phrase(), search: Search(), ranked: [] } }

// Drops one word after another, worst first, if the rest still pick out the identifier's group.
// The best word always stays, so that parse_v2 isn't called just "two". `is_kept` has an item for
// each word, and they start out true.
fn Vocabulary.shorten(self, id: Id, edit is_kept: [Bool], edit trial: Trial) -> Outcome {
  wording = @dictionary.wording
  words = wording.words_in(id)
  trial.ranked.clear()
  for i in 0..words.size { trial.ranked.push(i) }
  trial.ranked.sort_by(i => (Int(wording.ease_of(words[i])) << 32) + @owner_counts[words[i]])

  var is_shorter = words.size > most_words_tried
  if is_shorter {
    for i in trial.ranked[most_words_tried..] { is_kept[i] = false }
    if not @picks_out(id, is_kept, edit trial) {
      is_kept.fill(true)
      return @outcome_in_full(id, is_kept, edit trial)
    }
  }

  for rank in reverse 1..min(words.size, most_words_tried) {
    i = trial.ranked[rank]
    is_kept[i] = false
    if @picks_out(id, is_kept, edit trial) { is_shorter = true } else { is_kept[i] = true }
  }

  if not is_shorter { return @outcome_in_full(id, is_kept, edit trial) }
  if @groups.group_of(id) == id { :alone } else { :in_choice }
}

fn Vocabulary.picks_out(self, id: Id, is_kept: [Bool], edit trial: Trial) -> Bool {
  @try_phrase(id, is_kept, stops_at_other: true, edit trial) == Found { own: true, other: false }
}

fn Vocabulary.outcome_in_full(self, id: Id, is_kept: [Bool], edit trial: Trial) -> Outcome {
  found = @try_phrase(id, is_kept, stops_at_other: false, edit trial)
  if not found.own { return :lost }
  if @groups.group_of(id) == id and not found.other { :alone } else { :in_choice }
}

// Whether a phrase matched its identifier's own group, and whether it matched another.
data Found { own: Bool, other: Bool }

simd fn Vocabulary.try_phrase(
  self,
  id: Id,
  is_kept: [Bool],
  stops_at_other: Bool,
  edit trial: Trial,
) -> Found {
  trial.phrase.set_spoken(@dictionary, @dictionary.wording.words_in(id), is_kept)
  group = @groups.group_of(id)
  var found = Found { own: false, other: false }
  @each_match(edit trial.phrase, edit trial.search, wants_all: not stops_at_other, matched => {
    if matched == id or (group != id and @groups.group_of(matched) == group) {
      found.own = true
    } else {
      found.other = true
    }

    not (found.other and stops_at_other)
  })

  found
}
