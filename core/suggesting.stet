// Finds a short phrase for an identifier, by trying phrases on the vocabulary itself.

part of vocabulary

pub data Suggestion {
  phrase: Text,
  // No phrase was found for this identifier alone, so the speaker will have to pick a number too.
  needs_choice: Bool,
}

// A phrase is shortened from at most this many of an identifier's words, since trying to drop each
// one takes quadratic time. Only a run of encoded data is likely to have more.
const most_words_tried = 32

// Returns a short phrase that leads back to an identifier, or none if it isn't in the project.
pub fn Vocabulary.suggest(self, identifier: Str) -> Suggestion? {
  claim (result is none) == (@project.find(identifier) is none)

  // The phrase was tried as word numbers. A proof has to show that its text is heard the same way.
  tested claim if result is some(suggestion) and @project.find(identifier) is some(found) {
    @matches(suggestion.phrase).has(found)
      and suggestion.needs_choice == (@matches(suggestion.phrase).size > 1)
  }

  id = try @project.find(identifier)
  if @prepared.outcomes[id] is not :unknown {
    return @suggestion(id, @prepared.phrases.at(id), @prepared.outcomes[id])
  }

  var trial = Trial()
  outcome = @shorten(id, edit trial)
  @suggestion(id, @shortened_phrase(id, trial), outcome)
}

inline fn Vocabulary.suggestion(self, id: Id, take phrase: Text, outcome: Outcome) -> Suggestion {
  if outcome is :lost {
    panic("a suggested phrase doesn't lead back to its identifier")
  }

  Suggestion { phrase, needs_choice: outcome is :among_others or @groups.group_of(id) != id }
}

// What a phrase matches: just its identifier's group, that and others, or not that one.
type Outcome = picks_out | among_others | lost | unknown

// The memory for trying phrases, which can be used again.
type Trial { phrase: Phrase, search: Search, ranked: List<Size> = [], is_kept: List<Bool> = [] }

fn Trial.new() -> Trial { Trial { phrase: Phrase(), search: Search() } }

// Drops one word after another, worst first, if the rest still pick out the identifier's group.
// The best word always stays, so that parse_v2 isn't called just "two". It leaves the result in
// `trial`.
fn Vocabulary.shorten(self, id: Id, edit trial: Trial) -> Outcome {
  wording = @dictionary.wording
  words = wording.words_in(id)
  trial.is_kept.clear()
  trial.is_kept.grow_to(words.size, true)
  trial.ranked.clear()
  for i in 0..words.size { trial.ranked.push(i) }
  trial.ranked.sort_by(i => (Int(wording.ease_of(words[i])) << 32) + @owner_counts[words[i]])

  var is_shorter = words.size > most_words_tried
  if is_shorter {
    for i in trial.ranked[most_words_tried..] { trial.is_kept[i] = false }
    if not @picks_out(id, edit trial) { return @outcome_in_full(id, edit trial) }
  }

  for rank in reverse 1..min(words.size, most_words_tried) {
    i = trial.ranked[rank]
    trial.is_kept[i] = false
    if @picks_out(id, edit trial) { is_shorter = true } else { trial.is_kept[i] = true }
  }

  if is_shorter { :picks_out } else { @outcome_in_full(id, edit trial) }
}

fn Vocabulary.shortened_phrase(self, id: Id, trial: Trial) -> Text {
  @dictionary.wording.phrase(@dictionary.wording.words_in(id), trial.is_kept)
}

fn Vocabulary.picks_out(self, id: Id, edit trial: Trial) -> Bool {
  @try_phrase(id, stops_at_other: true, edit trial) == Found { own: true, other: false }
}

fn Vocabulary.outcome_in_full(self, id: Id, edit trial: Trial) -> Outcome {
  trial.is_kept.fill(true)
  found = @try_phrase(id, stops_at_other: false, edit trial)
  if not found.own { :lost } else if found.other { :among_others } else { :picks_out }
}

// Whether a phrase matched its identifier's own group, and whether it matched another.
data Found { own: Bool, other: Bool }

simd fn Vocabulary.try_phrase(self, id: Id, stops_at_other: Bool, edit trial: Trial) -> Found {
  trial.phrase.set_spoken(@dictionary, @dictionary.wording.words_in(id), trial.is_kept)
  group = @groups.group_of(id)
  var found = Found { own: false, other: false }
  @each_match(edit trial.phrase, edit trial.search, wants_all: not stops_at_other, matched => {
    if matched == id or (group != id and @groups.group_of(matched) == group) {
      found.own = true
    } else {
      found.other = true
    }

    not (found.other and stops_at_other)
  })

  found
}
