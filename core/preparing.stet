// Works out suggestions while the vocabulary is built, when every core can help. A voice tool goes
// on to ask for all of them, one at a time, and they're what its user says most.

part of vocabulary

// Both have an item for each identifier. One whose outcome is `:unknown` is left until it's asked
// for.
type Prepared { phrases: Names = Names(), outcomes: List<Outcome> = [] }

// In a project of nearly identical names, suggesting them all takes quadratic time, and building
// mustn't. So it has a budget, about three times what large C projects need, and it doesn't start
// on very long identifiers.
const effort_per_identifier = 500
const longest_prepared = 256
const batch_size = 256

fn Vocabulary.prepare(self) -> Prepared {
  count = @project.size()
  var batches = List.filled_by(count.ceil_div(batch_size), k => {
    Batch { low: k * batch_size, high: min((k + 1) * batch_size, count) }
  })

  // Hard names come together, so a second round gives their batches what the others didn't need.
  budget = effort_per_identifier * count
  for _ in 0..2 {
    share = (budget - batches.sum(batch => batch.effort))
      / max(batches.count(batch => not batch.is_done()), 1)
    batches.parallel_each((_, edit batch) => @prepare_batch(edit batch, batch.effort + share))
  }

  var phrases = Texts(), outcomes = List<Outcome>()
  phrases.reserve(count, batches.sum(batch => batch.phrases.joined.size))
  outcomes.reserve_exact(count)
  for edit batch in batches {
    while not batch.is_done() { batch.skip() }
    phrases.append(batch.phrases)
    outcomes.extend(batch.outcomes)
  }

  Prepared { phrases: Names.of(phrases), outcomes }
}

// The suggestions so far for the identifiers in `low..high`.
type Batch {
  low: Id,
  high: Id,
  phrases: Texts = Texts(),
  outcomes: List<Outcome> = [],
  effort: Int = 0,
}

fn Batch.is_done(self) -> Bool { @low + @outcomes.size == @high }

fn Batch.skip(edit self) {
  @phrases.push("")
  @outcomes.push(:unknown)
}

fn Vocabulary.prepare_batch(self, edit batch: Batch, most_effort: Int) {
  earlier_effort = batch.effort
  var trial = Trial()
  while not batch.is_done() and batch.effort < most_effort {
    id = batch.low + batch.outcomes.size
    if @project.spelling(id).size > longest_prepared {
      batch.skip()
      continue
    }

    batch.outcomes.push(@shorten(id, edit trial))
    batch.phrases.push(@shortened_phrase(id, trial))
    batch.effort = earlier_effort + trial.phrase.effort + trial.search.effort
  }

  batch.phrases.shrink_to_fit()
}

// Returns the group that a phrase matches, if it's a suggestion that's known to match no other.
inline fn Vocabulary.prepared_group(self, phrase: Str) -> Group? {
  id = try @prepared.phrases.guess(phrase)

  // All that the answer needs is loaded while the guess is checked.
  @prepared.outcomes.prefetch(id)
  @groups.prefetch(id)
  @prepared.phrases.texts.starts.prefetch(id)
  @project.spellings().joined.bytes.prefetch(@project.spellings().starts[id])
  if @prepared.phrases.texts.bytes_at(id) != phrase.bytes
      or @prepared.outcomes[id] is not :picks_out {
    return none
  }

  @groups.group_of(id)
}
