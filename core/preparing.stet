// Works out suggestions while the vocabulary is built, when every core can help. A voice tool goes
// on to ask for all of them, one at a time.

part of vocabulary

// An identifier whose outcome is `:unknown` is left until it's asked for.
type Prepared { outcomes: List<Outcome> = [], is_kept: List<Bool> = [] }

// In a project of nearly identical names, suggesting them all takes quadratic time, and building
// mustn't. So it has a budget, about three times what large C projects need, and it doesn't start
// on very long identifiers.
const effort_per_identifier = 500
const longest_prepared = 256
const batch_size = 256

fn Vocabulary.prepare(self) -> Prepared {
  wording = @dictionary.wording
  count = wording.size()
  var batches = List.filled_by(count.ceil_div(batch_size), k => {
    (low, high) = (k * batch_size, min((k + 1) * batch_size, count))
    Batch {
      low,
      outcomes: List.filled(high - low, :unknown),
      is_kept: List.filled(wording.first_of(high) - wording.first_of(low), true),
    }
  })

  // Hard names come together, so a second round gives their batches what the others didn't need.
  budget = effort_per_identifier * count
  for _ in 0..2 {
    share = (budget - batches.sum(batch => batch.effort))
      / max(batches.count(batch => not batch.is_done()), 1)
    batches.parallel_each((_, edit batch) => @prepare_batch(edit batch, batch.effort + share))
  }

  Prepared {
    outcomes: batches.flat_map(batch => batch.outcomes),
    is_kept: batches.flat_map(batch => batch.is_kept),
  }
}

// The identifiers from `low` on, of which it has got through `tried`.
type Batch {
  low: Id,
  outcomes: List<Outcome>,
  is_kept: List<Bool>,
  tried: Size = 0,
  effort: Int = 0,
}

fn Batch.is_done(self) -> Bool { @tried == @outcomes.size }

fn Vocabulary.prepare_batch(self, edit batch: Batch, most_effort: Int) {
  wording = @dictionary.wording
  (base, earlier_effort) = (wording.first_of(batch.low), batch.effort)
  var trial = Trial()
  while not batch.is_done() and batch.effort < most_effort {
    id = batch.low + batch.tried
    if @project.spelling(id).size <= longest_prepared {
      edit is_kept = batch.is_kept[wording.first_of(id) - base..wording.first_of(id + 1) - base]
      batch.outcomes[batch.tried] = @shorten(id, edit is_kept, edit trial)
    }

    batch.tried += 1
    batch.effort = earlier_effort + trial.phrase.effort + trial.search.effort
  }
}
