// Works out suggestions while the vocabulary is built, when every core can help. A voice tool goes
// on to ask for all of them, one at a time, and they're what its user says most.

part of vocabulary

// Both have an item for each identifier. One that has no outcome is left until it's asked for.
type Prepared { phrases: Names, outcomes: List<Outcome?> }

spec fn Prepared.agrees_with(self, index: Index) -> Bool {
  @outcomes.size == index.size() and are_searched(index, 0, @phrases.texts, @outcomes)
}

// Whether each outcome is what a search for its phrase finds. The first is for identifier `low`.
spec fn are_searched(index: Index, low: Int, phrases: Texts, outcomes: [Outcome?]) -> Bool {
  0 <= low <= index.size() - outcomes.size
    and phrases.size() == outcomes.size
    and every i, known in outcomes {
      if known is some(outcome) { index.has_outcome(low + i, phrases.at(i), outcome) }
    }
}

// In a project of nearly identical names, suggesting them all takes quadratic time, and building
// mustn't. So it has a budget, about three times what large C projects need, and it doesn't start
// on very long identifiers.
const effort_per_identifier = 500
const longest_prepared = 256
const batch_size = 256

fn Prepared.new(index: Index, project: Project) -> Prepared {
  require index.size() == project.size()
  claim result.agrees_with(index)

  count = index.size()
  batches = prepared_batches(index, project)
  var phrases = Texts(), outcomes = List<Outcome?>()
  phrases.reserve(count, total_size(batches.map(batch => batch.phrases.joined.size)))
  outcomes.reserve_exact(count)
  for k, batch in batches {
    invariant outcomes.size == min(k * batch_size, count)
    invariant are_searched(index, 0, phrases, outcomes)

    phrases.append(batch.phrases)
    outcomes.extend(batch.outcomes)
    while outcomes.size < batch.high {
      phrases.push("")
      outcomes.push(none)
    }
  }

  Prepared { phrases: Names.of(phrases), outcomes }
}

fn prepared_batches(index: Index, project: Project) -> List<Batch> {
  require index.size() == project.size()
  claim are_batches(result, index)

  count = index.size()
  var batches = List.filled_by(count.ceil_div(batch_size), k => {
    Batch { low: k * batch_size, high: min((k + 1) * batch_size, count) }
  })

  // Hard names come together, so a second round gives their batches what the others didn't need.
  for _ in 0..2 {
    var left = effort_per_identifier * count
    for batch in batches { left = left.saturating_sub(batch.effort) }
    share = left / max(batches.count(batch => not batch.is_done()), 1)
    batches.parallel_each((_, edit batch) => {
      batch.prepare(index, project, batch.effort.saturating_add(share))
    })
  }

  batches
}

spec fn are_batches(batches: [Batch], index: Index) -> Bool {
  batches.size == index.size().ceil_div(batch_size) and every k, batch in batches {
    batch.low == k * batch_size
      and batch.high == min((k + 1) * batch_size, index.size())
      and batch.is_right(index)
  }
}

// The suggestions so far for the identifiers in `low..high`.
type Batch {
  low: Id,
  high: Id,
  phrases: Texts = Texts(),
  outcomes: List<Outcome?> = [],
  effort: Int = 0,
}

fn Batch.is_done(self) -> Bool { @low + @outcomes.size >= @high }

spec fn Batch.is_right(self, index: Index) -> Bool {
  @low + @outcomes.size <= @high <= index.size() and are_searched(index, @low, @phrases, @outcomes)
}

fn Batch.prepare(edit self, index: Index, project: Project, most_effort: Int) {
  proved require @is_right(index) and index.size() == project.size()
  claim @low == old @low and @high == old @high and @is_right(index)

  var trial = Trial()
  while not @is_done() and @effort < most_effort {
    decreases @high - @outcomes.size

    id = @low + @outcomes.size
    if project.spelling(id).size > longest_prepared {
      @phrases.push("")
      @outcomes.push(none)
      continue
    }

    phrase = index.shorten(id, edit trial)
    @effort = @effort.saturating_add(trial.effort())
    @phrases.push(phrase)
    @outcomes.push(index.outcome_of(id, phrase, edit trial))
  }

  @phrases.shrink_to_fit()
}

// Returns an identifier whose suggestion is this phrase, if it's known to match no other group.
inline fn Prepared.picked_out_by(self, phrase: Str, index: Index, project: Project) -> Id? {
  proved require @agrees_with(index) and index.size() == project.size()
  claim if result is some(id) { index.has_outcome(id, phrase, :picks_out) }

  id = try @phrases.guess(phrase)

  // All that the answer needs is loaded while the guess is checked.
  @outcomes.prefetch(id)
  index.groups.prefetch(id)
  @phrases.texts.starts.prefetch(id)
  project.spellings().joined.bytes.prefetch(project.spellings().starts[id])
  if @phrases.texts.bytes_at(id) == phrase.bytes and @outcomes[id] == :picks_out {
    id
  } else {
    none
  }
}
