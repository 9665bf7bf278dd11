// Works out suggestions while the vocabulary is built, when every core can help. A voice tool goes
// on to ask for all of them, one at a time, and they're what its user says most.

part of vocabulary

// Both have an item for each identifier. One that has no outcome is left until it's asked for.
type Prepared { phrases: Names, outcomes: List<Outcome?> }

spec fn Prepared.agrees_with(self, index: Index) -> Bool {
  @outcomes.size == index.size() and are_searched(index, 0, @phrases.texts, @outcomes)
}

// Whether each outcome is what a search for its phrase finds. The first is for identifier `low`.
spec fn are_searched(index: Index, low: Int, phrases: Texts, outcomes: [Outcome?]) -> Bool {
  0 <= low <= index.size() - outcomes.size
    and phrases.size() == outcomes.size
    and every i, known in outcomes {
      if known is some(outcome) { index.has_outcome(low + i, phrases.at(i), outcome) }
    }
}

// In a project of nearly identical names, suggesting them all takes quadratic time, and building
// mustn't. So it has a budget, about three times what large C projects need, and it doesn't start
// on very long identifiers.
const effort_per_identifier = 500
const longest_prepared = 256
const batch_size = 256

type BatchSize = Int where 1 <= it <= batch_size

// The budget is shared among this many workers. Each only stops between suggestions, and one of
// those can take as long as reading every identifier, so a larger project mustn't have more.
const worker_count = 32

fn Prepared.new(index: Index, project: Project) -> Prepared {
  require index.size() == project.id_count()
  claim result.agrees_with(index)

  count = index.size()
  batches = prepared_batches(index, project, batch_size)
  var phrases = Texts(), outcomes = List<Outcome?>()
  phrases.reserve(count, total_size(batches.map(batch => batch.phrases.joined.size)))
  outcomes.reserve_exact(count)
  for k, batch in batches {
    invariant outcomes.size == min(k * batch_size, count)
    invariant are_searched(index, 0, phrases, outcomes)

    phrases.append(batch.phrases)
    outcomes.extend(batch.outcomes)
    while outcomes.size < batch.high {
      phrases.push("")
      outcomes.push(none)
    }
  }

  Prepared { phrases: Names.of(phrases), outcomes }
}

fn prepared_batches(index: Index, project: Project, size: BatchSize) -> List<Batch> {
  require index.size() == project.id_count()
  claim result.size == index.size().ceil_div(size)
  claim every k, batch in result { batch.is_number(k, size, index) }

  count = index.size().ceil_div(size)
  budget = effort_per_identifier * index.size() / count.clamp(1, worker_count)
  done =
    parallel.filled_by(worker_count, worker => work_through(index, project, size, worker, budget))
  List.filled_by(count, k => done[k % worker_count][k / worker_count])
}

// Returns a worker's batches. Hard names come together, so the batches are dealt out in turn.
fn work_through(
  index: Index,
  project: Project,
  size: BatchSize,
  worker: Int,
  budget: Int,
) -> List<Batch> {
  require index.size() == project.id_count() and 0 <= worker < worker_count
  claim (worker + result.size * worker_count) * size >= index.size()
  claim every i, batch in result { batch.is_number(worker + i * worker_count, size, index) }

  var batches = List<Batch>(), left = budget, low = worker * size
  while low < index.size() {
    invariant low == (worker + batches.size * worker_count) * size

    var batch = Batch { low, high: min(low + size, index.size()) }
    batch.prepare(index, project, left)
    left = left.saturating_sub(batch.effort)
    batches.push(batch)
    low += worker_count * size
  }

  batches
}

// The suggestions so far for the identifiers in `low..high`.
type Batch {
  low: Id,
  high: Id,
  phrases: Texts = Texts(),
  outcomes: List<Outcome?> = [],
  effort: Int = 0,
}

fn Batch.is_done(self) -> Bool { @low + @outcomes.size >= @high }

spec fn Batch.is_right(self, index: Index) -> Bool {
  @low + @outcomes.size <= @high <= index.size() and are_searched(index, @low, @phrases, @outcomes)
}

spec fn Batch.is_number(self, k: Int, size: Int, index: Index) -> Bool {
  @low == k * size and @high == min(@low + size, index.size()) and @is_right(index)
}

fn Batch.prepare(edit self, index: Index, project: Project, most_effort: Int) {
  proved require @is_right(index) and index.size() == project.id_count()
  claim @low == old @low and @high == old @high and @is_right(index)

  var trial = Trial()
  while not @is_done() and @effort < most_effort {
    decreases @high - @outcomes.size

    id = @low + @outcomes.size
    if project.spelling(id).size > longest_prepared {
      @phrases.push("")
      @outcomes.push(none)
      continue
    }

    phrase = index.shorten(id, edit trial)
    @effort = @effort.saturating_add(trial.effort())
    @phrases.push(phrase)
    @outcomes.push(index.outcome_of(id, phrase, edit trial))
  }

  @phrases.shrink_to_fit()
}

// Returns an identifier whose suggestion is this phrase, if it's known to match no other group.
inline fn Prepared.picked_out_by(self, phrase: Str, index: Index, project: Project) -> Id? {
  proved require @agrees_with(index) and index.size() == project.id_count()
  claim if result is some(id) { index.has_outcome(id, phrase, :picks_out) }

  id = try @phrases.guess(phrase)

  // All that the answer needs is loaded while the guess is checked.
  @outcomes.prefetch(id)
  index.groups.prefetch(id)
  @phrases.texts.starts.prefetch(id)
  project.spellings().joined.bytes.prefetch(project.spellings().starts[id])
  if @phrases.texts.bytes_at(id) == phrase.bytes and @outcomes[id] == :picks_out {
    id
  } else {
    none
  }
}
