// Works out suggestions while the vocabulary is built, when every core can help. A voice tool goes
// on to ask for all of them, one at a time.

part of vocabulary

// An identifier whose outcome is `:unknown` is left until it's asked for.
type Prepared { outcomes: List<Outcome> = [], is_kept: List<Bool> = [] }

// In a project of nearly identical names, suggesting them all takes quadratic time, and building
// mustn't. So very long identifiers are left, as is the rest of a batch that has used up its
// effort.
const batch_size = 512
const longest_prepared = 256
const effort_per_identifier = 1000

fn Vocabulary.prepare(self) -> Prepared {
  wording = @dictionary.wording
  count = wording.size()
  bounds = List.filled_by(
    count.ceil_div(batch_size) + 1,
    k => wording.first_of(min(k * batch_size, count)),
  )
  var is_kept = List.filled(wording.first_of(count), true)
  batches = parallel.map_parts(edit is_kept, bounds, (k, edit part) => {
    @prepare_batch(k * batch_size, min((k + 1) * batch_size, count), edit part)
  })

  Prepared { outcomes: batches.flatten(), is_kept }
}

fn Vocabulary.prepare_batch(self, low: Id, high: Id, edit is_kept: [Bool]) -> List<Outcome> {
  wording = @dictionary.wording
  base = wording.first_of(low)
  var outcomes = List.filled(high - low, Outcome.unknown), trial = Trial()
  for id in low..high {
    if trial.phrase.effort + trial.search.effort > effort_per_identifier * (high - low) { break }
    if @project.spelling(id).size > longest_prepared { continue }

    edit own = is_kept[wording.first_of(id) - base..wording.first_of(id + 1) - base]
    outcomes[id - low] = @shorten(id, edit own, edit trial)
  }

  outcomes
}
