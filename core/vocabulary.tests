fn vocabulary_of(identifiers: [Text]) -> Vocabulary {
  var project = Project()
  project.add(identifiers.join(" "))
  Vocabulary(project, Lexicon())
}

fn expect_same_as_on_demand(vocabulary: Vocabulary) {
  var on_demand = copy vocabulary
  on_demand.prepared.outcomes.fill(none)
  for identifier in vocabulary.project.identifiers() {
    suggestion = vocabulary.suggest(identifier) else panic("an identifier has no phrase")
    expect on_demand.suggest(identifier) == suggestion
    expect on_demand.hear(suggestion.phrase) == vocabulary.hear(suggestion.phrase)
  }
}

test "suggestions are prepared in every batch, apart from a very long identifier's" {
  names = List.filled_by(batch_size + 20, n => "get_{Char(u8('a' + n % 26))}_item{n / 26}")
  vocabulary = vocabulary_of(names + ["x".repeat(longest_prepared + 1)])
  expect vocabulary.prepared.outcomes.find_where(outcome => outcome is none) == names.size
  expect_same_as_on_demand(vocabulary)
}

test "preparing gives up on nearly identical names, which are then suggested on demand" {
  names = List.filled_by(32, n => {
    List.filled_by(30, k => if ((n >> (k % 5)) & 1) == 0 { "a" } else { "b" }).join("_")
  })

  vocabulary = vocabulary_of(names)
  expect vocabulary.prepared.outcomes[0] is not none
  expect vocabulary.prepared.outcomes.any(outcome => outcome is none)
  expect_same_as_on_demand(vocabulary)
}
