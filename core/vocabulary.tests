fn vocabulary_of(identifiers: [Text]) -> Vocabulary {
  var project = Project()
  project.add(identifiers.join(" "))
  Vocabulary(project, Lexicon())
}

fn expect_same_as_on_demand(vocabulary: Vocabulary) {
  var on_demand = copy vocabulary
  on_demand.prepared.outcomes.fill(none)
  for identifier in vocabulary.project.identifiers() {
    suggestion = vocabulary.suggest(identifier) else panic("an identifier has no phrase")
    expect on_demand.suggest(identifier) == suggestion
    expect on_demand.hear(suggestion.phrase) == vocabulary.hear(suggestion.phrase)
  }
}

test "suggestions are prepared in every batch, apart from a very long identifier's" {
  names = List.filled_by(batch_size + 20, n => "get_{Char(u8('a' + n % 26))}_item{n / 26}")
  vocabulary = vocabulary_of(names + ["x".repeat(longest_prepared + 1)])
  expect vocabulary.prepared.outcomes.find_where(outcome => outcome is none) == names.size
  expect_same_as_on_demand(vocabulary)
}

test "preparing gives up on nearly identical names, which are then suggested on demand" {
  names = List.filled_by(32, n => {
    List.filled_by(30, k => if ((n >> (k % 5)) & 1) == 0 { "a" } else { "b" }).join("_")
  })

  vocabulary = vocabulary_of(names)
  expect vocabulary.prepared.outcomes[0] is not none
  expect vocabulary.prepared.outcomes.any(outcome => outcome is none)
  expect_same_as_on_demand(vocabulary)
}

// Returns the work of preparing `count` names, each of which is a mix of two parts.
fn effort_for(count: Int, parts: (Str, Str)) -> Int {
  var project = Project()
  for n in 0..count {
    project.add(
      List.filled_by(10, k => if ((n >> k) & 1) == 0 { parts.0 } else { parts.1 }).join("")
    )
  }

  index = Index(Wording(project.spellings(), Lexicon()))
  prepared_batches(index, project, size: 4).sum(batch => batch.effort)
}

test "the work of preparing grows no faster than the project" {
  parts: (Str, Str) = each(("on_", "off_"), ("_2", "_two"), ("on_", "ON_"), ("on_", "on"))
  expect effort_for(1 << 10, parts) <= 3 * effort_for(1 << 9, parts)
}

test "a small change doesn't build the index again, but many do, and a large one does" {
  var vocabulary = vocabulary_of(List.filled_by(300, n => "name{n}"))
  file = vocabulary.add("fresh0").file
  expect vocabulary.overlay is not none and vocabulary.index.size() == 300

  var rebuilds = 0
  for n in 1..100 {
    vocabulary.replace(file, "fresh{n}")
    rebuilds += Int(vocabulary.overlay is none)
    expect vocabulary.project.id_count() < 350
  }

  expect 1 <= rebuilds <= 3
  vocabulary.remove(0)
  expect vocabulary.overlay is none and vocabulary.project.id_count() == 1
}

test "an overlay that's updated again and again is built into the index" {
  var vocabulary = vocabulary_of(List.filled_by(300, n => "name{n}"))
  vocabulary.add(List.filled_by(20, n => "fresh{n}").join(" "))
  file = vocabulary.add("").file
  expect vocabulary.index.size() == 300
  for n in 0..30 {
    vocabulary.replace(file, if n % 2 == 0 { "on" } else { "off" })
  }

  expect vocabulary.index.size() > 320
}
