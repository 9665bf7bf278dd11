test "identifiers in different batches share their words' numbers" {
  var identifiers = Texts()
  for n in 0..2 * least_batch_size + 1 { identifiers.push("getItem{n}_größe{n % 200}") }
  wording = Wording(identifiers, Lexicon())
  expect wording.size() == identifiers.size()
  for n in 0..wording.size() {
    expect wording.words_in(n).map(word => wording.names.at(word)).join(" ")
      == "get item {n} grösse {n % 200}"
  }
}
