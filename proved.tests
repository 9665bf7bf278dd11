import ./tests/samples { vocabulary_of }

test "a suggestion leads back wherever the cursor is" (cursor: Cursor?, prefer_file: Bool) {
  vocabulary = vocabulary_of(["parseHTTPHeader_v2 parseBody rightIndex", "writeIndex res response"])
  for identifier in vocabulary.project.identifiers() {
    expect suggest_then_hear(vocabulary, identifier, cursor, prefer_file)
  }
}
