// Compares the vocabulary with the plain listener on random projects. They're made of a few words,
// so that their identifiers often overlap and sound alike.

import random { Rng }
import speakable { Cursor }
import ./plain_listener
import ./samples { expect_all_lead_back, offered, vocabulary_of }

const written_words: List<Text> = [
  "file", "name", "filename", "right", "write", "buf", "buffer", "res", "result", "response", "db",
  "data", "base", "database", "2", "to",
]

const heard_words: List<Text> = written_words.filter(word => word != "db") + ["two", "bass"]

fn any_words(edit rng: Rng, words: [Text], most: Int) -> List<Text> {
  List.filled_by(1 + rng.below(most), _ => copy words[rng.below(words.size)])
}

fn any_identifier(edit rng: Rng) -> Text {
  words = any_words(edit rng, written_words, 4)
  identifier = match rng.below(4) {
    0 => words.join("_")
    1 => words.join("_").upper_ascii()
    2 => words.map(word => word[..1].upper_ascii() + word[1..]).join("")
    else => words.join("")
  }

  // Digits that touched would make other numbers than the one that the plain listener knows.
  "_{identifier.replace("2", "2_")}"
}

// Returns some different identifiers, and three files that use them.
fn any_project(edit rng: Rng) -> (List<Text>, List<Text>) {
  uses = List.filled_by(1 + rng.below(40), _ => any_identifier(edit rng))
  var files = List.filled(3, copy "")
  for identifier in uses + any_words(edit rng, uses, 20) {
    files[rng.below(3)].add("{identifier}{" ".repeat(1 + rng.below(5))}")
  }

  (Set.of(uses).keys(), files)
}

test "a phrase gets the plain listener's identifiers, nearest first" (seed: Int) {
  var rng = random.new(seed)
  (identifiers, files) = any_project(edit rng)
  vocabulary = vocabulary_of(files)
  for _ in 0..10 {
    heard = any_words(edit rng, heard_words, 3)
    cursor = Cursor { file: rng.below(3), offset: rng.below(300) }
    answer = vocabulary.hear(heard.join(" "), cursor)
    expect offered(answer).sorted() == plain_listener.hear(identifiers, heard)

    :choice(options) = answer else continue
    expect options.size > 1
    expect options.is_sorted_by(option => option.distance else Int.max_value())
    for i, option in options {
      expect option.number == i + 1
      expect option.distance
        == plain_listener.distance(files[cursor.file], option.identifier, cursor.offset)
    }
  }
}

test "a suggestion leads back, with all that sounds alike, and is no worse than saying it all" (
  seed: Int,
) {
  var rng = random.new(seed)
  (identifiers, files) = any_project(edit rng)
  vocabulary = vocabulary_of(files)
  expect_all_lead_back(vocabulary)
  for identifier in identifiers {
    phrase = (try vocabulary.suggest(identifier)).phrase
    options = offered(vocabulary.hear(phrase))
    for other in identifiers {
      if plain_listener.sound_alike(identifier, other) { expect options.has(other) }
    }

    in_full = plain_listener.spoken(plain_listener.words_in(identifier))
    expect phrase.words().count() <= in_full.size
    expect options.size <= offered(vocabulary.hear(in_full.join(" "))).size
  }
}
