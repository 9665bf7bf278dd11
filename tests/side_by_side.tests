// A recognizer may write two numbers as one, so no suggestion may bring two together.

import random
import speakable { Lexicon, Project, Suggestion, Vocabulary }
import ./samples { expect_all_lead_back, offered, vocabulary_of }

test "a suggestion keeps a word between two numbers" {
  vocabulary = vocabulary_of(["matrix2x4 matrix2x3 matrix4x4 matrix3x4 vec2x4"])
  expect vocabulary.suggest("matrix2x4")
    == Suggestion { phrase: "matrix two x four", needs_choice: false }
  for phrase in ["matrix two x four", "matrix 2 x 4", "matrix two four"] {
    expect vocabulary.hear(phrase) == :one("matrix2x4")
  }

  expect vocabulary.hear("matrix 24") is :nothing
}

test "numbers that are side by side in a name are still said so" {
  vocabulary = vocabulary_of(["mode_2_4 mode_2_3 mode_3_4"])
  expect vocabulary.suggest("mode_2_4")
    == Suggestion { phrase: "mode two four", needs_choice: false }
  expect vocabulary.hear("mode 24") == :one("mode_2_4")
}

fn heard_joined(source: Str, phrase: Str) -> List<Text> {
  offered(vocabulary_of([source]).hear(phrase))
}

// README.md gives these limits.
test heard_joined {
  "mode_1_2_4", "mode 124"     => ["mode_1_2_4"]
  "set_mode_2_4", "mode 24"    => ["set_mode_2_4"]
  "set_mode_1_2_4", "mode 124" => []
  "mode_two_four", "mode 24"   => []
  "mode_20_4", "mode 24"       => []
}

// Each word of a name, and how it's said.
const sayings: List<(Text, Text)> = [
  ("x", "x"),
  ("row", "row"),
  ("2", "two"),
  ("40", "forty"),
  ("128", "one two eight"),
  ("six", "six"),
  ("sixtyfour", "sixtyfour"),
  ("b64", "base 64"),
  ("dd", "three dee"),
  ("utf8", "unicode"),
]

const numbers: [Str] = ["one", "two", "three", "six", "eight", "forty", "64", "sixtyfour"]

// Whether a phrase is some of a name's spoken words, with none left out between two numbers.
fn keeps_numbers_apart(phrase: Str, spoken: [Text], must_go_on: Bool = false) -> Bool {
  if phrase.is_empty() { return true }
  said = spoken.first() else return false
  if not must_go_on and keeps_numbers_apart(phrase, spoken[1..]) { return true }

  rest = phrase.strip_prefix("{said} ") else return false
  last = said.words().last() else never
  keeps_numbers_apart(rest, spoken[1..], numbers.has(last) and numbers.has(rest.cut(' ').0))
}

test "no suggestion brings two numbers together, before or after a change" (seed: Int) {
  var rng = random.new(seed), project = Project()
  words = List.filled_by(4, _ => copy sayings[rng.below(sayings.size)])

  // With this ending, a name has too many words for all of them to be tried.
  ending = List.filled_by(if rng.below(8) == 0 { 29 } else { 0 }, i => {
    ("o".repeat(i + 2), "o".repeat(i + 2))
  })

  drawn = List.filled_by(20, _ => {
    List.filled_by(1 + rng.below(6), _ => copy words[rng.below(words.size)]) + ending
  })

  names = drawn.map(name => "_" + name.map(word => copy word.0).join("_"))
  project.add("{names.join(" ")} {"q".repeat(100)}")
  var vocabulary = Vocabulary(project, Lexicon(sayings.last_items(3)))
  if rng.below(2) == 0 { vocabulary.add("other") }

  expect_all_lead_back(vocabulary)
  for i, name in names {
    phrase = (try vocabulary.suggest(name)).phrase
    spoken = drawn[i].map(word => copy word.1)
    expect (name, phrase, keeps_numbers_apart("{phrase} ", spoken)) == (name, phrase, true)
  }
}
