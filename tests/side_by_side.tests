// A recognizer may write two numbers as one, so no suggestion may bring two together.

import speakable { Suggestion }
import ./samples { offered, vocabulary_of }

test "a suggestion keeps a word between two numbers" {
  vocabulary = vocabulary_of(["matrix2x4 matrix2x3 matrix4x4 matrix3x4 vec2x4"])
  expect vocabulary.suggest("matrix2x4")
    == Suggestion { phrase: "matrix two x four", needs_choice: false }
  for phrase in ["matrix two x four", "matrix 2 x 4", "matrix two four"] {
    expect vocabulary.hear(phrase) == :one("matrix2x4")
  }

  expect vocabulary.hear("matrix 24") is :nothing
}

test "numbers that are side by side in a name are still said so" {
  vocabulary = vocabulary_of(["mode_2_4 mode_2_3 mode_3_4"])
  expect vocabulary.suggest("mode_2_4")
    == Suggestion { phrase: "mode two four", needs_choice: false }
  expect vocabulary.hear("mode 24") == :one("mode_2_4")
}

fn heard_joined(source: Str, phrase: Str) -> List<Text> {
  offered(vocabulary_of([source]).hear(phrase))
}

// README.md gives these limits.
test heard_joined {
  "mode_1_2_4", "mode 124"     => ["mode_1_2_4"]
  "set_mode_2_4", "mode 24"    => ["set_mode_2_4"]
  "set_mode_1_2_4", "mode 124" => []
  "mode_two_four", "mode 24"   => []
  "mode_20_4", "mode 24"       => []
}
