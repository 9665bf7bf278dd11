// Writes one spoken phrase as two identifiers, and checks that neither is ever offered alone. It
// starts from the speech, so it doesn't depend on any rule for which identifiers sound alike.

import random { Rng }
import speakable { Lexicon, Project, Vocabulary }
import ./plain_scanner
import ./samples { offered, vocabulary_of }

// Each list has the ways to write one sound.
const sounds: List<List<Text>> = [
  ["right", "write", "rite"],
  ["sum", "some"],
  ["2", "two", "to"],
  ["a lot", "allot"],
  ["ice cream", "i scream"],
  ["copy"],
  ["file"],
  ["buffer"],
  ["end of file"],
]

const abbreviations: List<(Text, Text)> = [("buf", "buffer"), ("eof", "end of file")]

fn any_writing(edit rng: Rng, speech: [List<Text>], joints: [Str]) -> Text {
  var identifier = "_"
  for ways in speech {
    way = ways[rng.below(ways.size)]
    written = if rng.below(2) == 0
        and abbreviations.first_where(pair => pair.1 == way) is some(pair) {
      pair.0[..]
    } else {
      way[..]
    }

    for word in written.words() { identifier.add("{word}{joints[rng.below(joints.size)]}") }
  }

  identifier
}

test "two ways to write the same speech are only offered together" (seed: Int) {
  var rng = random.new(seed), project = Project()
  speech = List.filled_by(1 + rng.below(4), _ => copy sounds[rng.below(sounds.size)])

  // Nothing guesses where a word could be cut, so one of the two has to show all of its words.
  (a, b) = (any_writing(edit rng, speech, ["_"]), any_writing(edit rng, speech, ["_", ""]))
  project.add("{a} {b}")
  vocabulary = Vocabulary(project, Lexicon(abbreviations, sounds))
  for phrase in [a, b].list() + plain_scanner.words("{a} {b}") {
    options = offered(vocabulary.hear(phrase))
    expect (phrase, a, b, options.has(a) and options.has(b)) == (phrase, a, b, true)
  }
}

test "sound-alikes are still found among many names that can be written in the same ways" {
  var names = List.filled_by(1 << 7, n => {
    List.filled_by(7, k => if ((n >> k) & 1) == 0 { "right" } else { "write" }).join("_")
  })

  names += ["write".repeat(7), "copyWrite", "copyright"]
  vocabulary = vocabulary_of([names.join(" ")])
  expect offered(vocabulary.hear("copyright")) == ["copyWrite", "copyright"]
  expect offered(vocabulary.hear("write".repeat(7))).size == names.size - 2
}
