// Says the numbers in abbreviations' meanings in each way that a speaker might.

import random { Rng }
import speakable { Cursor, Lexicon, Option, Project, Vocabulary }
import ./numbers { ways_to_say }
import ./plain_vocabulary { number_name }
import ./samples { offered }

const abbreviations: List<(Text, Text)> = [
  ("b64", "base64"),
  ("u16", "unsigned 16"),
  ("u32", "unsigned thirty two"),
  ("u128", "unsigned 128"),
  ("nf", "error 404"),
  ("rb", "read buf"),
  ("buf", "buffer"),
]

fn built(source: Str, take lexicon: Lexicon) -> Vocabulary {
  var project = Project()
  project.add(source)
  Vocabulary(project, lexicon)
}

// The answer has to be the same if the file is added to an empty vocabulary.
fn heard(source: Str, phrase: Str) -> List<Text> {
  lexicon = Lexicon(abbreviations)
  var added = Vocabulary(Project(), lexicon)
  added.add(source)
  expect added.hear(phrase) == built(source, lexicon).hear(phrase)
  offered(added.hear(phrase))
}

const codecs = "b64_encode base64_encode_url b64_decode"

test heard {
  codecs, "base 64 encode"                   => ["b64_encode"]
  codecs, "base sixty four encode"           => ["b64_encode"]
  codecs, "base six four encode"             => ["b64_encode"]
  codecs, "base sixty four decode"           => ["b64_decode"]
  codecs, "base sixty four url"              => ["base64_encode_url"]
  codecs, "base sixty decode"                => []
  "read_u16 read_u32", "unsigned sixteen"    => ["read_u16"]
  "read_u16 read_u32", "unsigned one six"    => ["read_u16"]
  "read_u16 read_u32", "read unsigned 32"    => ["read_u32"]
  "read_u16 read_u32", "unsigned three two"  => ["read_u32"]
  "read_u16 read_u32", "unsigned thirty two" => ["read_u32"]
  "read_u16 read_u32", "unsigned 302"        => []
  "show_nf rb_size", "error four zero four"  => ["show_nf"]
  "show_nf rb_size", "error forty four"      => []
  "show_nf rb_size", "read buf size"         => ["rb_size"]
  "show_nf rb_size", "read buffer size"      => []
}

test "an abbreviation is offered beside a name that has its meaning's words" {
  phrase = each("unsigned 128", "unsigned one two eight", "unsigned one twenty eight")
  vocabulary = built("read_u128 unsigned128_max", Lexicon(abbreviations))
  expect vocabulary.hear(phrase, Cursor { file: 0, offset: 0 }) == :choice([
    Option { number: 1, identifier: "read_u128", distance: 0 },
    Option { number: 2, identifier: "unsigned128_max", distance: 10 },
  ])
}

// A few words and numbers, with no two numbers together.
fn any_meaning(edit rng: Rng) -> List<Text> {
  words: [Str] = ["base", "right", "bit"]
  first = rng.below(2)
  List.filled_by(1 + first + rng.below(4), i => {
    if i % 2 != first { return copy words[rng.below(words.size)] }
    List.filled_by(1 + rng.below(5), _ => "{max(rng.below(13) - 3, 0)}").join("")
  })
}

fn any_saying(edit rng: Rng, meaning: [Text]) -> Text {
  said = meaning.map(word => {
    if not word[0].is_digit() { return copy word }
    ways = ways_to_say(word) + [word, word.chars.map(digit => "{digit}").join(" ")]
    copy ways[rng.below(ways.size)]
  })

  said.join(" ")
}

// "Forty sixty" may be said as "forty six zero", which is also a way to say 460.
fn has_loose_ten(meaning: Str) -> Bool {
  List.filled_by(90, n => "ty {number_name(10 + n)[0]}").any(pair => meaning.contains(pair))
}

test "a meaning is heard however its numbers are listed and said, and with no others" (seed: Int) {
  var rng = random.new(seed)
  meanings = List.filled_by(2, _ => any_meaning(edit rng))
  listed = meanings.map(meaning => (copy "zq", any_saying(edit rng, meaning)))
  vocabulary = built("get_zq_size", Lexicon(listed, [["right", "write"], ["for", "four"]]))
  for meaning in meanings {
    for _ in 0..10 {
      said = any_saying(edit rng, meaning)
      alike = said.replace("right", "write").replace("four ", "for ")
      for phrase in [said, "get {said} size", "{alike} size"] {
        expect (listed, phrase, vocabulary.hear(phrase)) == (listed, phrase, :one("get_zq_size"))
      }

      (digit, others) = ("{max(rng.below(13) - 3, 0)}", ["", "0", "7", "40"][rng.below(4)])
      wrong = meaning.map(word => word.replace(digit, others)).filter(word => not word.is_empty())
      if meanings.has(wrong) or listed.any(entry => has_loose_ten(entry.1)) { continue }
      phrase = any_saying(edit rng, wrong)
      expect (listed, phrase, vocabulary.hear(phrase)) == (listed, phrase, :nothing)
    }
  }
}

fn says(meaning: Str, phrase: Str) -> Bool {
  built("zq", Lexicon([("zq", meaning), ("100", "hundred")])).hear(phrase) == :one("zq")
}

test says {
  "mode 2 4", "mode twenty four"                      => true
  "mode two four", "mode 24"                          => true
  "mode 40 4 16", "mode forty four one six"           => true
  "error four zero four", "error forty four"          => false
  "base nine zero sixty four", "base ninety six four" => false
  "mode forty sixty", "mode forty six zero"           => true
  "mode 40 4", "mode 44"                              => false
  "base sixtyfour", "base six four"                   => true
  "database 64", "data base sixty four"               => true
  "per 100", "per hundred"                            => false
  "1".repeat(300), "eleven one ".repeat(100)          => true
}

test "a name sounds like an abbreviation whose meaning it says in other numbers" {
  expect heard("b64_encode base_six_four_encode", "b 64") == ["b64_encode", "base_six_four_encode"]
}
