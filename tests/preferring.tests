// Hears phrases with a preference for the cursor's file.

import random
import speakable { Answer, Cursor, Lexicon, Project, Suggestion, Vocabulary }
import ./changing { built, choice, padded, start_of }
import ./same_answers { any_text }
import ./samples { offered }

fn preferring(vocabulary: Vocabulary, phrase: Str, file: Size, offset: Size = 0) -> Answer {
  vocabulary.hear(phrase, Cursor { file, offset }, prefer_file: true)
}

test "part of a name gives the one in the cursor's file, but only if that's asked for" {
  vocabulary = built(["parse_header(x)", "parse_body(y)"])
  expect preferring(vocabulary, "parse", 0) == :one("parse_header")
  expect preferring(vocabulary, "parse", 1) == :one("parse_body")
  expect vocabulary.hear("parse", start_of(0))
    == choice([("parse_header", 0), ("parse_body", none)])
  expect vocabulary.suggest("parse_body") == Suggestion { phrase: "body", needs_choice: false }
  expect preferring(vocabulary, "body", 0) == :one("parse_body")
}

test "a shorter choice is numbered and ordered as usual" {
  vocabulary = built(["read_buf; send_buf", "buf_size; read_buf"])
  expect preferring(vocabulary, "buffer", 0, offset: 12)
    == choice([("send_buf", 0), ("read_buf", 4)])
  expect preferring(vocabulary, "buffer", 1) == choice([("buf_size", 0), ("read_buf", 10)])
  expect vocabulary.hear("buffer", Cursor { file: 0, offset: 12 })
    == choice([("send_buf", 0), ("read_buf", 4), ("buf_size", none)])
}

test "nothing is dropped if the file uses no match, is unknown, or there's no cursor" {
  vocabulary = built(["parse_header", "parse_body", "main", ""])
  cursor: Cursor? = each(start_of(2), start_of(3), start_of(9), none)
  expect vocabulary.hear("parse", cursor, prefer_file: true)
    == choice([("parse_body", none), ("parse_header", none)])
  expect preferring(vocabulary, "footer", 0) is :nothing
}

test "saying all of a name still wins, whichever file has it" {
  var vocabulary = built([padded("parse_header"), "parse"])
  expect preferring(vocabulary, "parse", 0) == :one("parse")
  vocabulary.remove(1)
  vocabulary.add("parse_body")
  expect preferring(vocabulary, "parse", 0) == :one("parse_header")
}

test "a name counts however far it is from the cursor" {
  vocabulary = built(["parse_header" + " ".repeat(100_000), "parse_body parse_body"])
  expect preferring(vocabulary, "parse", 0, offset: 100_000) == :one("parse_header")
}

test "the preference follows the file's current text" {
  var vocabulary = built(["parse_header", padded("parse_body"), "parse_header"])
  vocabulary.replace(0, "parse_body")
  expect preferring(vocabulary, "parse", 0) == :one("parse_body")
  vocabulary.replace(0, "parse_footer(parse_body)")
  expect preferring(vocabulary, "parse", 0) == choice([("parse_footer", 0), ("parse_body", 13)])
  vocabulary.remove(0)
  expect preferring(vocabulary, "parse", 0)
    == choice([("parse_body", none), ("parse_header", none)])
}

// The last file is there from the start, or is added later.
fn built_or_added(first: Str, second: Str, last: Str) -> Vocabulary {
  if each(true, false) { return built([first, second, last]) }

  var vocabulary = built([first, padded(second)])
  vocabulary.add(last)
  vocabulary
}

test "a name in the file still comes with one in another that sounds like it" {
  vocabulary = built_or_added("rightIndex", "leftIndex", "writeIndex")
  expect preferring(vocabulary, "index", 0) == choice([("rightIndex", 0), ("writeIndex", none)])
  expect preferring(vocabulary, "index", 2) == choice([("writeIndex", 0), ("rightIndex", none)])
  expect preferring(vocabulary, "index", 1) == :one("leftIndex")
}

test "a name that's only offered as a sound-alike counts as found" {
  vocabulary = built_or_added("file_name", "file_size", "filename")
  expect preferring(vocabulary, "file", 2) == choice([("filename", 0), ("file_name", none)])
}

test "names that are all said in full stay in their choice, though they don't sound alike" {
  var project = Project()
  project.add(padded("direction"))
  is_added = each(true, false)
  if not is_added { project.add("dir") }
  var vocabulary = Vocabulary(project, Lexicon([("dir", "directory"), ("dir", "direction")]))
  if is_added { vocabulary.add("dir") }

  expect preferring(vocabulary, "directory", 0) == :one("dir")
  expect preferring(vocabulary, "direction", 0) == choice([("direction", 0), ("dir", none)])
  expect preferring(vocabulary, "direction", 1) == choice([("dir", 0), ("direction", none)])
}

// The next tests only look at the files' texts and at other answers, and not at how matches narrow.

const words: [Str] = ["read", "buf", "buffer", "right", "write", "check", "sum", "some"]

fn any_files(edit rng: random.Rng) -> List<Text> {
  List.filled_by(3, _ => {
    List.filled_by(1 + rng.below(5), _ => any_text(edit rng, words, 3, ["_", "_", ""])).join(" ")
  })
}

test "the preference brings in no name, and drops none that the file uses" (seed: Int) {
  var rng = random.new(seed)
  files = any_files(edit rng)
  vocabulary = built_or_added(files[0], files[1], files[2])
  for file, text in files {
    for phrase in words {
      usual = offered(vocabulary.hear(phrase, start_of(file)))
      preferred = offered(preferring(vocabulary, phrase, file))
      expect preferred == usual.filter(name => preferred.has(name))
      expect usual.all(name => preferred.has(name) or not text.words().has(name))
    }
  }
}

test "the preference makes no difference to a suggested phrase, in any file" (seed: Int) {
  var rng = random.new(seed)
  files = any_files(edit rng)
  vocabulary = built_or_added(files[0], files[1], files[2])
  for name in vocabulary.project.identifiers() {
    suggestion = vocabulary.suggest(name) else panic("an identifier has no phrase")
    for file in 0..files.size {
      expect preferring(vocabulary, suggestion.phrase, file)
        == vocabulary.hear(suggestion.phrase, start_of(file))
    }
  }
}
