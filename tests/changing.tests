// Adds, replaces and removes the files of a vocabulary that's been built.

import parallel
import speakable {
  Answer, Change, Cursor, Lexicon, Option, Project, Suggestion, UnknownFile, Vocabulary,
}
import ./samples { offered }

fn lexicon() -> Lexicon {
  Lexicon([("buf", "buffer")], [["right", "write"], ["sum", "some"]])
}

pub fn built(files: [Text]) -> Vocabulary {
  var project = Project()
  for file in files { project.add(file) }
  Vocabulary(project, lexicon())
}

// A small project is built again at each change, and one with a long name gets an overlay.
pub fn padded(source: Str) -> Text { "{source} {"q".repeat(each(0, 3000))}" }

pub fn start_of(file: Size) -> Cursor { Cursor { file, offset: 0 } }

pub fn choice(options: [(Text, Size?)]) -> Answer {
  :choice(List.filled_by(options.size, i => {
    Option { number: i + 1, identifier: options[i].0, distance: options[i].1 }
  }))
}

fn alone(phrase: Str) -> Suggestion { Suggestion { phrase, needs_choice: false } }

test "when a name that was said in full leaves, its phrase finds those that it says in part" {
  var vocabulary = built([padded("parse_header(x)"), "parse(y)"])
  expect vocabulary.hear("parse") == :one("parse")
  expect vocabulary.replace(1, "parse_body(x)")
    == Change { file: 1, entered: ["parse_body"], left: ["parse", "y"] }
  expect vocabulary.hear("parse", start_of(1))
    == choice([("parse_body", 0), ("parse_header", none)])
  expect vocabulary.hear("y") is :nothing
  expect vocabulary.suggest("parse") is none
}

test "a new name joins one that it sounds like, until its file is removed" {
  var vocabulary = built([padded("rightIndex")])
  expect vocabulary.suggest("rightIndex") == alone("right")
  expect vocabulary.add("writeIndex") == Change { file: 1, entered: ["writeIndex"], left: [] }
  expect vocabulary.hear("right index", start_of(1))
    == choice([("writeIndex", 0), ("rightIndex", none)])
  expect vocabulary.suggest("rightIndex") == Suggestion { phrase: "right", needs_choice: true }

  expect vocabulary.remove(1) == Change { file: 1, entered: [], left: ["writeIndex"] }
  expect vocabulary.hear("write index", start_of(1)) == :one("rightIndex")
  expect vocabulary.suggest("rightIndex") == alone("right")
  expect vocabulary.add("").file == 2
}

test "two names part when the only link between them leaves" {
  var vocabulary = built([padded("checksum checksome"), "check_some"])
  all_three = choice([("checksum", 0), ("checksome", 9), ("check_some", none)])
  expect vocabulary.hear("checksum", start_of(0)) == all_three
  expect vocabulary.replace(1, "") == Change { file: 1, entered: [], left: ["check_some"] }
  expect vocabulary.hear("checksum", start_of(0)) == :one("checksum")
  vocabulary.replace(1, "check_some")
  expect vocabulary.hear("checksum", start_of(0)) == all_three
}

test "distances and ties follow the current text" {
  var vocabulary = built(["rightIndex writeIndex"])
  expect vocabulary.hear("right index", start_of(0))
    == choice([("rightIndex", 0), ("writeIndex", 11)])
  expect offered(vocabulary.hear("right index")) == ["rightIndex", "writeIndex"]
  expect vocabulary.replace(0, "writeIndex; writeIndex; rightIndex")
    == Change { file: 0, entered: [], left: [] }
  expect vocabulary.hear("right index", start_of(0))
    == choice([("writeIndex", 0), ("rightIndex", 24)])
  expect offered(vocabulary.hear("right index")) == ["writeIndex", "rightIndex"]
}

test "a name stays while any file uses it, and an unknown file can't be changed" {
  var vocabulary = built(["read_buf", "read_buf(n)"])
  expect vocabulary.remove(0) == Change { file: 0, entered: [], left: [] }
  expect vocabulary.hear("read buffer") == :one("read_buf")
  expect vocabulary.remove(0) fails UnknownFile { file: 0 }
  expect vocabulary.replace(0, "other") fails UnknownFile { file: 0 }
  expect vocabulary.replace(2, "other") fails UnknownFile { file: 2 }
  expect vocabulary.hear("read buffer") == :one("read_buf")

  expect vocabulary.remove(1) == Change { file: 1, entered: [], left: ["n", "read_buf"] }
  expect vocabulary.hear("read buffer") is :nothing
  expect vocabulary.project.identifiers().is_empty() and vocabulary.project.size() == 0
}

test "a name's suggestion changes with an edit in another file" {
  var vocabulary = built([padded("parse_header")])
  expect vocabulary.suggest("parse_header") == alone("parse")
  vocabulary.add("parse_body")
  expect vocabulary.suggest("parse_header") == alone("header")
  expect vocabulary.replace(1, "parse_body header_size header_end")
    == Change { file: 1, entered: ["header_end", "header_size"], left: [] }
  expect vocabulary.suggest("parse_header") == alone("parse header")
  vocabulary.remove(1)
  expect vocabulary.suggest("parse_header") == alone("parse")
}

test "a change lists its identifiers in byte order, each once" {
  expect built([]).add("é b _a B b a_ a Z").entered == ["B", "Z", "_a", "a", "a_", "b", "é"]
}

test "a changed vocabulary's project can be added to and built again" {
  var vocabulary = built(["gone back", padded("kept")])
  vocabulary.remove(0)
  var project = vocabulary.project
  expect project.add("back") == 2

  var rebuilt = Vocabulary(project, Lexicon())
  expect rebuilt.hear("gone") is :nothing
  expect rebuilt.hear("back") == :one("back")
  expect rebuilt.project.size() == vocabulary.project.size() + 1
  expect rebuilt.replace(0, "gone") fails UnknownFile { file: 0 }
}

test "several cores can share a changed vocabulary" {
  names = List.filled_by(100, n => "get_{"ab".repeat(1 + n % 5)}_item{n / 5}")
  var vocabulary = built([padded(names[5..].join(" "))])
  vocabulary.add(names[..5].join(" "))
  expect parallel.map(names, name => (vocabulary.hear(name[4..]), vocabulary.suggest(name)))
    == names.map(name => (vocabulary.hear(name[4..]), vocabulary.suggest(name)))
}

expect "{UnknownFile { file: 7 }}" == "there's no file 7"
