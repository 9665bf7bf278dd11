import ./wording { Wording }

fn sample() -> Lexicon {
  Lexicon(
    [
      ("buf", "buffer"),
      ("res", "result"),
      ("RES", "Response"),
      ("eof", "end of file"),
      ("db", "database"),
      ("wr", "write"),
      ("i18n", "internationalization"),
    ],
    [["right", "write"], ["rite", "Write"], ["two", "to", "too"], ["their", "they're"]],
  )
}

fn said(identifier: Str) -> Text {
  var identifiers = Texts()
  identifiers.push(identifier)
  wording = Wording(identifiers, sample())
  wording.phrase(wording.words_in(0))
}

// Returns the words that can be written for the whole phrase.
fn written(phrase: Str) -> List<Text> {
  heard = words_of(phrase)
  found = sample().spellings_at(heard).filter(spelling => spelling.word_count == heard.size)
  found.map(spelling => spelling.text).sorted()
}

test said {
  "parseHTTPHeader_v2" => "parse http header v two"
  "readBuf_EOF"        => "read buffer end of file"
  "res"                => "result"
  "loadI18nTable"      => "load internationalization table"
  "i18"                => "i eighteen"
  "x86_64"             => "x eighty six sixty four"
  "sha256"             => "sha two five six"
  "agent07"            => "agent zero seven"
  "__"                 => "underscore"
  "CAFE\u{301}"        => "café"
}

test written {
  "parse"       => ["parse"]
  "buffer"      => ["buf", "buffer"]
  "response"    => ["res", "response"]
  "end of file" => ["eof"]
  "data base"   => ["db"]
  "rite"        => ["right", "rite", "wr", "write"]
  "too"         => ["2", "to", "too", "two"]
  "twenty to"   => ["22"]
  "64"          => ["64", "sixtyfour"]
  "they're"     => ["their", "theyre"]
  "end of"      => []
}

test "an entry with nothing to say is refused" {
  expect Lexicon([("&", "and")], []) fails BlankEntry { entry: "&" }
  expect Lexicon([("buf", " ")], []) fails BlankEntry { entry: " " }
  expect Lexicon([], [["a", ""]]) fails BlankEntry { entry: "" }
}

test "a group can be empty, or have one word" {
  expect Lexicon([], [[], ["solo"]]).spellings_at(["solo"]).map(found => found.text) == ["solo"]
}
