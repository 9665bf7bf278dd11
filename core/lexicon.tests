import ./wording { Wording }

fn sample() -> Lexicon {
  Lexicon(
    [
      ("buf", "buffer"),
      ("res", "result"),
      ("RES", "Response"),
      ("eof", "end of file"),
      ("db", "database"),
      ("wr", "write"),
      ("i18n", "internationalization"),
    ],
    [["right", "write"], ["rite", "Write"], ["two", "to", "too"], ["their", "they're"]],
  )
}

fn said(identifier: Str) -> Text {
  var identifiers = Texts()
  identifiers.push(identifier)
  wording = Wording(identifiers, sample())
  var spoken = List<Word>()
  for word in wording.words_in(0) { wording.speak(word, edit spoken) }
  wording.phrase(spoken)
}

test said {
  "parseHTTPHeader_v2" => "parse http header v two"
  "readBuf_EOF"        => "read buffer end of file"
  "res"                => "result"
  "loadI18nTable"      => "load internationalization table"
  "i18"                => "i eighteen"
  "x86_64"             => "x eighty six sixty four"
  "sha256"             => "sha two five six"
  "agent07"            => "agent zero seven"
  "__"                 => "underscore"
  "CAFE\u{301}"        => "café"
}

test "an entry with nothing to say is refused" {
  expect Lexicon([("&", "and")], []) fails BlankEntry { entry: "&" }
  expect Lexicon([("buf", " ")], []) fails BlankEntry { entry: " " }
  expect Lexicon([], [["a", ""]]) fails BlankEntry { entry: "" }
}
