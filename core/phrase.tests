import ./dictionary { Tries }
import ./lexicon { Lexicon }
import ./texts { Texts }
import ./wording { Wording }

// Returns the words that can be written for all of a phrase.
fn written_for(text: Str, take lexicon: Lexicon) -> List<Text> {
  wording = Wording(Texts(), lexicon)
  dictionary = Dictionary(wording, Tries(wording))
  var phrase = Phrase()
  phrase.set_text(dictionary, text)
  phrase.spellings[..phrase.firsts[1]]
    .filter(spelling => spelling.end == phrase.size())
    .map(spelling => copy phrase.text(dictionary, spelling.word))
    .sorted()
}

fn sample() -> Lexicon {
  Lexicon(
    [
      ("buf", "buffer"),
      ("res", "result"),
      ("RES", "Response"),
      ("eof", "end of file"),
      ("db", "database"),
      ("wr", "write"),
      ("i18n", "internationalization"),
    ],
    [["right", "write"], ["rite", "Write"], ["two", "to", "too"], ["their", "they're"]],
  )
}

fn written(text: Str) -> List<Text> { written_for(text, sample()) }

test written {
  "parse"       => ["parse"]
  "buffer"      => ["buf", "buffer"]
  "response"    => ["res", "response"]
  "end of file" => ["eof"]
  "data base"   => ["db"]
  "rite"        => ["right", "rite", "wr", "write"]
  "too"         => ["2", "to", "too", "two"]
  "twenty to"   => ["22"]
  "64"          => ["64", "sixtyfour"]
  "they're"     => ["their", "theyre"]
  "end of"      => []
}

test "a group can be empty, or have one word" {
  expect written_for("solo", Lexicon([], [[], ["solo"]])) == ["solo"]
}
