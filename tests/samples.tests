// Lists and helpers that the tests share.

import speakable { Answer, Lexicon, Project, Vocabulary }

pub const abbreviations: List<(Text, Text)> = [
  ("buf", "buffer"),
  ("str", "string"),
  ("len", "length"),
  ("res", "result"),
  ("res", "response"),
  ("eof", "end of file"),
  ("db", "data base"),
  ("i18n", "internationalization"),
]

pub const sound_alikes: List<List<Text>> = [
  ["right", "write"],
  ["two", "to", "too"],
  ["base", "bass"],
  ["buf", "buff"],
  ["a lot", "allot"],
]

pub fn vocabulary_of(files: [Text]) -> Vocabulary {
  var project = Project()
  for file in files { project.add(file) }
  Vocabulary(project, Lexicon(abbreviations, sound_alikes))
}

// Returns the identifiers of an answer, in the order that they're offered.
pub fn offered(answer: Answer) -> List<Text> {
  match answer {
    :nothing => []
    :one(identifier) => [identifier]
    :choice(options) => options.map(option => option.identifier)
  }
}

pub fn expect_all_lead_back(vocabulary: Vocabulary) {
  for identifier in vocabulary.project.identifiers() {
    suggestion = vocabulary.suggest(identifier) else panic("an identifier has no phrase")
    answer = vocabulary.hear(suggestion.phrase)
    if suggestion.needs_choice {
      expect answer is :choice(_) and offered(answer).has(copy identifier)
    } else {
      expect answer == :one(identifier)
    }
  }
}
