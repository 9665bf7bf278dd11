// Finds the identifiers that a heard phrase stands for.

import ./answer { Answer, Match }
import ./index { Index, Terms }
import ./lexicon { Lexicon }
import ./phrase { Phrase }
import ./project { Cursor, Id, Project }

pub type Vocabulary {
  pub readonly project: Project,
  lexicon: Lexicon,
  // Each identifier's words, joined together.
  wholes: Index,
}

pub fn Vocabulary.new(take project: Project, take lexicon: Lexicon) -> Vocabulary {
  var wholes = Terms()
  for id in 0..project.size() {
    words = lexicon.words_in(project.spelling(id))
    wholes.add(words.join(""), id)
  }

  Vocabulary { project, lexicon, wholes: Index(wholes) }
}

// Returns the identifier that a phrase stands for, or a numbered choice with the nearest first.
pub fn Vocabulary.hear(self, phrase: Str, cursor: Cursor? = none) -> Answer {
  answer.of(@matches(phrase).map(id => Match {
    identifier: @project.spelling(id),
    distance: if cursor is some(at) { @project.distance(id, at) } else { none },
    use_count: @project.use_count(id),
  }))
}

fn Vocabulary.matches(self, text: Str) -> List<Id> {
  phrase = Phrase(text, @lexicon)
  var found = List<Id>()
  for hit in @wholes.hits(phrase, 0) {
    if hit.end == phrase.size() { found.extend(@wholes.owners_of(hit.term)) }
  }

  found
}
