// Finds the identifiers that a heard phrase stands for.

part suggesting

import ./answer { Answer }
import ./groups { Group, Groups }
import ./index { Index }
import ./lexicon { Lexicon, Word }
import ./parts { Parts, PartsBuilder }
import ./phrase { Phrase }
import ./project { Cursor, Id, Project }
import ./sounds
import ./usage { Usage }
import ./wording { Wording }

pub type Vocabulary {
  pub readonly project: Project,
  wording: Wording,
  groups: Groups,
  // The identifiers, by their words joined together.
  wholes: Index<List<Id>>,
  parts: Parts,
  usage: Usage,
}

pub fn Vocabulary.new(take project: Project, take lexicon: Lexicon) -> Vocabulary {
  var wholes = Map<Text, List<Id>>(), parts = PartsBuilder()
  wording = Wording(project.spellings(), lexicon)
  for id in 0..project.size() {
    words = wording.words_in(id).map(word => copy wording.names.at(word))
    wholes.get_or_insert(words.join(""), []).push(id)
    parts.add(words)
  }

  groups = Groups(sounds.alike(wording), project.size())
  project.index_files()
  usage = Usage(project)
  Vocabulary { project, wording, usage, groups, wholes: Index(wholes), parts: Parts(parts) }
}

// Returns the identifier that a phrase stands for, or a numbered choice with the nearest first.
pub fn Vocabulary.hear(self, phrase: Str, cursor: Cursor? = none) -> Answer {
  spec ids = @matches(phrase)

  tested claim every id in ids { result.offers(@project.spelling(id)) }
  tested claim (result is :choice(_)) == (ids.size > 1)

  answer.of(@usage.describe(@project, @matches(phrase), cursor))
}

fn Vocabulary.matches(self, phrase: Str) -> List<Id> {
  claim @groups.are_whole(result)

  @groups.members_of(@groups_for(phrase))
}

// Returns the groups that a phrase matches. It may stop looking once it has found `enough`.
fn Vocabulary.groups_for(self, text: Str, enough: Int = Int.max_value()) -> List<Group> {
  phrase = Phrase(text, @wording.lexicon)
  var found = Set<Group>()
  for hit in phrase.hits(@wholes, 0) {
    if hit.end < phrase.size() { continue }
    for id in @wholes.value(hit.term) { found.add(@groups.group_of(id)) }
  }

  // Saying all of an identifier wins, or nothing could pick out `parse` from `parse_header`.
  if found.is_empty() {
    @parts.search(phrase, id => {
      found.add(@groups.group_of(id))
      found.size < enough
    })
  }

  found.keys()
}
