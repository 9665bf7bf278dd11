// Finds the identifiers that a heard phrase stands for.

part preparing, suggesting

import parallel
import sorted/numbers
import ./answer { Answer }
import ./dictionary { Dictionary, Tries }
import ./groups { Group, Groups }
import ./lexicon { Lexicon, Word }
import ./names { Names }
import ./owners { Owners }
import ./parts { Search }
import ./phrase { Phrase }
import ./project { Cursor, Id, Project }
import ./sounds
import ./texts { Texts }
import ./usage { Usage }
import ./wording { Wording }

pub type Vocabulary {
  pub readonly project: Project,
  dictionary: Dictionary,
  owners: Owners,
  // How many identifiers have each word, which is what makes it rare or common.
  owner_counts: List<u32>,
  groups: Groups,
  // These two are filled in last, since preparing searches the rest.
  usage: Usage = Usage(Project()),
  prepared: Prepared = Prepared {},
}

pub fn Vocabulary.new(take project: Project, take lexicon: Lexicon) -> Vocabulary {
  project.index_files()
  wording = Wording(project.spellings(), lexicon)
  (tries, (owners, groups)) = parallel.both_complete(
    () => Tries(wording),
    () => parallel.both_complete(
      () => Owners(wording),
      () => Groups(sounds.alike(wording), project.size()),
    ),
  )

  dictionary = Dictionary(wording, tries)
  owner_counts = parallel.filled_by(dictionary.forms.size, word => {
    u32(parts.owner_count(dictionary, owners, Word(word)))
  })

  var vocabulary = Vocabulary { project, dictionary, owners, owner_counts, groups }
  (usage, prepared) =
    parallel.both_complete(() => Usage(vocabulary.project), () => vocabulary.prepare())
  vocabulary.usage = usage
  vocabulary.prepared = prepared
  vocabulary
}

// Returns the identifier that a phrase stands for, or a numbered choice with the nearest first.
pub fn Vocabulary.hear(self, phrase: Str, cursor: Cursor? = none) -> Answer {
  spec ids = @matches(phrase)

  claim every id in ids { result.offers(@project.spelling(id)) }
  claim (result is :choice(_)) == (ids.size > 1)

  if cursor is some(at) { @project.prefetch_file(at.file) }
  match @matches(phrase) {
    [] => :nothing
    [only] => :one(@project.spelling(only))
    several => answer.of(@usage.describe(@project, several, cursor))
  }
}

simd fn Vocabulary.matches(self, text: Str) -> List<Id> {
  claim @groups.are_whole(result)

  if @prepared_group(text) is some(group) { return @groups.members_of([group]) }

  var phrase = Phrase(), search = Search(), found = List<Group>()
  phrase.set_text(@dictionary, text)
  @each_match(edit phrase, edit search, wants_all: true, id => {
    @groups.prefetch(id)
    @usage.prefetch(@project, id)
    found.push(id)
    true
  })

  for edit item in found { item = @groups.group_of(item) }
  if found.size > 1 {
    numbers.sort_ints(edit found)
    found.dedup()
  }

  @groups.members_of(found)
}

// Passes `visit` the identifiers that a phrase matches, maybe more than once, until it returns
// false. It may leave out those that sound like one that it has passed.
inline fn Vocabulary.each_match(
  self,
  edit phrase: Phrase,
  edit search: Search,
  wants_all: Bool,
  visit: fn(Id) -> Bool,
) {
  size = phrase.size()
  if size == 0 { return }

  var is_said_in_full = false, goes_on = true
  phrase.prefetch(@dictionary)
  phrase.walk(@dictionary, @dictionary.wholes, form => form.in_wholes, 0, (end, prefix) => {
    if end == size and @dictionary.wholes.first_value(prefix) is some(id) {
      is_said_in_full = true
      goes_on = goes_on and visit(Id(id))
    }
  })

  // Saying all of an identifier wins, or nothing could pick out `parse` from `parse_header`.
  if not is_said_in_full {
    search.run(@dictionary, @owners, edit phrase, wants_all, visit)
  }
}
