// Turns a heard phrase into an answer, and suggests a phrase for each identifier.

part changing, preferring, preparing

import parallel
import ./answer { Answer }
import ./index { Index, Matches, Outcome, Trial }
import ./lexicon { Lexicon }
import ./limits { too_large, total_size }
import ./names { Names }
import ./overlay { Overlay, should_rebuild }
import ./plain_sounds
import ./project { Cursor, Id, Project, Turnover }
import ./texts { Texts }
import ./trie { check_printable }
import ./usage { Usage }
import ./wording { Wording }

pub type Vocabulary {
  pub readonly project: Project,
  internal readonly index: Index,
  usage: Usage,
  prepared: Prepared,
  // It has one if identifiers have come or gone since the index was built. Any of them could change
  // what a phrase matches, so `prepared` isn't used then.
  overlay: Overlay? = none,
}
  claim @usage.is_for(@project)
  claim if @overlay is some(overlay) {
    overlay.is_for(@index, @project)
  } else {
    @project.is_compact() and @index.size() == @project.id_count()
  }
  // Each outcome that was prepared is what a search would find.
  claim @prepared.agrees_with(@index)

pub fn Vocabulary.new(take project: Project, take lexicon: Lexicon) -> Vocabulary {
  claim every name: [u8] {
    result.project.has_identifier(name) == project.has_identifier(name)
  }

  claim if project.is_compact() { identical(result.project.spellings(), project.spellings()) }
  claim identical(result.index.dictionary.wording, Wording(result.project.spellings(), lexicon))
  claim result.project.file_count == project.file_count
  claim if project.is_indexed() {
    every file: Size { result.project.has_file(file) == project.has_file(file) }
  }

  project.index_files()
  project.drop_unused()
  index = Index(Wording(project.spellings(), lexicon))
  (usage, prepared) = parallel.both_complete(() => Usage(project), () => Prepared(index, project))
  Vocabulary { project, index, usage, prepared }
}

// Whether a search for a phrase finds an identifier, or one that sounds like it.
internal spec fn Vocabulary.is_match(self, phrase: Str, id: Id) -> Bool {
  opaque

  if @overlay is some(overlay) { return overlay.is_match(@index, phrase, id) }
  id < @index.size() and @index.search(phrase).groups.has(@index.groups.group_of(id))
}

internal spec fn Vocabulary.sound_alike(self, a: Id, b: Id) -> Bool {
  opaque

  if not (@project.has(a) and @project.has(b)) { return false }
  if @overlay is some(overlay) { return overlay.sound_alike(@index, a, b) }
  plain_sounds.are_alike(@index.dictionary.wording, a, b)
}

// Returns the identifier that a phrase stands for, or a numbered choice with the nearest first.
// With `prefer_file`, a phrase that only says parts of names matches just those that the cursor's
// file uses, if there are any. Their sound-alikes are still offered with them.
pub fn Vocabulary.hear(
  self,
  phrase: Str,
  cursor: Cursor? = none,
  prefer_file: Bool = false,
) -> Answer {
  // It offers every match that the preference keeps, or without it every match, and nothing else.
  claim every id in 0..@project.id_count() {
    result.offers(@project.spellings().text(id))
      == (@is_match(phrase, id) and (not prefer_file or @is_preferred(id, phrase, cursor)))
  }

  // No match is dropped if the cursor's file uses it, or if the phrase is settled.
  claim every id in 0..@project.id_count() {
    if @is_match(phrase, id) and (@is_in_file(id, cursor) or @is_settled(phrase)) {
      result.offers(@project.spellings().text(id))
    }
  }

  // It never offers just one of two identifiers that plain_sounds.stet says are alike.
  claim every a in 0..@project.id_count(), b in 0..@project.id_count() {
    if @sound_alike(a, b) and result.offers(@project.spellings().text(a)) {
      result.offers(@project.spellings().text(b))
    }
  }

  // All that it offers is in the project.
  claim every identifier in result.offered() { @project.has_identifier(identifier) }

  // A choice has several options, numbered from 1 with the nearest first, and none twice.
  claim result.is_in_order() and result.offered().all_distinct(identifier => identifier)
  claim never panics except [too_large, check_printable]

  ids = if prefer_file and cursor is some(at) {
    @preferred_matches(phrase, at)
  } else {
    @matches(phrase).ids
  }

  heard: Answer = match ids {
    [] => :nothing
    [only] => :one(@project.spelling(only))
    several => answer.of(@usage.describe(@project, several, cursor))
  }

  // The answer spells out the matches, and no two identifiers are spelled the same.
  proof {
    prove is_permutation(heard.offered(), ids.map(id => @project.spellings().text(id)))
    prove every id in 0..@project.id_count() {
      heard.offers(@project.spellings().text(id)) == ids.has(id)
    }
  }

  heard
}

fn Vocabulary.matches(self, phrase: Str) -> Matches {
  claim result.ids.all_distinct(id => id) and every id in result.ids { @project.has(id) }
  claim every id: Id { result.ids.has(id) == @is_match(phrase, id) }
  claim every a in result.ids, b: Id {
    if @sound_alike(a, b) or @are_together(a, b) { result.ids.has(b) }
  }

  claim if result.is_settled { @is_settled(phrase) } else { not @is_said_in_full(phrase) }

  if @overlay is some(overlay) {
    overlay.matches(@index, phrase)
  } else {
    @matches_in_index(phrase)
  }
}

simd fn Vocabulary.matches_in_index(self, phrase: Str) -> Matches {
  proved require @overlay is none

  // It makes no difference whether the phrase was prepared.
  claim @index.search(phrase) returns _
    and @index.groups.are_members(result.ids, @index.search(phrase).groups)
  claim result.is_settled == @index.search(phrase).is_settled()

  if @prepared.picked_out_by(phrase, @index, @project) is some(id) {
    return Matches { ids: @index.groups.members_of([@index.groups.group_of(id)]), is_settled: true }
  }

  found = @index.search(phrase)
  Matches { ids: @index.groups.members_of(found.groups), is_settled: found.is_settled() }
}

pub data Suggestion {
  phrase: Text,
  // No phrase was found for this identifier alone, so the speaker will have to pick a number too.
  needs_choice: Bool,
}

// Returns a short phrase that leads back to an identifier, or none if it isn't in the project.
pub fn Vocabulary.suggest(self, identifier: Str) -> Suggestion? {
  claim (result is none) == (@project.find(identifier) is none)
  claim if result is some(suggestion) and @project.find(identifier) is some(id) {
    @is_match(suggestion.phrase, id)
      and suggestion.needs_choice == any other in 0..@project.id_count() {
        other != id and @is_match(suggestion.phrase, other)
      }
  }

  // Preferring a file can't change what the phrase gives.
  claim if result is some(suggestion) { @is_settled(suggestion.phrase) }

  id = try @project.find(identifier)
  if @overlay is some(overlay) {
    phrase = overlay.shorten(@index, id)
    Matches { ids, is_settled } = @matches(phrase)
    if not (ids.has(id) and is_settled) { doesnt_lead_back() }
    prove if ids.size > 1 { ids[0] != ids[1] }
    return Suggestion { phrase, needs_choice: ids.size > 1 }
  }

  if @prepared.outcomes[id] is some(outcome) {
    return @suggestion(id, @prepared.phrases.at(id), outcome)
  }

  var trial = Trial()
  phrase = @index.shorten(id, edit trial)
  @suggestion(id, phrase, @index.outcome_of(id, phrase, edit trial))
}

inline fn Vocabulary.suggestion(self, id: Id, take phrase: Text, outcome: Outcome) -> Suggestion {
  proved require @overlay is none and @index.has_outcome(id, phrase, outcome)
  claim result.phrase == phrase and @is_match(phrase, id) and @is_settled(phrase)
  claim result.needs_choice
    == any other in 0..@project.id_count() { other != id and @is_match(phrase, other) }

  if outcome is :lost { doesnt_lead_back() }
  Suggestion { phrase, needs_choice: outcome is :among_others or not @index.groups.is_alone(id) }
}

fn doesnt_lead_back() -> never {
  panic("a suggested phrase doesn't lead back to its identifier")
}
