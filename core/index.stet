// Searches for the identifiers that a heard phrase stands for.

part openings, shortening

import parallel
import ./confusions { join_confused }
import ./dictionary { Dictionary, Tries }
import ./groups { Group, Groups }
import ./lexicon { Word, are_below }
import ./names { Query }
import ./owners { Owners }
import ./parts { Search }
import ./phrase { Phrase }
import ./plain_sounds
import ./project { Id }
import ./sounds
import ./wording { Wording }

pub type Index {
  pub readonly dictionary: Dictionary,
  owners: Owners,
  // How many identifiers have each word, which is what makes it rare or common.
  owner_counts: List<u32>,
  pub readonly groups: Groups,
}
  claim @groups.size() == @dictionary.wording.size()
  claim @owners.are_for(@dictionary.wording) and @owner_counts.size == @dictionary.forms.size
  // Identifiers that have the same letters, or sound alike word for word, are in one group.
  claim every a in 0..@groups.size(), b in 0..@groups.size() {
    if plain_sounds.are_alike(@dictionary.wording, a, b) {
      @groups.group_of(a) == @groups.group_of(b)
    }
  }

pub fn Index.new(take wording: Wording) -> Index {
  claim identical(result.dictionary.wording, wording)

  ((tries, owner_counts), (owners, alike)) = parallel.both_complete(
    () => parallel.both_complete(() => Tries(wording), () => owner_counts_in(wording)),
    () => parallel.both_complete(() => Owners(wording), () => sounds.alike(wording)),
  )

  dictionary = Dictionary(wording, tries)
  var sets = alike
  join_confused(edit sets, dictionary)
  groups = Groups(sets, dictionary.wording.size())
  Index { dictionary, owners, owner_counts, groups }
}

// Counts the identifiers that have each word, or two neighbors that are written the same. It reads
// each identifier once, since encoded data has too many words to search for each.
fn owner_counts_in(wording: Wording) -> List<u32> {
  claim result.size == wording.names.size()

  var tallies = List.filled(wording.names.size(), Tally {}), letters = "", pairs = List<Query>()
  for id in 0..wording.size() {
    letters.clear()
    pairs.clear()
    var previous: Size = 0
    for i, word in wording.words_in(id) {
      invariant every pair in pairs { pair.start <= pair.end <= letters.size }

      tallies[word].add(id)
      start = letters.size
      letters.add(wording.names.at(word))

      // All of the pairs start loading before any is looked up.
      if i > 0 {
        pairs.push(wording.names.query(letters, previous, letters.size))
      }

      previous = start
    }

    for Query { start, end, .. } in pairs {
      if wording.names.find(letters.bytes[start..end]) is some(word) { tallies[word].add(id) }
    }
  }

  tallies.map(tally => tally.count)
}

// Counts identifiers that come in order, once each. None from `next` on has come yet.
data Tally { count: u32 = 0, next: u32 = 0 } where count <= next

inline fn Tally.add(edit self, id: Id) {
  require id < 1 << 31

  if id >= @next { self = Tally { count: @count + 1, next: u32(id + 1) } }
}

// The number of identifiers.
pub inline fn Index.size(self) -> Size { @groups.size() }

// The groups that a phrase matches, and whether it says all of an identifier's words.
pub data Found { groups: List<Group>, is_said_in_full: Bool }

// The identifiers that a phrase matches, and all that sound like them. They're settled if it says
// all of one, or they're all in one group. Then no preference may narrow them.
pub data Matches { ids: List<Id>, is_settled: Bool }

pub inline fn Found.is_settled(self) -> Bool { @is_said_in_full or @groups.size <= 1 }

// Returns what a phrase matches. This is what the claims mean by a match, so it mustn't depend on
// anything that was prepared.
pub fn Index.search(self, text: Str) -> Found {
  claim @groups.are_listed_once(result.groups)

  var memory = Memory()
  @search_in(edit memory, text)
}

// What a search works in.
pub type Memory { phrase: Phrase, search: Search, found: List<Id> = [] }

pub fn Memory.new() -> Memory { Memory { phrase: Phrase(), search: Search() } }

pub spec fn Memory.has_phrase_for(self, index: Index) -> Bool { @phrase.is_set(index.dictionary) }

// Forgets the last search, but keeps the room that it took.
inline fn Memory.reset(edit self) {
  claim identical(self, Memory())

  @phrase.reset()
  @search.reset()
  @found.clear()
}

simd fn Index.search_in(self, edit memory: Memory, text: Str) -> Found {
  proved require memory.found.is_empty()
  claim @groups.are_listed_once(result.groups)

  memory.phrase.set_text(@dictionary, text)
  is_said_in_full = @each_match(edit memory.phrase, edit memory.search, wants_all: true, id => {
    invariant every each in memory.found { each < @size() }

    @groups.prefetch(id)
    memory.found.push(id)
    true
  })

  Found { groups: @groups.groups_of(memory.found), is_said_in_full }
}

// What a phrase matches: just its identifier's group, or that and others which are said in full.
// Otherwise the identifier is lost, or would be if another file were preferred.
pub type Outcome = picks_out | among_others | lost

pub spec fn Index.has_outcome(self, id: Int, text: Str, outcome: Outcome) -> Bool {
  opaque

  0 <= id < @size()
    and @search(text) returns _
    and (outcome is :lost)
      == not (@search(text).groups.has(@groups.group_of(id)) and @search(text).is_settled())
    and (outcome is :picks_out) == (@search(text).groups == [@groups.group_of(id)])
    and if outcome is :among_others {
      any other in 0..@size() {
        @groups.group_of(other) != @groups.group_of(id)
          and @search(text).groups.has(@groups.group_of(other))
      }
    }
}

pub fn Index.outcome_of(self, id: Id, text: Str, edit trial: Trial) -> Outcome {
  require id < @size()
  claim @has_outcome(id, text, result)

  trial.memory.reset()
  found = @search_in(edit trial.memory, text)
  prove @search(text) returns _ and found == @search(text)
  if not (found.groups.has(@groups.group_of(id)) and found.is_settled()) { return :lost }
  if found.groups.size == 1 { return :picks_out }

  prove found.groups[0] != found.groups[1]
  :among_others
}

// The first half of a search, as if the `hidden` groups weren't there. It returns those that a
// phrase says all of an identifier of.
pub simd fn Index.search_wholes(
  self,
  hidden: Set<Group>,
  text: Str,
  edit memory: Memory,
) -> List<Group> {
  claim @groups.are_listed_once(result) and every group in result { not hidden.has(group) }
  claim memory.has_phrase_for(self)

  var ids = List<Id>()
  memory.phrase.set_text(@dictionary, text)
  @each_whole(edit memory.phrase, id => {
    invariant every each in ids { each < @size() and not hidden.has(@groups.group_of(each)) }

    if not @groups.is_in_any(id, hidden) { ids.push(id) }
  })

  @groups.groups_of(ids)
}

// The second half, for the same phrase. If the caller only needs to know whether it finds the
// `expected` groups, it stops at any other.
internal simd fn Index.search_parts(
  self,
  hidden: Set<Group>,
  expected: [Group]?,
  edit memory: Memory,
) -> List<Group> {
  proved require memory.has_phrase_for(self)
  claim @groups.are_listed_once(result) and every group in result { not hidden.has(group) }

  var ids = List<Id>()
  memory.search.run(
    @dictionary,
    @owners,
    edit memory.phrase,
    memory.phrase.size(),
    wants_all: expected is none,
    id => {
      invariant every each in ids { each < @size() and not hidden.has(@groups.group_of(each)) }

      if @groups.is_in_any(id, hidden) { return true }
      ids.push(id)
      if expected is some(groups) { @groups.is_among(id, groups) } else { true }
    },
  )

  @groups.groups_of(ids)
}

// Passes `visit` the identifiers that a phrase matches, maybe more than once, until it returns
// false. It may leave out those that sound like one that it has passed. Returns whether they were
// said in full.
inline fn Index.each_match(
  self,
  edit phrase: Phrase,
  edit search: Search,
  wants_all: Bool,
  visit: fn(Id) -> Bool,
) -> ignorable Bool {
  proved require phrase.is_set(@dictionary)

  var is_said_in_full = false, goes_on = true
  @each_whole(edit phrase, id => {
    is_said_in_full = true
    goes_on = goes_on and visit(id)
  })

  // Saying all of an identifier wins, or nothing could pick out `parse` from `parse_header`.
  if not is_said_in_full {
    search.run(@dictionary, @owners, edit phrase, phrase.size(), wants_all, visit)
  }

  is_said_in_full
}

inline fn Index.each_whole(self, edit phrase: Phrase, visit: fn(Id)) {
  proved require phrase.is_set(@dictionary)

  if phrase.size() == 0 { return }

  phrase.prefetch(@dictionary)
  phrase.walk(@dictionary, :wholes, 0)
  for step in phrase.steps {
    if phrase.whole_at(@dictionary, step) is some(id) { visit(id) }
  }
}

// Counts the identifiers that have a word, or two neighbors that are written the same.
pub fn Index.owner_count(self, text: Str) -> u32 {
  if @dictionary.find(text) is some(word) { return @owner_counts[word] }

  terms = @dictionary.tries.terms
  parts.pair_owner_count(@dictionary, @owners, terms.follow(terms.root, text))
}
