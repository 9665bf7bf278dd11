// Brings an index up to date with its project, without building it again.
//
// That index is the base. The identifiers that have entered since it was built are in a second,
// small one, which is built again at each change. If a group of the base loses a member, or could
// gain one, the whole group is hidden there and its members move to the small index. So no group
// spans the two, and each index has just the groups that a fresh one would.

import parallel
import ./groups { Group }
import ./index { Draft, Found, Index }
import ./lexicon { Lexicon, Word }
import ./limits { too_large, total_size }
import ./project { Id, Project, Turnover }
import ./sayings { Sayings }
import ./sound_keys { SoundKeys }
import ./texts { Texts }
import ./wording { Wording }

pub type Overlay {
  recent: Index,
  moves: Moves = Moves {},
  // These find the base's identifiers that sound like a recent one.
  keys: SoundKeys,
  sayings: Sayings,
  // The bytes of names that have been indexed for all of the changes so far.
  effort: Int = 0,
}

type Moves {
  // The project's number for each identifier of the small index.
  ids: Set<Id> = Set(),
  hidden: Set<Group> = Set(),
  // How much of each of the base's owner counts is from hidden identifiers.
  hidden_counts: Map<Text, Int> = Map(),
}

pub fn Overlay.new(base: Index) -> Overlay {
  wording = base.dictionary.wording
  (keys, sayings) = parallel.both_complete(() => SoundKeys(base), () => Sayings(wording))
  Overlay { recent: Index(Wording(Texts(), wording.lexicon)), keys, sayings }
}

// An overlay and the names that have left may take up one part in this many of all the names.
const least_parts = 8

// Whether to build again instead of updating an overlay, or starting one. That's so if it would be
// too large, or has already taken about as much work as building does.
internal fn should_rebuild(overlay: Overlay?, project: Project, turnover: Turnover) -> Bool {
  total = project.spellings().joined.size
  var extra = Int(project.bytes_in(turnover.entered)) + project.bytes_in(project.unused)
  if overlay is some(current) {
    if current.effort > total { return true }
    extra += project.bytes_in(current.moves.ids)
  }

  extra > total / least_parts
}

// `project` is as it is after the turnover.
internal fn Overlay.update(edit self, base: Index, project: Project, turnover: Turnover) {
  lexicon = base.dictionary.wording.lexicon
  for id in turnover.left {
    if id < base.size() { @moves.hide_group_of(id, base) }
  }

  newcomers = wording_of(turnover.entered, project, lexicon)
  for id in 0..newcomers.size() {
    for other in @sayings.confused_with(base.dictionary, newcomers, id) {
      @moves.hide_group_of(other, base)
    }
  }

  @moves.ids.add_all(turnover.entered)
  @recent = Index(@moves.settle(@keys, base, project))
  @effort = @effort.saturating_add(project.bytes_in(@moves.ids))
}

// Moves groups until none that's left shares a key with a recent identifier, and returns the
// wording of those. Only a clash of hashes makes it take a third round.
fn Moves.settle(edit self, keys: SoundKeys, base: Index, project: Project) -> Wording {
  loop {
    @ids.retain(id => project.has(id))
    wording = wording_of(@ids, project, base.dictionary.wording.lexicon)
    hidden_before = @hidden.size
    for id in 0..wording.size() {
      for other in keys.sharing_with(wording, id) { @hide_group_of(other, base) }
    }

    if @hidden.size == hidden_before { return wording }
  }
}

fn wording_of(ids: Set<Id>, project: Project, lexicon: Lexicon) -> Wording {
  var spellings = Texts()
  for id in ids { spellings.push(project.spelling(id)) }
  Wording(spellings, lexicon)
}

fn Moves.hide_group_of(edit self, id: Id, base: Index) {
  group = base.groups.group_of(id)
  if not @hidden.add(group) { return }

  for member in base.groups.members_of([group]) {
    @ids.add(member)
    for term in terms_in(base.dictionary.wording, member) { @hidden_counts.increment(term) }
  }
}

// Returns the texts whose owner counts include an identifier.
fn terms_in(wording: Wording, id: Id) -> Set<Text> {
  require id < wording.size()

  words = wording.words_in(id)
  var terms = Set<Text>()
  for i, word in words {
    terms.add(wording.names.at(word))
    if i > 0 { terms.put(wording.letters(words[i - 1..i + 1])) }
  }

  terms
}

// Returns the identifiers that a phrase matches, and all that sound like them.
internal fn Overlay.matches(self, base: Index, phrase: Str) -> List<Id> {
  (in_base, in_recent) = @search(base, phrase, wants_all: true)
  base.groups.members_of(in_base)
    + @recent.groups.members_of(in_recent).map(id => @moves.ids.key_at(id))
}

// Returns the groups that a phrase matches in the base, and those in the small index.
fn Overlay.search(self, base: Index, phrase: Str, wants_all: Bool) -> (List<Group>, List<Group>) {
  in_recent = @recent.search_without(Set(), phrase, wants_all)
  in_base = base.search_without(@moves.hidden, phrase, wants_all)

  // Saying all of an identifier wins, whichever index has it.
  (
    if in_recent.is_said_in_full and not in_base.is_said_in_full { [] } else { in_base.groups },
    if in_base.is_said_in_full and not in_recent.is_said_in_full { [] } else { in_recent.groups },
  )
}

// Returns the phrase that a fresh index would for one of the project's identifiers.
internal fn Overlay.shorten(self, base: Index, id: Id) -> Text {
  if @moves.ids.position(id) is some(position) {
    @shorten_to(
      ([], [@recent.groups.group_of(position)]),
      base,
      @recent.dictionary.wording,
      position,
    )
  } else {
    @shorten_to(([base.groups.group_of(id)], []), base, base.dictionary.wording, id)
  }
}

// `own` is what a search finds if a phrase picks out the identifier's group.
fn Overlay.shorten_to(
  self,
  own: (List<Group>, List<Group>),
  base: Index,
  wording: Wording,
  id: Id,
) -> Text {
  require id < wording.size()

  var counts = Map<Word, u32>(), draft = Draft()
  draft.shorten(
    wording,
    id,
    owner_count: word => counts.get_or_insert_by(
      word,
      () => @owner_count(base, wording.names.at(word)),
    ),
    picks_out: spoken => @search(base, wording.phrase(spoken), wants_all: false) == own,
  )
}

fn Overlay.owner_count(self, base: Index, word: Str) -> u32 {
  hidden = @moves.hidden_counts.get(word) else 0
  u32.of(i128(base.owner_count(word)) - hidden + @recent.owner_count(word)) else too_large()
}
