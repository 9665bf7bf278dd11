// Brings an index up to date with its project, without building it again.
//
// That index is the base. The identifiers that have entered since it was built are in a second,
// small one, which is built again at each change. If a group of the base loses a member, or could
// gain one, the whole group is hidden there and its members move to the small index. So no group
// spans the two, and each index has just the groups that a fresh one would.

import parallel
import ./groups { Group }
import ./index { Draft, Index, Matches, Memory, Verdict }
import ./lexicon { Lexicon, Word }
import ./limits { too_large, total_size }
import ./plain_sounds { are_alike, are_alike_across }
import ./project { Id, Project, Turnover }
import ./sayings { Sayings }
import ./sound_keys { SoundKeys }
import ./texts { Texts }
import ./wording { Wording }

pub type Overlay {
  recent: Index,
  moves: Moves = Moves {},
  // These find the base's identifiers that sound like a recent one.
  keys: SoundKeys,
  sayings: Sayings,
  // The bytes of names that have been indexed for all of the changes so far.
  effort: Int = 0,
}

type Moves {
  // The project's number for each identifier of the small index.
  ids: Set<Id> = Set(),
  hidden: Set<Group> = Set(),
  // How much of each of the base's owner counts is from hidden identifiers.
  hidden_counts: Map<Text, Int> = Map(),
}

// Whether an identifier is in the base, and isn't hidden.
inline fn Moves.shows(self, base: Index, id: Id) -> Bool {
  id < base.size() and not @hidden.has(base.groups.group_of(id))
}

// Whether an identifier is in either index.
spec fn Moves.holds(self, base: Index, id: Id) -> Bool { @shows(base, id) or @ids.has(id) }

spec fn Moves.has_none_twice(self, base: Index) -> Bool {
  every id in @ids { not @shows(base, id) }
}

// Whether no identifier that the base shows sounds like a recent one.
spec fn Moves.keeps_apart(self, base: Index, recent: Wording) -> Bool {
  every a in 0..base.size(), b in 0..recent.size() {
    if are_alike_across(base.dictionary.wording, a, recent, b) { not @shows(base, a) }
  }
}

internal spec fn Overlay.is_over(self, base: Index) -> Bool {
  @keys.are_for(base)
    and @sayings.are_for(base.dictionary.wording)
    and @recent.size() == @moves.ids.size
    and @moves.has_none_twice(base)
    and @moves.keeps_apart(base, @recent.dictionary.wording)
}

internal spec fn Overlay.holds(self, base: Index, id: Id) -> Bool { @moves.holds(base, id) }

internal spec fn Overlay.is_below(self, count: Int) -> Bool {
  every id in @moves.ids { id < count }
}

// Whether the two indexes have just the project's identifiers.
internal spec fn Overlay.is_for(self, base: Index, project: Project) -> Bool {
  @is_over(base) and every id: Id { @holds(base, id) == project.has(id) }
}

pub fn Overlay.new(base: Index) -> Overlay {
  claim result.is_over(base) and every id: Id { result.holds(base, id) == (id < base.size()) }

  wording = base.dictionary.wording
  (keys, sayings) = parallel.both_complete(() => SoundKeys(base), () => Sayings(wording))
  Overlay { recent: Index(Wording(Texts(), wording.lexicon)), keys, sayings }
}

// An overlay and the names that have left may take up one part in this many of all the names.
const overlay_share = 8

// Whether to build again instead of updating an overlay, or starting one. That's so if it would be
// too large, or has already taken about as much work as building does.
internal fn should_rebuild(overlay: Overlay?, project: Project, turnover: Turnover) -> Bool {
  proved require every id in turnover.entered { id < project.id_count() }
  proved require if overlay is some(current) { current.is_below(project.id_count()) }

  total = project.spellings().joined.size
  var extra = Int(project.bytes_in(turnover.entered)) + project.bytes_in(project.unused)
  if overlay is some(current) {
    if current.effort > total { return true }
    extra += project.bytes_in(current.moves.ids)
  }

  extra > total / overlay_share
}

// `project` is as it is after the turnover.
internal fn Overlay.update(edit self, base: Index, project: Project, turnover: Turnover) {
  proved require @is_over(base)
  proved require every id: Id {
    turnover.entered.has(id) == (project.has(id) and not @holds(base, id))
  }

  proved require every id: Id {
    turnover.left.has(id) == (@holds(base, id) and not project.has(id))
  }

  claim @is_for(base, project)

  newcomers = wording_of(turnover.entered, project, base.dictionary.wording.lexicon)
  @moves.hide_groups_of(@sayings.confused_with(base.dictionary, newcomers), base)
  @moves.hide_groups_of(turnover.left.keys().filter(id => id < base.size()), base)
  @moves.ids.remove_all(turnover.left)
  @moves.ids.add_all(turnover.entered)
  @recent = Index(@moves.settle(@keys, base, project))
  @effort = @effort.saturating_add(project.bytes_in(@moves.ids))
}

// Moves groups until none that's left shares a key with a recent identifier, and returns the
// wording of those. Only a clash of hashes makes it take a third round.
fn Moves.settle(edit self, keys: SoundKeys, base: Index, project: Project) -> Wording {
  proved require keys.are_for(base) and @has_none_twice(base)
  proved require every id: Id { @holds(base, id) == project.has(id) }
  claim @has_none_twice(base) and every id: Id { @holds(base, id) == project.has(id) }
  claim result.size() == @ids.size and @keeps_apart(base, result)

  loop {
    invariant @has_none_twice(base) and every id: Id { @holds(base, id) == project.has(id) }
    decreases Int.max_value() - @hidden.size

    wording = wording_of(@ids, project, base.dictionary.wording.lexicon)
    linked = keys.sharing_with(base, wording).filter(id => @shows(base, id))
    if linked.is_empty() { return wording }
    @hide_groups_of(linked, base)
  }
}

fn wording_of(ids: Set<Id>, project: Project, lexicon: Lexicon) -> Wording {
  proved require every id in ids { id < project.id_count() }
  claim result.size() == ids.size and identical(result.lexicon, lexicon)

  proof pigeonhole_in_range(ids.keys(), id => id, 0, project.id_count())
  var spellings = Texts()
  for i in 0..ids.size { spellings.push(project.spelling(ids.key_at(i))) }
  Wording(spellings, lexicon)
}

fn Moves.hide_groups_of(edit self, ids: [Id], base: Index) {
  proved require @has_none_twice(base) and every id in ids { id < base.size() }
  claim @has_moved_on(old self, base) and every id in ids { not @shows(base, id) }
  claim if ids.any(id => (old self).shows(base, id)) { @hidden.size > old @hidden.size }

  for id in ids {
    invariant @hidden.size > old @hidden.size or identical(@hidden, old @hidden)

    if @shows(base, id) { @hide_group_of(id, base) }
  }
}

// Whether identifiers have only gone from the base to the small index since `earlier`.
spec fn Moves.has_moved_on(self, earlier: Moves, base: Index) -> Bool {
  @has_none_twice(base)
    and (every id: Id { @holds(base, id) == earlier.holds(base, id) })
    and every id: Id {
      if @shows(base, id) { earlier.shows(base, id) }
    }
}

fn Moves.hide_group_of(edit self, id: Id, base: Index) {
  proved require @has_none_twice(base) and @shows(base, id)
  claim @has_moved_on(old self, base) and not @shows(base, id) and @hidden.size > old @hidden.size

  group = base.groups.group_of(id)
  members = base.groups.members_of([group])
  @hidden.add(group)
  @ids.extend(members)
  for member in members {
    for term in terms_in(base.dictionary.wording, member) { @hidden_counts.increment(term) }
  }
}

// Returns the texts whose owner counts include an identifier.
fn terms_in(wording: Wording, id: Id) -> Set<Text> {
  require id < wording.size()

  words = wording.words_in(id)
  var terms = Set<Text>()
  for i, word in words {
    terms.add(wording.names.at(word))
    if i > 0 { terms.put(wording.letters(words[i - 1..i + 1])) }
  }

  terms
}

// Whether a search for a phrase finds an identifier, or one that sounds like it.
internal spec fn Overlay.is_match(self, base: Index, phrase: Str, id: Id) -> Bool {
  opaque

  (in_base, in_recent) = @search(base, phrase).groups
  @is_member(base, id, in_base, in_recent)
}

// Whether an identifier is in one of some groups of the base, or of the small index.
spec fn Overlay.is_member(self, base: Index, id: Id, in_base: [Group], in_recent: [Group]) -> Bool {
  if @moves.ids.position(id) is some(i) {
    i < @recent.size() and in_recent.has(@recent.groups.group_of(i))
  } else {
    id < base.size() and in_base.has(base.groups.group_of(id))
  }
}

// Whether plain_sounds.stet says that two identifiers are alike, whichever indexes they're in.
internal spec fn Overlay.sound_alike(self, base: Index, a: Id, b: Id) -> Bool {
  opaque

  (ours, theirs) = (base.dictionary.wording, @recent.dictionary.wording)
  match (@moves.ids.position(a), @moves.ids.position(b)) {
    (none, none) => are_alike(ours, a, b)
    (none, some(j)) => are_alike_across(ours, a, theirs, j)
    (some(i), none) => are_alike_across(ours, b, theirs, i)
    (some(i), some(j)) => are_alike(theirs, i, j)
  }
}

internal spec fn Overlay.is_said_in_full(self, base: Index, phrase: Str) -> Bool {
  @search(base, phrase).is_said_in_full
}

// Whether two identifiers are in one group, in whichever index has them.
internal spec fn Overlay.are_together(self, base: Index, a: Id, b: Id) -> Bool {
  opaque

  match (@moves.ids.position(a), @moves.ids.position(b)) {
    (none, none) => @moves.shows(base, a) and base.groups.are_together(a, b)
    (some(i), some(j)) => i < @recent.size() and @recent.groups.are_together(i, j)
    else => false
  }
}

internal fn Overlay.matches(self, base: Index, phrase: Str) -> Matches {
  proved require @is_over(base)
  claim result.ids.all_distinct(id => id) and every id in result.ids { @holds(base, id) }
  claim every id: Id { result.ids.has(id) == @is_match(base, phrase, id) }
  claim every a in result.ids, b: Id {
    if @holds(base, b) and @sound_alike(base, a, b) { result.ids.has(b) }
  }

  claim every a in result.ids, b: Id {
    if @are_together(base, a, b) { result.ids.has(b) }
  }

  claim if @is_said_in_full(base, phrase) {
    result.is_settled
  } else if result.is_settled {
    every a in result.ids, b in result.ids { @are_together(base, a, b) }
  }

  found = @search(base, phrase)
  (in_base, in_recent) = found.groups
  Matches {
    ids: @members_of(base, in_base, in_recent),
    is_settled: found.is_said_in_full or in_base.size + in_recent.size <= 1,
  }
}

// Returns some of the project's identifiers, and all that sound like them.
internal fn Overlay.with_sound_alikes(self, base: Index, ids: [Id]) -> List<Id> {
  proved require @is_over(base) and every id in ids { @holds(base, id) }
  claim result.all_distinct(id => id) and every id in result { @holds(base, id) }
  claim every id: Id {
    result.has(id) == any own in ids { @are_together(base, own, id) }
  }

  claim every a in result, b: Id {
    if @holds(base, b) and @sound_alike(base, a, b) { result.has(b) }
  }

  in_base = base.groups.groups_of(ids.filter(id => @moves.shows(base, id)))
  in_recent = @recent.groups.groups_of(ids.filter_map(id => @moves.ids.position(id)))
  prove every group in in_base {
    any own in ids {
      @moves.shows(base, own) and base.groups.group_of(own) == group
    }
  }

  @members_of(base, in_base, in_recent)
}

fn Overlay.members_of(self, base: Index, in_base: [Group], in_recent: [Group]) -> List<Id> {
  proved require @is_over(base) and every group in in_base { not @moves.hidden.has(group) }
  proved require base.groups.are_listed_once(in_base) and @recent.groups.are_listed_once(in_recent)
  claim result.all_distinct(id => id) and every id in result { @holds(base, id) }
  claim every id: Id { result.has(id) == @is_member(base, id, in_base, in_recent) }
  claim every a in result, b: Id {
    if @holds(base, b) and @sound_alike(base, a, b) { result.has(b) }
  }

  base.groups.members_of(in_base)
    + @recent.groups.members_of(in_recent).map(id => @moves.ids.key_at(id))
}

// Some groups of the base, and some of the small index.
type GroupsInBoth = (List<Group>, List<Group>)

data FoundInBoth { groups: GroupsInBoth, is_said_in_full: Bool }

fn Overlay.search(self, base: Index, phrase: Str) -> FoundInBoth {
  claim base.groups.are_listed_once(result.groups.0)
  claim @recent.groups.are_listed_once(result.groups.1)
  claim every group in result.groups.0 { not @moves.hidden.has(group) }

  var memories = Memories {}
  @search_in(edit memories, base, phrase, expected: (none, none))
}

type Memories { base: Memory = Memory(), recent: Memory = Memory() }

inline fn Overlay.search_in(
  self,
  edit memories: Memories,
  base: Index,
  phrase: Str,
  expected: ([Group]?, [Group]?),
) -> FoundInBoth {
  var in_base = base.search_wholes(@moves.hidden, phrase, edit memories.base)
  var in_recent = @recent.search_wholes(Set(), phrase, edit memories.recent)

  // Saying all of an identifier wins, whichever index has it. Then the other mustn't search for
  // parts either, since that takes quadratic time for a long number.
  is_said_in_full = not (in_base.is_empty() and in_recent.is_empty())
  if not is_said_in_full {
    in_base = base.search_parts(@moves.hidden, expected.0, edit memories.base)
    in_recent = @recent.search_parts(Set(), expected.1, edit memories.recent)
  }

  FoundInBoth { groups: (in_base, in_recent), is_said_in_full }
}

// Returns the phrase that a fresh index would for one of the project's identifiers.
internal fn Overlay.shorten(self, base: Index, id: Id) -> Text {
  proved require @is_over(base) and @holds(base, id)

  if @moves.ids.position(id) is some(position) {
    @shorten_to(
      ([], [@recent.groups.group_of(position)]),
      base,
      @recent.dictionary.wording,
      position,
    )
  } else {
    @shorten_to(([base.groups.group_of(id)], []), base, base.dictionary.wording, id)
  }
}

// `own` is what a search finds if a phrase picks out the identifier's group.
fn Overlay.shorten_to(self, own: GroupsInBoth, base: Index, wording: Wording, id: Id) -> Text {
  require id < wording.size()

  var known = Map<Word, u32>(), draft = Draft(), memories = Memories {}
  counts = wording.words_in(id)
    .map(word => known.get_or_insert_by(word, () => @owner_count(base, wording.names.at(word))))
  draft.shorten(wording, id, counts, (spoken, opening) => {
    @judge(own, base, wording.phrase(spoken), opening, edit memories)
  })
}

fn Overlay.judge(
  self,
  own: GroupsInBoth,
  base: Index,
  phrase: Str,
  opening: Size?,
  edit memories: Memories,
) -> Verdict {
  if opening is some(size)
      and base.try_opening_of(phrase, size, own.0, @moves.hidden, edit memories.base) is some(a)
      and @recent.try_opening_of(phrase, size, own.1, Set(), edit memories.recent) is some(b) {
    return :by_opening(max(a, b))
  }

  found = @search_in(edit memories, base, phrase, expected: (own.0[..], own.1[..]))
  if found.groups == own { :picked_out } else { :not_picked_out }
}

fn Overlay.owner_count(self, base: Index, word: Str) -> u32 {
  hidden = @moves.hidden_counts.get(word) else 0
  u32.of(i128(base.owner_count(word)) - hidden + @recent.owner_count(word)) else too_large()
}
