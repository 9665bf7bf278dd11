// Saves most of the searches that shortening a long identifier would take.
//
// An opening is the first few words of a phrase. If no other group can match a phrase that begins
// with those, then any words after them can be dropped without a search.

part of index

// Whether a phrase picks out its identifier's group. `by_opening` says that its first so many words
// are enough to tell that it does.
pub type Verdict = not_picked_out | picked_out | by_opening(Size)

// An opening is tried up to the first word that has few owners, if that leaves enough words out.
// These only affect the speed.
const few_owners = 100
const least_opening_size = 5
const least_left_out = 3

// `judge` is passed the spoken words, and the size of an opening if one is worth trying.
inline fn Draft.picks_out(
  edit self,
  wording: Wording,
  id: Id,
  owner_counts: [u32],
  judge: fn([Word], Size?) -> Verdict,
) -> Bool {
  if not @opening.is_empty() and @spoken.starts_with(@opening) { return true }

  verdict = judge(@spoken, @opening_to_try(wording, id, owner_counts))
  if verdict is :by_opening(size) { @opening = @spoken.first_items(size).list() }
  verdict is not :not_picked_out
}

fn Draft.opening_to_try(self, wording: Wording, id: Id, owner_counts: [u32]) -> Size? {
  proved require id < wording.size() and are_below(@spoken, wording.names.size())
  proved require owner_counts.size == wording.written(id).size == @is_kept.size

  if @spoken.size < least_opening_size + least_left_out { return none }

  var said = List<Word>()
  for i, word in wording.words_in(id) {
    if not @is_kept[i] { continue }
    wording.speak(word, edit said)
    if owner_counts[i] <= few_owners and wording.ease_of(word) is not :number { break }
  }

  if said.size + least_left_out > @spoken.size { return none }

  // Only such words are sure to be heard one for one, and so to match their own identifier.
  if not @spoken.all(word => wording.names.texts.bytes_at(word).is_ascii()) { return none }
  max(said.size, least_opening_size)
}

// Searches for the first `size` words of the phrase in `memory`. If that finds no rival, it returns
// how many words it had to read. No shorter phrase that begins with those can match one either.
inline fn Index.try_opening(
  self,
  size: Size,
  edit memory: Memory,
  is_rival: fn(Id) -> Bool,
) -> Size? {
  proved require memory.has_phrase_for(self)

  var may_have_rival = false
  @each_whole(edit memory.phrase, _ => { may_have_rival = true })
  if may_have_rival or size >= memory.phrase.size() { return none }

  memory.search.run(@dictionary, @owners, edit memory.phrase, size, wants_all: false, other => {
    may_have_rival = is_rival(other)
    not may_have_rival
  })

  if may_have_rival { none } else { memory.phrase.words_read() }
}

// The same for a text, where any group is a rival that's neither `hidden` nor its `own`.
pub simd fn Index.try_opening_of(
  self,
  text: Str,
  size: Size,
  own: [Group],
  hidden: Set<Group>,
  edit memory: Memory,
) -> Size? {
  memory.phrase.set_text(@dictionary, text)
  @try_opening(size, edit memory, other => {
    not (@groups.is_among(other, own) or @groups.is_in_any(other, hidden))
  })
}
