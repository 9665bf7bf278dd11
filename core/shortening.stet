// Finds a short phrase for an identifier, by trying phrases on the index itself.

part of index

// A phrase is shortened from at most this many of an identifier's words, since trying to drop each
// one takes quadratic time. Only a run of encoded data is likely to have more.
const most_words_tried = 32

// Nor is it shortened from a longer number than this. That's said a digit at a time, and searching
// for it as part of an identifier takes quadratic time too.
const most_digits_tried = 32

inline fn is_long_number(wording: Wording, word: Word) -> Bool {
  require word < wording.names.size()

  wording.ease_of(word) is :number and wording.names.at(word).size > most_digits_tried
}

// The memory for trying phrases, which can be used again.
pub type Trial { memory: Memory, draft: Draft = Draft {} }

// A phrase that's being shortened.
pub type Draft {
  ranked: List<Size> = [],
  is_kept: List<Bool> = [],
  spoken: List<Word> = [],
  // The last opening that was enough to pick out the identifier, or no words.
  opening: List<Word> = [],
}

pub fn Draft.new() -> Draft { Draft {} }

pub fn Trial.new() -> Trial { Trial { memory: Memory() } }

// Roughly how much work has been done since the last `outcome_of` began.
pub fn Trial.effort(self) -> Int { @memory.phrase.effort.saturating_add(@memory.search.effort) }

// Returns a short phrase for an identifier. It tries phrases as word numbers, so it's for
// `outcome_of` to say how the text that it returns is heard.
pub fn Index.shorten(self, id: Id, edit trial: Trial) -> Text {
  require id < @size()

  wording = @dictionary.wording
  counts = wording.words_in(id).map(word => @owner_counts[word])
  trial.draft.shorten(wording, id, counts, (spoken, opening) => {
    @judge(id, spoken, opening, edit trial.memory)
  })
}

// Returns a short phrase that doesn't bring two numbers together, since a recognizer may write
// those as one. `owner_counts` has an item for each word.
internal inline fn Draft.shorten(
  edit self,
  wording: Wording,
  id: Id,
  owner_counts: [u32],
  judge: fn([Word], Size?) -> Verdict,
) -> Text {
  proved require id < wording.size() and owner_counts.size == wording.written(id).size

  // Numbers may meet on the way to a shorter phrase that has only one, so the first try lets them.
  @drop_words(wording, id, owner_counts, keeps_apart: false, judge)
  if @joins_numbers(wording, id) {
    @drop_words(wording, id, owner_counts, keeps_apart: true, judge)
  }

  @speak_kept(wording, id)
  wording.phrase(@spoken)
}

// Drops one word after another, worst first, if the rest still pick out the identifier's group.
// The best word always stays, so that parse_v2 isn't called just "two".
inline fn Draft.drop_words(
  edit self,
  wording: Wording,
  id: Id,
  owner_counts: [u32],
  keeps_apart: Bool,
  judge: fn([Word], Size?) -> Verdict,
) {
  proved require id < wording.size() and owner_counts.size == wording.written(id).size

  @opening.clear()
  @keep_best(wording, id, owner_counts)
  @speak_kept(wording, id)
  if @ranked.is_empty()
      or (keeps_apart and @joins_numbers(wording, id))
      or (@ranked.size < @is_kept.size and not @picks_out(wording, id, owner_counts, judge)) {
    @is_kept.fill(true)
    return
  }

  for rank in reverse 1..@ranked.size {
    @set_kept(rank, false)
    @speak_kept(wording, id)
    if (keeps_apart and @joins_numbers(wording, id))
        or not @picks_out(wording, id, owner_counts, judge) {
      @set_kept(rank, true)
    }
  }
}

// Whether the kept words have two numbers side by side that the identifier doesn't.
fn Draft.joins_numbers(self, wording: Wording, id: Id) -> Bool {
  proved require id < wording.size() and @is_kept.size == wording.written(id).size

  var rest = wording.words_in(id), kept = List<Word>()
  for i, word in rest {
    if @is_kept[i] { kept.push(word) }
  }

  // They're cut wherever two numbers don't meet, and the identifier has to have each run in turn.
  var first = 0
  for end in 1..kept.size + 1 {
    if end < kept.size and wording.do_numbers_meet(kept[end - 1], kept[end]) { continue }
    while not rest.starts_with(kept[first..end]) {
      if rest.is_empty() { return true }
      rest = rest[1..]
    }

    (rest, first) = (rest[end - first..], end)
  }

  false
}

// Ranks an identifier's words, and keeps those that a phrase may be shortened from.
fn Draft.keep_best(edit self, wording: Wording, id: Id, owner_counts: [u32]) {
  proved require id < wording.size() and owner_counts.size == wording.written(id).size
  claim @is_kept.size == wording.written(id).size and every i in @ranked { i < @is_kept.size }

  words = wording.words_in(id)
  @is_kept.clear()
  @is_kept.grow_to(words.size, false)
  @ranked.clear()
  for i, word in words {
    if not is_long_number(wording, word) { @ranked.push(i) }
  }

  @ranked.sort_by(i => (Int(wording.ease_of(words[i])) << 32) + owner_counts[i])
  @ranked.truncate(most_words_tried)

  for i in @ranked { @is_kept[i] = true }
}

// This is a function so that its index is proved whatever `shorten` is passed, as an importer
// needs.
fn Draft.set_kept(edit self, rank: Size, is_kept: Bool) {
  proved require rank < @ranked.size and @ranked[rank] < @is_kept.size
  claim @is_kept.size == old @is_kept.size and @ranked == old @ranked

  @is_kept[@ranked[rank]] = is_kept
}

// Sets `spoken` to what's said for those of an identifier's words that are kept.
fn Draft.speak_kept(edit self, wording: Wording, id: Id) {
  proved require id < wording.size() and @is_kept.size == wording.written(id).size
  claim are_below(@spoken, wording.names.size())
  claim @is_kept == old @is_kept and @ranked == old @ranked

  @spoken.clear()
  for i, word in wording.words_in(id) {
    if @is_kept[i] { wording.speak(word, edit @spoken) }
  }
}

// Whether some words match the identifier's group, and no other.
simd fn Index.judge(self, id: Id, spoken: [Word], opening: Size?, edit memory: Memory) -> Verdict {
  proved require id < @size() and are_below(spoken, @dictionary.wording.names.size())

  memory.phrase.set_spoken(@dictionary, spoken)
  if opening is some(size)
      and @try_opening(size, edit memory, other => not @groups.are_together(id, other))
        is some(count) {
    return :by_opening(count)
  }

  var is_only_own = false
  @each_match(edit memory.phrase, edit memory.search, wants_all: false, matched => {
    is_only_own = @groups.are_together(id, matched)
    is_only_own
  })

  if is_only_own { :picked_out } else { :not_picked_out }
}
