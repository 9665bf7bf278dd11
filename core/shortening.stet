// Finds a short phrase for an identifier, by trying phrases on the index itself.

part of index

// A phrase is shortened from at most this many of an identifier's words, since trying to drop each
// one takes quadratic time. Only a run of encoded data is likely to have more.
const most_words_tried = 32

// Nor is it shortened from a longer number than this. That's said a digit at a time, and searching
// for it as part of an identifier takes quadratic time too.
const most_digits_tried = 32

inline fn is_long_number(wording: Wording, word: Word) -> Bool {
  require word < wording.names.size()

  wording.ease_of(word) is :number and wording.names.at(word).size > most_digits_tried
}

// The memory for trying phrases, which can be used again.
pub type Trial {
  memory: Memory,
  ranked: List<Size> = [],
  is_kept: List<Bool> = [],
  spoken: List<Word> = [],
}

pub fn Trial.new() -> Trial { Trial { memory: Memory() } }

// Roughly how much work has been done since the last `outcome_of` began.
pub fn Trial.effort(self) -> Int { @memory.phrase.effort.saturating_add(@memory.search.effort) }

// Drops one word after another, worst first, if the rest still pick out the identifier's group.
// The best word always stays, so that parse_v2 isn't called just "two". It tries phrases as word
// numbers, so it's for `outcome_of` to say how the text that it returns is heard.
pub fn Index.shorten(self, id: Id, edit trial: Trial) -> Text {
  require id < @size()

  wording = @dictionary.wording
  words = wording.words_in(id)
  trial.is_kept.clear()
  trial.is_kept.grow_to(words.size, false)
  trial.ranked.clear()
  for i, word in words {
    if not is_long_number(wording, word) { trial.ranked.push(i) }
  }

  trial.ranked.sort_by(i => (Int(wording.ease_of(words[i])) << 32) + @owner_counts[words[i]])
  trial.ranked.truncate(most_words_tried)

  prove every i in trial.ranked { i < words.size }
  for i in trial.ranked { trial.is_kept[i] = true }
  if trial.ranked.is_empty()
      or (trial.ranked.size < words.size and not @picks_out(id, edit trial)) {
    trial.is_kept.fill(true)
    return @kept_phrase(id, edit trial)
  }

  for rank in reverse 1..trial.ranked.size {
    i = trial.ranked[rank]
    trial.is_kept[i] = false
    if not @picks_out(id, edit trial) { trial.is_kept[i] = true }
  }

  @kept_phrase(id, edit trial)
}

fn Index.kept_phrase(self, id: Id, edit trial: Trial) -> Text {
  proved require id < @size() and trial.is_kept.size == @dictionary.wording.written(id).size

  @speak_kept(id, trial.is_kept, edit trial.spoken)
  @dictionary.wording.phrase(trial.spoken)
}

// Sets `spoken` to what's said for those of an identifier's words that are kept.
inline fn Index.speak_kept(self, id: Id, is_kept: [Bool], edit spoken: List<Word>) {
  proved require id < @size() and is_kept.size == @dictionary.wording.written(id).size
  claim are_below(spoken, @dictionary.wording.names.size())

  spoken.clear()
  for i, word in @dictionary.wording.words_in(id) {
    if is_kept[i] { @dictionary.wording.speak(word, edit spoken) }
  }
}

// Whether the words that are kept match the identifier's group, and no other.
simd fn Index.picks_out(self, id: Id, edit trial: Trial) -> Bool {
  proved require id < @size() and trial.is_kept.size == @dictionary.wording.written(id).size

  @speak_kept(id, trial.is_kept, edit trial.spoken)
  trial.memory.phrase.set_spoken(@dictionary, trial.spoken)
  var is_only_own = false
  @each_match(edit trial.memory.phrase, edit trial.memory.search, wants_all: false, matched => {
    is_only_own = @groups.are_together(id, matched)
    is_only_own
  })

  is_only_own
}
