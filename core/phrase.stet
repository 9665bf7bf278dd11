// Lists the ways in which a heard phrase could be written, and looks them up.

import ./dictionary { Dictionary, Form, Lookup, form_for }
import ./lexicon { Meanings, Word, are_below }
import ./limits { too_large }
import ./numbered { KeyKind }
import ./project { Id }
import ./trie { Prefix, Trie, dead_end }
import ./words { words_of }

// A single word that can be written for the heard ones from some start up to `end`.
data Spelling { word: Word, end: Size }

// The heard words up to `end` can be written as a text that leads to `prefix`.
pub data Step { end: Size, prefix: Prefix }

// Any chain of spellings from the first heard word to the last is a way to write the phrase. There
// can be too many chains to list. A phrase can be set again, which reuses its memory.
pub type Phrase {
  heard: List<Word> = [],
  // The heard words that the dictionary doesn't have. They're numbered after those that it does.
  unknown: List<(Form, Text)> = [],
  spellings: List<Spelling> = [],
  // Where each heard word's spellings begin, and then where the last one's end.
  firsts: List<Size> = [],
  // Whether some spelling has to end a word. If so, what a walk finds needs `can_write` too.
  pub readonly has_breaks: Bool = false,
  // What the last walk found, in order of their ends.
  pub readonly steps: List<Step> = [],
  // The furthest end that any walk has come to.
  furthest: Size = 0,
  // The most heard words that were read to find the spellings from one start.
  longest_run: Size = 1,
  // Roughly how much work it has done, counted in lookups.
  pub readonly effort: Int = 0,
}

// Whether a word is the dictionary's, or one of the phrase's own.
spec fn Phrase.knows(self, dictionary: Dictionary, word: Word) -> Bool {
  word < dictionary.forms.size + @unknown.size
}

spec fn Phrase.has_words_of(self, dictionary: Dictionary) -> Bool {
  (every word in @heard { @knows(dictionary, word) })
    and every (form, text) in @unknown { form.fits(text, dictionary.wording, dictionary.tries) }
}

// Whether the first `count` heard words have their spellings.
spec fn Phrase.has_spellings(self, dictionary: Dictionary, count: Int) -> Bool {
  @firsts.size == count + 1
    and (every first in @firsts { first <= @spellings.size })
    and (every spelling in @spellings {
      @knows(dictionary, spelling.word) and spelling.end <= @size()
    })
    and every start in 0..count, k in @firsts[start]..@firsts[start + 1] {
      start < @spellings[k].end
    }
}

// Whether it has been set with this dictionary.
pub spec fn Phrase.is_set(self, dictionary: Dictionary) -> Bool {
  @has_words_of(dictionary) and @has_spellings(dictionary, @size())
}

pub fn Phrase.new() -> Phrase {
  var phrase = Phrase {}
  phrase.heard.reserve(8)
  phrase.spellings.reserve(16)
  phrase.firsts.reserve(16)
  phrase.steps.reserve(16)
  phrase
}

// Makes it as it was when it was new.
pub inline fn Phrase.reset(edit self) {
  claim identical(self, Phrase())

  @clear()
  @spellings.clear()
  @firsts.clear()
  @has_breaks = false
  @steps.clear()
  (@furthest, @longest_run) = (0, 1)
  @effort = 0
}

// The number of heard words.
pub inline fn Phrase.size(self) -> Size { @heard.size }

// The walks since it was set haven't depended on any heard word after this many.
pub inline fn Phrase.words_read(self) -> Size { min(@furthest + @longest_run, @size()) }

const small_letters = ascii_set_where(c => c is 'a'..='z')
const digits = ascii_set_where(c => c is '0'..='9')

pub fn Phrase.set_text(edit self, dictionary: Dictionary, text: Str) {
  claim @is_set(dictionary)

  @clear()

  // A recognizer seldom writes anything but these, and they don't need the scanner.
  var at = 0
  while at < text.size {
    decreases text.size - at

    start = at
    match text[at] {
      'a'..='z' => at = text.bytes.skip(at, small_letters)
      '0'..='9' => at = text.bytes.skip(at, digits)
      ' ' => {
        at += 1
        continue
      }
      else => {
        @clear()
        for word in words_of(text) { @add(dictionary, word) }
        break
      }
    }

    @add(dictionary, text[start..at])
  }

  @spell(dictionary)
}

// Sets it to what would be heard of `wording.phrase(spoken)`.
internal fn Phrase.set_spoken(edit self, dictionary: Dictionary, spoken: [Word]) {
  proved require are_below(spoken, dictionary.wording.names.size())
  claim @is_set(dictionary)

  @clear()
  for word in spoken { @heard.push(word) }

  // Folding can change the case or kind of other letters, and so how their words are split again.
  if @heard.all(word => dictionary.forms[word].is_ascii) {
    @spell(dictionary)
  } else {
    @set_text(dictionary, dictionary.wording.phrase(spoken))
  }
}

// Sets it to an identifier's words, to find those that sound like it. An abbreviation's later
// meanings are left out, or `res` would make `result` sound like `response`.
internal fn Phrase.set_words(edit self, dictionary: Dictionary, words: [Word]) {
  proved require are_below(words, dictionary.wording.names.size())
  claim @is_set(dictionary)

  @clear()
  for word in words { @heard.push(word) }
  @spell(dictionary, :first_meaning)
}

// The same, for an identifier whose words the dictionary may not have.
pub fn Phrase.set_outside_words(edit self, dictionary: Dictionary, words: [Str]) {
  claim @is_set(dictionary)

  @clear()
  for word in words { @add(dictionary, word) }
  @spell(dictionary, :first_meaning)
}

pub inline fn Phrase.has_several_ways(self) -> Bool { 0 < @size() < @spellings.size }

// Each spelling's start, end and word, and whether it has to end a word. Phrases that agree in
// these can be written in just the same ways.
pub type Ways = List<(Size, Size, Word, Bool)>

internal fn Phrase.ways(self, dictionary: Dictionary) -> Ways {
  proved require @is_set(dictionary)

  var ways = Ways()
  for start in 0..@size() {
    for k in @firsts[start]..@firsts[start + 1] {
      spelling = @spellings[k]
      ways.push((start, spelling.end, spelling.word, @must_end_word(dictionary, start, spelling)))
    }
  }

  ways.sort()
  ways
}

inline fn Phrase.clear(edit self) {
  @heard.clear()
  @unknown.clear()
}

inline fn Phrase.add(edit self, dictionary: Dictionary, text: Str) {
  proved require @has_words_of(dictionary)
  claim @has_words_of(dictionary)

  if dictionary.find(text) is some(word) {
    @heard.push(word)
  } else {
    word = Word.of(dictionary.forms.size + @unknown.size) else too_large()
    @heard.push(word)
    @unknown.push((form_for(dictionary.wording, dictionary.tries, word, text), copy text))
  }
}

inline fn Phrase.form(self, dictionary: Dictionary, word: Word) -> read Form {
  proved require @has_words_of(dictionary) and @knows(dictionary, word)
  claim result.fits(@text(dictionary, word), dictionary.wording, dictionary.tries)

  if word < dictionary.forms.size {
    dictionary.forms[word]
  } else {
    @unknown[word - dictionary.forms.size].0
  }
}

fn Phrase.text(self, dictionary: Dictionary, word: Word) -> Str {
  proved require @knows(dictionary, word)

  known = dictionary.forms.size
  if word < known { dictionary.wording.names.at(word) } else { @unknown[word - known].1 }
}

inline fn Phrase.follow(
  self,
  dictionary: Dictionary,
  trie: Trie,
  prefix: Prefix,
  word: Word,
) -> Prefix {
  proved require @has_words_of(dictionary) and @knows(dictionary, word) and trie.has(prefix)
  claim trie.has(result)

  head = @form(dictionary, word).head
  reached = trie.follow_head(prefix, head[0])
  if head[1] == 0 or reached == dead_end { return reached }
  if (head[1] >> 56) == 0 { return trie.follow_head(reached, head[1]) }
  trie.follow(reached, @text(dictionary, word).bytes[8..])
}

simd fn Phrase.spell(edit self, dictionary: Dictionary, meanings: Meanings = :any_meaning) {
  proved require @has_words_of(dictionary)
  claim @is_set(dictionary)

  @spellings.clear()
  @firsts.clear()
  @firsts.push(0)
  (@furthest, @longest_run) = (0, 1)
  for start in 0..@size() {
    invariant @has_spellings(dictionary, start) and @firsts[start] == @spellings.size

    @spell_from(dictionary, start, meanings)
    @firsts.push(@spellings.size)
  }

  @has_breaks = false
  for start in 0..@size() {
    for k in @firsts[start]..@firsts[start + 1] {
      @has_breaks |= @must_end_word(dictionary, start, @spellings[k])
    }
  }

  @effort = @effort.saturating_add(@spellings.size)
}

// "Forty four" can be written as 44, or as the two words of 40_4, but not as 404. So a ten that's
// heard by name before a unit has to end one of an identifier's words.
inline fn Phrase.must_end_word(
  self,
  dictionary: Dictionary,
  start: Size,
  spelling: Spelling,
) -> Bool {
  proved require @is_set(dictionary) and start < @size() and @spellings.has(spelling)

  Spelling { word, end } = spelling
  if word == @heard[start] or end == @size() or @form(dictionary, word).numeral is not :ten {
    return false
  }

  for k in @firsts[end]..@firsts[end + 1] {
    if @form(dictionary, @spellings[k].word).numeral is :unit { return true }
  }

  false
}

// Whether the heard words from `start` up to `end` can be written as `words`, given that a walk has
// found their letters. A trie has only those, so a walk can't tell where each word ends.
internal fn Phrase.can_write(
  self,
  dictionary: Dictionary,
  start: Size,
  end: Size,
  words: [Word],
) -> Bool {
  proved require @is_set(dictionary) and start < end <= @size()
  proved require are_below(words, dictionary.wording.names.size())

  // Most words have no room for a ten with more after it.
  if words.all(word => not dictionary.forms[word].has_inner_zero) { return true }

  var letters = "", breaks = Set<Int>()
  for word in words {
    letters.add(dictionary.wording.names.at(word))
    breaks.add(letters.size)
  }

  // For each place from `start` on, how many of the letters a chain to there can have written.
  var written = List.filled(end - start + 1, List<Size>())
  written[0].push(0)
  for at in start..end {
    for done in replace(edit written[at - start], []) {
      for k in @firsts[at]..@firsts[at + 1] {
        spelling = @spellings[k]
        text = @text(dictionary, spelling.word)
        next = done + text.size
        if spelling.end <= end
            and letters.bytes.slice(done, next) == text.bytes
            and (breaks.has(next) or not @must_end_word(dictionary, at, spelling)) {
          written[spelling.end - start].push_unique(next)
        }
      }
    }
  }

  written[end - start].has(letters.size)
}

// Whether `spellings` has those of `earlier`, and then only ones for runs that begin at `start`.
spec fn Phrase.adds_from(self, earlier: [Spelling], dictionary: Dictionary, start: Int) -> Bool {
  earlier.is_prefix_of(@spellings) and every k in earlier.size..@spellings.size {
    @spellings[k].word < dictionary.forms.size + @unknown.size
      and start < @spellings[k].end <= @size()
  }
}

// Adds the spellings of each run of heard words that begins at `start`.
inline fn Phrase.spell_from(edit self, dictionary: Dictionary, start: Size, meanings: Meanings) {
  proved require @has_words_of(dictionary) and start < @size()
  claim @adds_from(old @spellings, dictionary, start)

  lexicon = dictionary.wording.lexicon
  first = @spellings.size
  word = @heard[start]
  @spellings.push(Spelling { word, end: start + 1 })
  for other in lexicon.spellings_of(word, meanings) {
    if other != word { @spellings.push(Spelling { word: other, end: start + 1 }) }
  }

  // Both sound keys of a longer run are built a word at a time, until no entry begins with either.
  var sounds = @form(dictionary, word).by_sounds, letters = @form(dictionary, word).by_letters
  for at in start + 1..@size() {
    invariant @adds_from(old @spellings, dictionary, start)
    invariant lexicon.keys.has(sounds) and lexicon.keys.has(letters)

    if sounds == dead_end and letters == dead_end { break }
    @longest_run = max(@longest_run, at + 1 - start)
    if sounds != dead_end {
      sounds = @follow(dictionary, lexicon.keys, sounds, lexicon.sound_of(@heard[at]))
    }

    if letters != dead_end {
      letters = @follow(dictionary, lexicon.keys, letters, @heard[at])
    }

    for prefix in [sounds, letters] {
      invariant @adds_from(old @spellings, dictionary, start)

      // A name is only a key once.
      key = lexicon.keys.first_value(prefix) else continue
      for other in lexicon.spellings_of(Word(key), meanings) {
        spelling = Spelling { word: other, end: at + 1 }
        if not @spellings[first..].has(spelling) { @spellings.push(spelling) }
      }
    }

    if sounds != dead_end { sounds = lexicon.keys.follow_head(sounds, u64(' ')) }
  }

  if @form(dictionary, word).may_begin_numbered {
    @longest_run = @size()
    found = @spellings.split_off(first)
    @spellings.append(@with_numbered(found, dictionary, start, meanings))
  }
}

// Whether each spelling is for a run that begins at `start`.
spec fn Phrase.are_from(self, spellings: [Spelling], dictionary: Dictionary, start: Int) -> Bool {
  every spelling in spellings {
    @knows(dictionary, spelling.word) and start < spelling.end <= @size()
  }
}

// Adds to the spellings from `start` those for meanings that have numbers. A walk needs them in
// order of their ends.
fn Phrase.with_numbered(
  self,
  take spellings: List<Spelling>,
  dictionary: Dictionary,
  start: Size,
  meanings: Meanings,
) -> List<Spelling> {
  proved require @has_words_of(dictionary) and @are_from(spellings, dictionary, start)
  claim @are_from(result, dictionary, start)

  lexicon = dictionary.wording.lexicon
  for kind in KeyKind.all {
    for step in @numbered_steps(dictionary, start, kind) {
      key = lexicon.keys.first_value(step.prefix) else continue
      for word in lexicon.spellings_of(Word(key), meanings) {
        spellings.push_unique(Spelling { word, end: step.end })
      }
    }
  }

  spellings.sort_by(spelling => spelling.end)
  spellings
}

// Returns where each run from `start` leads among the keys of such meanings.
fn Phrase.numbered_steps(self, dictionary: Dictionary, start: Size, kind: KeyKind) -> List<Step> {
  proved require @has_words_of(dictionary)
  claim @are_steps(result, dictionary.wording.lexicon.keys, start)

  lexicon = dictionary.wording.lexicon
  var done = List<Step>()
  var waiting = List<Step>()
  var prefixes: List<Prefix> = [numbered.root_in(lexicon)]
  for at in start..@size() {
    invariant @are_steps(done, lexicon.keys, start) and @are_steps(waiting, lexicon.keys, start)
    invariant every prefix in prefixes { lexicon.keys.has(prefix) }

    if prefixes.is_empty() and waiting.is_empty() { break }
    (word, next) = (@heard[at], @heard.get(at + 1))
    for from in prefixes {
      moves = numbered.moves_from(lexicon, from, kind, word, @text(dictionary, word), next)
      waiting.append(moves.map(move => Step { end: at + move.count, prefix: move.prefix }))
    }

    prefixes.clear()
    for step in replace(edit waiting, []) {
      if step.end > at + 1 {
        waiting.push(step)
      } else if not prefixes.has(step.prefix) {
        prefixes.push(step.prefix)
        done.push(step)
      }
    }
  }

  done
}

// Whether each step ends after `start`, and has one of the trie's prefixes.
spec fn Phrase.are_steps(self, steps: [Step], trie: Trie, start: Int) -> Bool {
  every step in steps { start < step.end <= @size() and trie.has(step.prefix) }
}

pub spec fn Phrase.has_steps(self, trie: Trie, start: Int) -> Bool {
  @are_steps(@steps, trie, start)
}

// Sets the steps to the end of each run of heard words from `start`, with each prefix in a trie
// that it can be written as. A chain of spellings is dropped as soon as no key begins with it, and
// chains that come to the same text are merged.
internal inline fn Phrase.walk(edit self, dictionary: Dictionary, lookup: Lookup, start: Size) {
  proved require @is_set(dictionary) and start < @size()
  claim @is_set(dictionary) and @size() == (old self).size()
  claim @has_steps(dictionary.tries.trie(lookup), start)

  trie = dictionary.tries.trie(lookup)
  @steps.clear()
  for k in @firsts[start]..@firsts[start + 1] {
    Spelling { word, end } = @spellings[k]
    prefix = @form(dictionary, word).prefix_in(lookup)
    if prefix != dead_end { @steps.push(Step { end, prefix }) }
  }

  // Going on from the steps that end at `at` only adds later ones.
  var next: Size = 0
  for at in start + 1..@size() {
    invariant @has_steps(trie, start) and next <= @steps.size

    if next == @steps.size { break }
    first = next
    while next < @steps.size and @steps[next].end == at { next += 1 }
    for i in first..next {
      invariant @has_steps(trie, start) and next <= @steps.size

      @effort = @effort.saturating_add(@firsts[at + 1] - @firsts[at])
      for k in @firsts[at]..@firsts[at + 1] {
        Spelling { word, end } = @spellings[k]
        prefix = @follow(dictionary, trie, @steps[i].prefix, word)
        if prefix != dead_end { @steps.push(Step { end, prefix }) }
      }
    }

    if @steps.size > next + 1 { merge_steps(edit @steps, next) }
  }

  if @steps.last() is some(step) { @furthest = max(@furthest, step.end) }
}

// Puts the steps from `first` on in order of their ends, with none twice.
fn merge_steps(edit steps: List<Step>, first: Size) {
  require first < steps.size
  claim steps.size > first and every step in steps { (old steps).has(step) }

  steps[first..].sort_by(step => (step.end, step.prefix))
  var last = first
  for i in first + 1..steps.size {
    if steps[i] == steps[last] { continue }
    last += 1
    steps[last] = steps[i]
  }

  steps.truncate(last + 1)
}

// Returns an identifier that all of the phrase can be written as, given a step in `wholes`.
internal inline fn Phrase.whole_at(self, dictionary: Dictionary, step: Step) -> Id? {
  proved require @is_set(dictionary) and step.end > 0 and dictionary.tries.wholes.has(step.prefix)
  claim if result is some(id) { id < dictionary.wording.size() }

  if step.end != @size() { return none }
  wholes = dictionary.tries.wholes
  if not @has_breaks { return Id(try wholes.first_value(step.prefix)) }

  for id in wholes.values_of(step.prefix) {
    if @can_write(dictionary, 0, @size(), dictionary.wording.words_in(Id(id))) { return Id(id) }
  }

  none
}

// Starts loading what the walks will read first, so that the cache misses overlap.
internal inline fn Phrase.prefetch(self, dictionary: Dictionary) {
  proved require @is_set(dictionary) and @size() > 0

  for k, spelling in @spellings {
    form = @form(dictionary, spelling.word)
    if k < @firsts[1] { dictionary.tries.wholes.prefetch(form.in_wholes) }
    dictionary.tries.terms.prefetch(form.in_terms)
  }
}
