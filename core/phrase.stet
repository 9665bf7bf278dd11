// Lists the ways in which a heard phrase could be written, and looks them up.

import ./dictionary { Dictionary, Form }
import ./lexicon { Word, are_below }
import ./trie { Prefix, Trie, dead_end }
import ./words { words_of }

// A single word that can be written for the heard ones from some start up to `end`.
data Spelling { word: Word, end: Size }

// The heard words up to `end` can be written as a text that leads to `prefix`.
data Step { end: Size, prefix: Prefix }

// Any chain of spellings from the first heard word to the last is a way to write the phrase. There
// can be too many chains to list. A phrase can be set again, which reuses its memory.
pub type Phrase {
  heard: List<Word> = [],
  // The heard words that the dictionary doesn't have. They're numbered after those that it does.
  unknown: List<(Form, Text)> = [],
  spellings: List<Spelling> = [],
  // Where each heard word's spellings begin, and then where the last one's end.
  firsts: List<Size> = [],
  steps: List<Step> = [],
  // Roughly how much work it has done, counted in lookups.
  pub readonly effort: Int = 0,
}

pub fn Phrase.new() -> Phrase {
  var phrase = Phrase {}
  phrase.heard.reserve(8)
  phrase.spellings.reserve(16)
  phrase.firsts.reserve(16)
  phrase.steps.reserve(16)
  phrase
}

// The number of heard words.
pub inline fn Phrase.size(self) -> Size { @heard.size }

const small_letters = ascii_set_where(c => c is 'a'..='z')
const digits = ascii_set_where(c => c is '0'..='9')

pub fn Phrase.set_text(edit self, dictionary: Dictionary, text: Str) {
  @clear()

  // A recognizer seldom writes anything but these, and they don't need the scanner.
  var at = 0
  while at < text.size {
    start = at
    match text[at] {
      'a'..='z' => at = text.bytes.skip(at, small_letters)
      '0'..='9' => at = text.bytes.skip(at, digits)
      ' ' => {
        at += 1
        continue
      }
      else => {
        @clear()
        for word in words_of(text) { @add(dictionary, word) }
        break
      }
    }

    @add(dictionary, text[start..at])
  }

  @spell(dictionary)
}

// Sets it to what would be heard of `wording.phrase(spoken)`.
pub fn Phrase.set_spoken(edit self, dictionary: Dictionary, spoken: [Word]) {
  proved require are_below(spoken, dictionary.wording.names.size())

  @clear()
  for word in spoken { @heard.push(word) }

  // Folding can change the case or kind of other letters, and so how their words are split again.
  if @heard.all(word => dictionary.forms[word].is_ascii) {
    @spell(dictionary)
  } else {
    @set_text(dictionary, dictionary.wording.phrase(spoken))
  }
}

inline fn Phrase.clear(edit self) {
  @heard.clear()
  @unknown.clear()
}

inline fn Phrase.add(edit self, dictionary: Dictionary, text: Str) {
  if dictionary.find(text) is some(word) {
    @heard.push(word)
  } else {
    word = Word(dictionary.forms.size + @unknown.size)
    @heard.push(word)
    @unknown.push((dictionary.form_for(word, text), copy text))
  }
}

inline fn Phrase.form(self, dictionary: Dictionary, word: Word) -> read Form {
  if word < dictionary.forms.size {
    dictionary.forms[word]
  } else {
    @unknown[word - dictionary.forms.size].0
  }
}

fn Phrase.text(self, dictionary: Dictionary, word: Word) -> Str {
  known = dictionary.forms.size
  if word < known { dictionary.wording.names.at(word) } else { @unknown[word - known].1 }
}

inline fn Phrase.follow(
  self,
  dictionary: Dictionary,
  trie: Trie,
  prefix: Prefix,
  word: Word,
) -> Prefix {
  head = @form(dictionary, word).head
  reached = trie.follow_head(prefix, head[0])
  if head[1] == 0 or reached == dead_end { return reached }
  if (head[1] >> 56) == 0 { return trie.follow_head(reached, head[1]) }
  trie.follow(reached, @text(dictionary, word).bytes[8..])
}

simd fn Phrase.spell(edit self, dictionary: Dictionary) {
  lexicon = dictionary.wording.lexicon
  @spellings.clear()
  @firsts.clear()
  for start in 0..@size() {
    first = @spellings.size
    @firsts.push(first)
    word = @heard[start]
    @spellings.push(Spelling { word, end: start + 1 })
    for other in lexicon.spellings_of(word) {
      if other != word { @spellings.push(Spelling { word: other, end: start + 1 }) }
    }

    // Both sound keys of a longer run are built a word at a time, until no entry begins with
    // either.
    var sounds = @form(dictionary, word).by_sounds, letters = @form(dictionary, word).by_letters
    for at in start + 1..@size() {
      if sounds == dead_end and letters == dead_end { break }
      if sounds != dead_end {
        sounds = @follow(dictionary, lexicon.keys, sounds, lexicon.sound_of(@heard[at]))
      }

      if letters != dead_end {
        letters = @follow(dictionary, lexicon.keys, letters, @heard[at])
      }

      for prefix in [sounds, letters] {
        lexicon.keys.each_value(prefix, key => {
          for other in lexicon.spellings_of(Word(key)) {
            spelling = Spelling { word: other, end: at + 1 }
            if not @spellings[first..].has(spelling) { @spellings.push(spelling) }
          }
        })
      }

      if sounds != dead_end { sounds = lexicon.keys.follow_head(sounds, u64(' ')) }
    }
  }

  @firsts.push(@spellings.size)
  @effort += @spellings.size
}

// Passes `visit` the end of each run of heard words from `start`, with each prefix in `trie` that
// it can be written as. `from_root` says where a word leads in that trie. A chain of spellings is
// dropped as soon as no key begins with it, and chains that come to the same text are merged.
pub inline fn Phrase.walk(
  edit self,
  dictionary: Dictionary,
  trie: Trie,
  from_root: fn(Form) -> Prefix,
  start: Size,
  visit: fn(Size, Prefix),
) {
  @steps.clear()
  for k in @firsts[start]..@firsts[start + 1] {
    Spelling { word, end } = @spellings[k]
    prefix = from_root(@form(dictionary, word))
    if prefix != dead_end { @steps.push(Step { end, prefix }) }
  }

  var next = 0
  while next < @steps.size {
    step = @steps[next]
    next += 1
    visit(step.end, step.prefix)
    if step.end == @size() { continue }

    @effort += @firsts[step.end + 1] - @firsts[step.end]
    for k in @firsts[step.end]..@firsts[step.end + 1] {
      Spelling { word, end } = @spellings[k]
      prefix = @follow(dictionary, trie, step.prefix, word)
      if prefix != dead_end { add_step(edit @steps, Step { end, prefix }) }
    }
  }
}

// Keeps the steps in order of their ends, with none twice.
inline fn add_step(edit steps: List<Step>, step: Step) {
  var at = steps.size
  while at > 0 and steps[at - 1].end >= step.end {
    if steps[at - 1] == step { return }
    at -= 1
  }

  if at == steps.size { steps.push(step) } else { steps.insert(at, step) }
}

// Starts loading what the walks will read first, so that the cache misses overlap.
pub inline fn Phrase.prefetch(self, dictionary: Dictionary) {
  for k, spelling in @spellings {
    form = @form(dictionary, spelling.word)
    if k < @firsts[1] { dictionary.wholes.prefetch(form.in_wholes) }
    dictionary.terms.prefetch(form.in_terms)
  }
}
