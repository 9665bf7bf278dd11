// Knows how written words are said, and how heard words may be written.

import graph { UnionFind }
import ./index { Index, Prefix }
import ./words { words_of }

pub type Lexicon {
  // For each listed sound-alike, the one word that stands for its whole group.
  sounds: Map<Text, Text>,
  // For each sound key, the words that can be written for it.
  spellings: Map<Text, List<Text>> = Map(),
  // The position in `spellings` of each sound key and each listed sound-alike.
  entries: Index<Size> = Index(Map<Text, Size>()),
  // For each abbreviation, the words of its first expansion.
  readings: Map<Text, List<Text>> = Map(),
  // The pieces of each abbreviation that has several, such as i18n, by the first of them.
  compounds: Map<Text, List<List<Text>>> = Map(),
}

// An entry of a list has no letters or digits, so it can't be said or be part of an identifier.
pub data BlankEntry { entry: Text }

BlankEntry is Shown {
  fn text(self) -> Text { "the entry \"{@entry}\" has no letters or digits" }
}

// Each abbreviation is a pair such as ("buf", "buffer"). One that has several meanings can be
// listed several times, and suggestions use the first. Each list of sound-alikes is a group such as
// ["right", "write"], and groups that share a word are merged. Numbers needn't be listed.
pub fn Lexicon.new(abbreviations: [(Text, Text)] = [], sound_alikes: [List<Text>] = []) -> Lexicon
    fails BlankEntry {
  numbers = List.filled_by(100, n => ("{n}", number_name(n)))
  groups = sound_alikes.list() + numbers.map(((digits, name)) => [digits, name].list())
  var lexicon = Lexicon { sounds: merged_sounds(groups) }
  for word, sound in copy lexicon.sounds { lexicon.spellings.get_or_insert(sound, []).push(word) }

  for (short, expansion) in abbreviations.list() + numbers {
    lexicon.add_abbreviation(entry_words(short), entry_words(expansion))
  }

  lexicon.entries = lexicon.indexed_entries()
  lexicon
}

fn Lexicon.indexed_entries(self) -> Index<Size> {
  Index(Map.of(@spellings.keys() + @sounds.keys(), key => {
    (copy key, Size(@spellings.position(@sound_of(key)) else panic("a sound has no spellings")))
  }))
}

fn entry_words(entry: Str) -> List<Text> {
  words = words_of(entry)
  if words.is_empty() { fail BlankEntry { entry } }
  words
}

fn merged_sounds(groups: [List<Text>]) -> Map<Text, Text> {
  var words = Map<Text, Bool>(), sets = UnionFind.new()
  for group in groups {
    members = group.map(entry => words.position_or_insert(entry_words(entry).join(""), true))
    for member in members { _ = sets.union(members[0], member) }
  }

  var sounds = Map<Text, Text>()
  for i in 0..words.size { sounds[words.key_at(i)] = words.key_at(sets.find(i)) }
  sounds
}

fn Lexicon.add_abbreviation(edit self, pieces: [Text], expansion: [Text]) {
  short = pieces.join("")
  if not @readings.has(short) { @readings[short] = expansion.list() }
  if pieces.size > 1 {
    @compounds.get_or_insert(pieces[0], []).push_unique(pieces.list())
  }

  for key in @sound_keys(expansion) { @spellings.get_or_insert(key, []).push_unique(short) }
}

const small_numbers: [Str] = [
  "zero", "one", "two", "three", "four", "five", "six", "seven", "eight", "nine", "ten", "eleven",
  "twelve", "thirteen", "fourteen", "fifteen", "sixteen", "seventeen", "eighteen", "nineteen",
]

const tens: [Str] = ["twenty", "thirty", "forty", "fifty", "sixty", "seventy", "eighty", "ninety"]

fn number_name(n: Int) -> Text {
  require 0 <= n < 100

  if n < 20 { return small_numbers[n] }
  if n % 10 == 0 { tens[n / 10 - 2] } else { "{tens[n / 10 - 2]} {small_numbers[n % 10]}" }
}

fn Lexicon.sound_of(self, word: Str) -> Str { @sounds.get(word) else word }

// Two runs of words sound alike if they share a key. One key is for runs that sound alike word by
// word, and the other is for those that have the same letters, as "file name" and "filename" do.
internal fn Lexicon.sound_keys(self, words: [Text]) -> [Text; 2] {
  [words.map(word => @sound_of(word)).join(" "), copy @sound_of(words.join(""))]
}

// A single word that can be written for some heard ones.
pub data Spelling { text: Text, word_count: Size }

// Returns the spellings of each run of words that `heard` begins with. It builds both of the run's
// sound keys a word at a time, and stops once no entry begins with either.
internal fn Lexicon.spellings_of(self, heard: [Text]) -> List<Spelling> {
  require heard.size > 0

  var found: List<Spelling> = [Spelling { text: heard[0], word_count: 1 }]
  var sounds: Prefix? = @entries.empty_prefix(), letters: Prefix? = @entries.empty_prefix()
  for i, word in heard {
    if i > 0 { sounds = @narrow(sounds, " ") }
    sounds = @narrow(sounds, @sound_of(word))
    letters = @narrow(letters, word)
    if sounds is none and letters is none { break }

    for key in [sounds, letters] {
      for text in @spellings_at(key) { found.push_unique(Spelling { text, word_count: i + 1 }) }
    }
  }

  found
}

fn Lexicon.narrow(self, key: Prefix?, more: Str) -> Prefix? { @entries.narrow(try key, more) }

fn Lexicon.spellings_at(self, key: Prefix?) -> [Text] {
  prefix = key else return []
  term = @entries.exact(prefix) else return []
  @spellings.value_at(@entries.value(term))
}

// Returns an identifier's words. There's always at least one.
internal fn Lexicon.words_in(self, identifier: Str) -> List<Text> {
  pieces = words_of(identifier)
  if pieces.is_empty() { return ["underscore"] }

  var words = List<Text>(), at = 0
  while at < pieces.size {
    end = at + @first_word_size(pieces[at..])
    words.push(pieces[at..end].join(""))
    at = end
  }

  words
}

// Counts the pieces of the longest abbreviation that `pieces` begin with, or else returns 1.
fn Lexicon.first_word_size(self, pieces: [Text]) -> Int {
  require pieces.size > 0
  claim 1 <= result <= pieces.size

  var size = 1
  if @compounds.get(pieces[0]) is some(compounds) {
    for compound in compounds {
      if pieces.starts_with(compound) { size = max(size, compound.size) }
    }
  }

  size
}

// Returns the words to say for some written ones.
internal fn Lexicon.spoken(self, written: [Text]) -> List<Text> {
  var spoken = List<Text>()
  for word in written {
    if @readings.get(word) is some(reading) {
      spoken.extend(reading)
    } else if word[0].is_digit() {
      for digit in word.bytes { spoken.push(number_name(digit - '0')) }
    } else {
      spoken.push(word)
    }
  }

  spoken
}

const consonants = ascii_set("bcdfghjklmnpqrstvwxz")

// How well a word would do in a phrase, best first. A number is worst, since by itself it sounds
// like a pick from a choice.
pub type Ease = easy | spelled_out | number

internal fn Lexicon.ease_of(self, word: Str) -> Ease {
  if word.bytes.all(byte => byte.is_digit()) { return :number }
  if @readings.has(word) { return :easy }
  if word.size == 1 or word.bytes.skip(0, consonants) == word.size { :spelled_out } else { :easy }
}
