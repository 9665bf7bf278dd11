// Knows how written words are said, and how heard words may be written.

import graph { UnionFind }
import ./names { Names }
import ./texts { Texts }
import ./trie { Trie }
import ./words { words_of }

// A word's number. The lexicon numbers the words of its lists, and a project's others come after.
pub type Word = u32

pub type Lexicon {
  // Every word and sound key that the lists have. Any other word only sounds like itself.
  internal readonly names: Names,
  entries: List<Entry>,
  // Leads to the number of each name that has spellings.
  internal readonly keys: Trie,
  digit_names: List<Word>,
  internal readonly underscore: Word,
}
  claim are_entries_of(@entries, @names) and have_sounds(@entries)
  claim every word in @keys.values() { word < @names.size() }
  claim @digit_names.size == 10 and are_below(@digit_names + [@underscore], @names.size())

internal spec fn are_below(words: [Word], count: Int) -> Bool {
  every word in words { word < count }
}

// Whether each name has an entry, and the entries mention no other words.
spec fn are_entries_of(entries: [Entry], names: Names) -> Bool {
  entries.size == names.size() and every entry in entries { entry.is_below(entries.size) }
}

spec fn Entry.is_below(self, count: Int) -> Bool {
  @sound < count
    and are_below(@spellings, count)
    and are_below(@reading, count)
    and every compound in @compounds { compound.word < count }
}

// Whether a word that has no sound-alikes stands for itself, and for no other word.
spec fn have_sounds(entries: [Entry]) -> Bool {
  every word, entry in entries {
    if entry.has_sound_alikes {
      entries.get(entry.sound) is some(sound) and sound.has_sound_alikes
    } else {
      entry.sound == word
    }
  }
}

data Entry {
  // The one word that stands for its whole group of sound-alikes.
  sound: Word,
  has_sound_alikes: Bool = false,
  // The words that can be written for it, if it's a sound key.
  spellings: List<Word> = [],
  // The words of its first expansion, if it's an abbreviation.
  reading: List<Word> = [],
  // The abbreviations of several pieces, such as i18n, that begin with it.
  compounds: List<Compound> = [],
}

data Compound { word: Word, pieces: List<Word> }

// An entry of a list has no letters or digits, so it can't be said or be part of an identifier.
pub data BlankEntry { entry: Text }

BlankEntry is Shown {
  fn text(self) -> Text { "the entry \"{@entry}\" has no letters or digits" }
}

// Each abbreviation is a pair such as ("buf", "buffer"). One that has several meanings can be
// listed several times, and suggestions use the first. Each list of sound-alikes is a group such as
// ["right", "write"], and groups that share a word are merged. Numbers needn't be listed.
pub fn Lexicon.new(abbreviations: [(Text, Text)] = [], sound_alikes: [List<Text>] = []) -> Lexicon
    fails BlankEntry {
  numbers = List.filled_by(100, n => ("{n}", number_name(n)))
  groups = sound_alikes.list() + numbers.map(((digits, name)) => [digits, name].list())
  var lists = Lists {}
  lists.add_sound_alikes(groups)
  for (short, expansion) in abbreviations.list() + numbers {
    lists.add_abbreviation(entry_words(short), entry_words(expansion))
  }

  var digit_names = List<Word>()
  for digit in 0..10 { digit_names.push(lists.add(number_name(digit))) }
  underscore = lists.add("underscore")
  keys = lists.keys()
  Lists { names, entries } = take lists
  Lexicon { names, entries, keys, digit_names, underscore }
}

fn entry_words(entry: Str) -> List<Text> {
  words = words_of(entry)
  if words.is_empty() { fail BlankEntry { entry } }
  words
}

// A lexicon that's being built.
type Lists { names: Names = Names(), entries: List<Entry> = [] }
  claim are_entries_of(@entries, @names) and have_sounds(@entries)

fn Lists.add(edit self, name: Str) -> Word {
  claim result < @entries.size and @entries.size >= old @entries.size

  word = Word(@names.add(name))
  if word == @entries.size { @entries.push(Entry { sound: word }) }
  word
}

fn Lists.add_all(edit self, names: [Text]) -> List<Word> {
  claim result.size == names.size and are_below(result, @entries.size)
  claim @entries.size >= old @entries.size

  var words = List<Word>()
  for name in names { words.push(@add(name)) }
  words
}

fn Lists.add_sound_alikes(edit self, groups: [List<Text>]) {
  var sets = UnionFind.new()
  for group in groups {
    members = @add_all(group.map(entry => entry_words(entry).join("")))
    for member in members { _ = sets.union(members[0], member) }
  }

  for word in 0..@entries.size {
    invariant are_entries_of(@entries, @names) and have_sounds(@entries)
    invariant every earlier in 0..word { @entries[earlier].has_sound_alikes }

    sound = sets.find(word)
    @entries[word].sound = Word(sound)
    @entries[word].has_sound_alikes = true
    @entries[sound].spellings.push(Word(word))
  }
}

// Two runs of words sound alike if they share a key. One key is for runs that sound alike word by
// word, and the other is for those that have the same letters, as "file name" and "filename" do.
fn Lists.add_abbreviation(edit self, pieces: [Text], expansion: [Text]) {
  short = @add(pieces.join(""))
  reading = @add_all(expansion)
  by_sounds = reading.map(word => copy @names.at(@entries[word].sound)).join(" ")
  for key in [@add(by_sounds), @add(expansion.join(""))] {
    @entries[@entries[key].sound].spellings.push_unique(short)
  }

  if @entries[short].reading.is_empty() { @entries[short].reading = reading }
  if pieces.size > 1 {
    compound = Compound { word: short, pieces: @add_all(pieces) }
    @entries[compound.pieces[0]].compounds.push_unique(compound)
  }
}

fn Lists.keys(self) -> Trie {
  claim every word in result.values() { word < @names.size() }

  var keys = Texts(), words = List<u64>()
  for word, entry in @entries {
    if @entries[entry.sound].spellings.is_empty() { continue }
    keys.push(@names.at(word))
    words.push(u64(word))
  }

  Trie(keys, words)
}

const small_numbers: [Str] = [
  "zero", "one", "two", "three", "four", "five", "six", "seven", "eight", "nine", "ten", "eleven",
  "twelve", "thirteen", "fourteen", "fifteen", "sixteen", "seventeen", "eighteen", "nineteen",
]

const tens: [Str] = ["twenty", "thirty", "forty", "fifty", "sixty", "seventy", "eighty", "ninety"]

fn number_name(n: Int) -> Text {
  require 0 <= n < 100

  if n < 20 { return small_numbers[n] }
  if n % 10 == 0 { tens[n / 10 - 2] } else { "{tens[n / 10 - 2]} {small_numbers[n % 10]}" }
}

internal inline fn Lexicon.sound_of(self, word: Word) -> Word {
  claim result == word or (result < @names.size() and @has_sound_alikes(word))
  claim @has_sound_alikes(result) == @has_sound_alikes(word)

  if @entries.get(word) is some(entry) { entry.sound } else { word }
}

internal inline fn Lexicon.has_sound_alikes(self, word: Word) -> Bool {
  claim if result { word < @names.size() }

  @entries.get(word) is some(entry) and entry.has_sound_alikes
}

// Returns the words that the lists say can be written for a word or a key.
internal inline fn Lexicon.spellings_of(self, word: Word) -> [Word] {
  claim are_below(result, @names.size())

  if @entries.get(word) is some(entry) { @entries[entry.sound].spellings } else { [] }
}

// Returns the words that an abbreviation is read out as. Any other word has none.
internal inline fn Lexicon.reading_of(self, word: Word) -> [Word] {
  claim are_below(result, @names.size())

  if @entries.get(word) is some(entry) { entry.reading } else { [] }
}

internal inline fn Lexicon.digit_name(self, digit: u8) -> Word {
  require '0' <= digit <= '9'
  claim result < @names.size()

  @digit_names[digit - '0']
}

// Returns the longest abbreviation that `pieces` begin with, or else the first of them, and how
// many of them it takes.
internal inline fn Lexicon.first_word(self, pieces: [Word]) -> (Word, Int) {
  require pieces.size > 0
  claim 1 <= result.1 <= pieces.size
  claim result.0 == pieces[0] or result.0 < @names.size()

  var word = pieces[0], size = 1
  if @entries.get(word) is some(entry) {
    for compound in entry.compounds {
      if compound.pieces.size > size and pieces.starts_with(compound.pieces) {
        (word, size) = (compound.word, compound.pieces.size)
      }
    }
  }

  (word, size)
}
