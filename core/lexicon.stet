// Knows how written words are said, and how heard words may be written.

import graph { UnionFind }
import ./groups { are_joined }
import ./names { Names }
import ./numbered
import ./numerals { number_name }
import ./texts { Texts }
import ./trie { Trie }
import ./words { words_of }

// A word's number. The lexicon numbers the words of its lists, and a project's others come after.
pub type Word = u32

pub type Lexicon {
  // Every word and sound key that the lists have. Any other word only sounds like itself.
  internal readonly names: Names,
  entries: List<Entry>,
  // Leads to the number of each name that has spellings.
  internal readonly keys: Trie,
  digit_names: List<Word>,
  internal readonly underscore: Word,
}
  claim are_entries_of(@entries, @names) and have_sounds(@entries) and @names.are_distinct()
  claim every word in @keys.values() { word < @names.size() }
  claim @digit_names.size == 10 and are_below(@digit_names + [@underscore], @names.size())

internal spec fn are_below(words: [Word], count: Int) -> Bool {
  every word in words { word < count }
}

// Whether each name has an entry, and the entries mention no other words.
spec fn are_entries_of(entries: [Entry], names: Names) -> Bool {
  entries.size == names.size() and every entry in entries { entry.is_below(entries.size) }
}

spec fn Entry.is_below(self, count: Int) -> Bool {
  @sound < count
    and are_below(@spellings, count)
    and are_below(@first_spellings, count)
    and are_below(@reading, count)
    and every compound in @compounds { compound.word < count }
}

// Whether a word that has no sound-alikes stands for itself, and for no other word.
spec fn have_sounds(entries: [Entry]) -> Bool {
  every word, entry in entries {
    if entry.has_sound_alikes {
      entries.get(entry.sound) is some(sound) and sound.has_sound_alikes
    } else {
      entry.sound == word
    }
  }
}

data Entry {
  // The one word that stands for its whole group of sound-alikes.
  sound: Word,
  has_sound_alikes: Bool = false,
  // The words that can be written for it, if it's a sound key.
  spellings: List<Word> = [],
  // The same, without the abbreviations that only have it as a later meaning.
  first_spellings: List<Word> = [],
  // The words of its first expansion, if it's an abbreviation.
  reading: List<Word> = [],
  // The abbreviations of several pieces, such as i18n, that begin with it.
  compounds: List<Compound> = [],
}

data Compound { word: Word, pieces: List<Word> }

// An entry of a list has no letters or digits, so it can't be said or be part of an identifier.
pub data BlankEntry { entry: Text }

BlankEntry is Shown {
  fn text(self) -> Text { "the entry \"{@entry}\" has no letters or digits" }
}

// Each abbreviation is a pair such as ("buf", "buffer"). One that has several meanings can be
// listed several times, and suggestions use the first. Each list of sound-alikes is a group such as
// ["right", "write"], and groups that share a word are merged. Numbers needn't be listed.
pub fn Lexicon.new(abbreviations: [(Text, Text)] = [], sound_alikes: [List<Text>] = []) -> Lexicon
    fails BlankEntry {
  // The lists are refused just if one of their entries has no words.
  claim fails
    == (abbreviations.any(((short, expansion)) => is_blank(short) or is_blank(expansion))
      or sound_alikes.any(group => group.any(entry => is_blank(entry))))

  // The entries of a group all have one sound.
  claim if succeeds {
    every group in sound_alikes, a in group, b in group {
      result.has_same_sound(name_of(a), name_of(b))
    }
  }

  for group in sound_alikes {
    for entry in group { refuse_blank(entry) }
  }

  for (short, expansion) in abbreviations {
    refuse_blank(short)
    refuse_blank(expansion)
  }

  numbers = List.filled_by(100, n => ("{n}", number_name(n)))
  groups = sound_alikes.list() + numbers.map(((digits, name)) => [digits, name].list())
  var lists = Lists {}
  lists.add_sound_alikes(groups)
  spec with_sounds = lists
  for (short, expansion) in abbreviations {
    meaning = words_of(expansion)
    numbered_keys = numbered.keys_of(meaning, word => lists.sound_of(word))
    lists.add_abbreviation(words_of(short), meaning, numbered_keys)
  }

  for (digits, name) in numbers { lists.add_abbreviation(words_of(digits), words_of(name), []) }

  var digit_names = List<Word>()
  for digit in 0..10 {
    invariant lists.extends(with_sounds)

    digit_names.push(lists.add(number_name(digit)))
  }

  underscore = lists.add("underscore")
  keys = lists.keys()
  prove every i, group in sound_alikes, a in group, b in group {
    have_same_sound(lists.names, lists.entries, name_of(a), name_of(b))
  } by {
    prove groups[i] == group
    sound_is_kept(with_sounds, lists, name_of(a), name_of(b))
  }

  Lists { names, entries } = take lists
  Lexicon { names, entries, keys, digit_names, underscore }
}

internal spec fn Lexicon.has_same_sound(self, a: [u8], b: [u8]) -> Bool {
  have_same_sound(@names, @entries, a, b)
}

spec fn have_same_sound(names: Names, entries: [Entry], a: [u8], b: [u8]) -> Bool {
  any x, ours in entries {
    names.texts.text(x) == a
      and any y, theirs in entries { names.texts.text(y) == b and ours.sound == theirs.sound }
  }
}

proof fn sound_is_kept(earlier: Lists, later: Lists, a: [u8], b: [u8]) {
  require later.extends(earlier) and have_same_sound(earlier.names, earlier.entries, a, b)
  claim have_same_sound(later.names, later.entries, a, b)
}

// A sound-alike of several words is kept as one.
fn name_of(entry: Str) -> Text { words_of(entry).join("") }

fn is_blank(entry: Str) -> Bool { words_of(entry).is_empty() }

fn refuse_blank(entry: Str) {
  if is_blank(entry) { fail BlankEntry { entry } }
}

// A lexicon that's being built.
type Lists { names: Names = Names(), entries: List<Entry> = [] }
  claim are_entries_of(@entries, @names) and have_sounds(@entries) and @names.are_distinct()

// Whether every word of `earlier` still has its number and its sound.
spec fn Lists.extends(self, earlier: Lists) -> Bool {
  @names.texts.extends(earlier.names.texts)
    and @entries.size >= earlier.entries.size
    and every word, entry in earlier.entries { @entries[word].sound == entry.sound }
}

fn Lists.add(edit self, name: Str) -> Word {
  claim result < @entries.size and @names.texts.text(result) == name and @extends(old self)

  word = Word(@names.add(name))
  if word == @entries.size { @entries.push(Entry { sound: word }) }
  word
}

fn Lists.add_all(edit self, names: [Text]) -> List<Word> {
  claim result.size == names.size and are_below(result, @entries.size)
  claim every i, word in result { @names.texts.text(word) == names[i] }
  claim @extends(old self)

  var words = List<Word>()
  for name in names { words.push(@add(name)) }
  words
}

fn Lists.add_sound_alikes(edit self, groups: [List<Text>]) {
  claim if succeeds {
    every group in groups, a in group, b in group {
      name_of(a) returns _ and have_same_sound(@names, @entries, name_of(a), name_of(b))
    }
  }

  var sets = UnionFind.new()
  for at, group in groups {
    invariant every done in groups[..at], a in done, b in done {
      name_of(a) returns _ and are_joined_names(@names, sets, name_of(a), name_of(b))
    }

    names = group.map(entry => name_of(entry))
    members = @add_all(names)
    spec before = sets
    for i, member in members {
      invariant every x: Int, y: Int {
        if are_joined(before, x, y) { are_joined(sets, x, y) }
      }

      invariant every j in 0..i { are_joined(sets, members[0], members[j]) }

      _ = sets.union(members[0], member)
    }
  }

  spec joined = sets
  for word in 0..@entries.size {
    invariant are_entries_of(@entries, @names) and have_sounds(@entries)
    invariant every k: Int { sets.smallest_in_set(k) == joined.smallest_in_set(k) }
    invariant every earlier in 0..word {
      @entries[earlier].has_sound_alikes
        and @entries[earlier].sound == joined.smallest_in_set(earlier)
    }

    sound = sets.find(word)
    @entries[word].sound = Word(sound)
    @entries[word].has_sound_alikes = true
    @entries[sound].spellings.push(Word(word))
    @entries[sound].first_spellings.push(Word(word))
  }
}

spec fn are_joined_names(names: Names, sets: UnionFind, a: [u8], b: [u8]) -> Bool {
  any x in 0..names.size(), y in 0..names.size() {
    names.texts.text(x) == a and names.texts.text(y) == b and are_joined(sets, x, y)
  }
}

fn Lists.sound_of(self, name: Str) -> Text {
  word = @names.find(name) else return name
  @names.at(@entries[word].sound)
}

// Two runs of words sound alike if they share a key. One key is for runs that sound alike word by
// word, and the other is for those that have the same letters, as "file name" and "filename" do.
// An expansion that has numbers gets more, from numbered.stet.
fn Lists.add_abbreviation(edit self, pieces: [Text], expansion: [Text], numbered_keys: [Text]) {
  claim @extends(old self)

  short = @add(pieces.join(""))
  reading = @add_all(expansion)
  by_sounds = reading.map(word => copy @names.at(@entries[word].sound)).join(" ")
  is_first = @entries[short].reading.is_empty()
  for key in @add_all([by_sounds, expansion.join("")].list() + numbered_keys) {
    sound = @entries[key].sound
    @entries[sound].spellings.push_unique(short)
    if is_first { @entries[sound].first_spellings.push_unique(short) }
  }

  if is_first { @entries[short].reading = reading }
  if pieces.size > 1 {
    compound = Compound { word: short, pieces: @add_all(pieces) }
    @entries[compound.pieces[0]].compounds.push_unique(compound)
  }
}

fn Lists.keys(self) -> Trie {
  claim every word in result.values() { word < @names.size() }

  var keys = Texts(), words = List<u64>()
  for word, entry in @entries {
    if @entries[entry.sound].spellings.is_empty() { continue }
    keys.push(@names.at(word))
    words.push(u64(word))
  }

  Trie(keys, words)
}

internal inline fn Lexicon.sound_of(self, word: Word) -> Word {
  claim result == word or (result < @names.size() and @has_sound_alikes(word))
  claim @has_sound_alikes(result) == @has_sound_alikes(word)

  if @entries.get(word) is some(entry) { entry.sound } else { word }
}

// The same for a text, which needn't be one of the lists' words.
internal fn Lexicon.sound_of_text(self, text: Str) -> Str {
  claim result == @plain_sound_of(text)

  word = @names.find(text) else return text
  @names.at(@entries[word].sound)
}

internal spec fn Lexicon.plain_sound_of(self, text: [u8]) -> [u8] {
  opaque

  word = range_list(0, @entries.size).find_where(each => @names.texts.text(each) == text)
    else return text
  @names.texts.text(@entries[word].sound)
}

internal proof fn same_plain_sound(lexicon: Lexicon, a: [u8], b: [u8]) {
  claim if lexicon.has_same_sound(a, b) { lexicon.plain_sound_of(a) == lexicon.plain_sound_of(b) }
}

internal inline fn Lexicon.has_sound_alikes(self, word: Word) -> Bool {
  claim if result { word < @names.size() }

  @entries.get(word) is some(entry) and entry.has_sound_alikes
}

// Which of an abbreviation's meanings it can be written for.
internal type Meanings = any_meaning | first_meaning

// Returns the words that the lists say can be written for a word or a key.
internal inline fn Lexicon.spellings_of(self, word: Word, meanings: Meanings) -> [Word] {
  claim are_below(result, @names.size())

  entry = @entries.get(word) else return []
  match meanings {
    :any_meaning => @entries[entry.sound].spellings
    :first_meaning => @entries[entry.sound].first_spellings
  }
}

// Returns the words that an abbreviation is read out as. Any other word has none.
internal inline fn Lexicon.reading_of(self, word: Word) -> [Word] {
  claim are_below(result, @names.size())

  if @entries.get(word) is some(entry) { entry.reading } else { [] }
}

internal inline fn Lexicon.digit_name(self, digit: u8) -> Word {
  require '0' <= digit <= '9'
  claim result < @names.size()

  @digit_names[digit - '0']
}

// Returns the longest abbreviation that `pieces` begin with, or else the first of them, and how
// many of them it takes.
internal inline fn Lexicon.first_word(self, pieces: [Word]) -> (Word, Int) {
  require pieces.size > 0
  claim 1 <= result.1 <= pieces.size
  claim result.0 == pieces[0] or result.0 < @names.size()

  var word = pieces[0], size = 1
  if @entries.get(word) is some(entry) {
    for compound in entry.compounds {
      if compound.pieces.size > size and pieces.starts_with(compound.pieces) {
        (word, size) = (compound.word, compound.pieces.size)
      }
    }
  }

  (word, size)
}
