// Finds the identifiers of a dictionary that confusions.stet would pair with one from outside it.
//
// To find those that the outsider is heard as, it's said in full. Saying all of the others would
// take too long, so for those that are heard as the outsider, the lists are read backward.

import ./confusions { say }
import ./dictionary { Dictionary }
import ./lexicon { Lexicon, Word, are_below }
import ./numbered
import ./numerals { is_digits }
import ./phrase { Phrase }
import ./project { Id }
import ./texts { Texts }
import ./trie { Prefix, Trie, dead_end }
import ./wording { Wording }

pub type Sayings {
  // Leads from the letters of each way to say an identifier in full to its number.
  said: Trie,
  // Leads from a word of the lists to each sound key that it can be written for.
  listed: Trie,
}

pub spec fn Sayings.are_for(self, wording: Wording) -> Bool {
  (every id in @said.values() { id < wording.size() })
    and every key in @listed.values() { key < wording.lexicon.names.size() }
}

pub fn Sayings.new(wording: Wording) -> Sayings {
  claim result.are_for(wording)

  Sayings { said: said_in(wording), listed: listed_in(wording.lexicon) }
}

fn said_in(wording: Wording) -> Trie {
  claim every id in result.values() { id < wording.size() }

  var keys = Texts(), ids = List<u64>(), as_written = List<Word>(), read_out = List<Word>()
  for id in 0..wording.size() {
    say(wording, id, edit as_written, edit read_out)
    keys.push(wording.letters(as_written))
    ids.push(u64(id))
    if read_out != as_written {
      keys.push(wording.letters(read_out))
      ids.push(u64(id))
    }
  }

  Trie(keys, ids)
}

fn listed_in(lexicon: Lexicon) -> Trie {
  claim every key in result.values() { key < lexicon.names.size() }

  var words = Texts(), keys = List<u64>()
  for key in 0..lexicon.names.size() {
    if lexicon.sound_of(Word(key)) != key { continue }
    firsts = lexicon.spellings_of(Word(key), :first_meaning)
    for word in lexicon.spellings_of(Word(key), :any_meaning) {
      // Inside a meaning, a number can be said by name even if the list reads it another way.
      if not (firsts.has(word) or is_digits(lexicon.names.at(word))) { continue }
      words.push(lexicon.names.at(word))
      keys.push(u64(key))
    }
  }

  Trie(words, keys)
}

// Returns the identifiers that one of `outside`'s is heard as, and those that are heard as it. Of
// several that have the same letters, it may return just one. It can also return some that only
// nearly are, since reading backward ignores where words end.
internal fn Sayings.confused_with(self, dictionary: Dictionary, outside: Wording) -> List<Id> {
  proved require @are_for(dictionary.wording)
  claim every other in result { other < dictionary.wording.size() }

  var others = List<Id>(), as_written = List<Word>(), read_out = List<Word>()
  for id in 0..outside.size() {
    say(outside, id, edit as_written, edit read_out)
    others.append(heard_for(dictionary, outside, as_written))
    others.append(heard_for(dictionary, outside, read_out))
    others.append(@heard_as(outside.letters(outside.words_in(id)), dictionary.wording))
  }

  others
}

// Returns the identifiers that are all of some of `outside`'s words.
fn heard_for(dictionary: Dictionary, outside: Wording, words: [Word]) -> List<Id> {
  proved require are_below(words, outside.names.size())
  claim every id in result { id < dictionary.wording.size() }

  var phrase = Phrase()
  phrase.set_outside_words(dictionary, words.map(word => outside.names.at(word)))
  if not phrase.has_several_ways() { return [] }

  phrase.walk(dictionary, :wholes, 0)
  phrase.steps.filter_map(step => phrase.whole_at(dictionary, step))
}

// Returns the identifiers that can be written as `letters` when they're said in full.
fn Sayings.heard_as(self, letters: [u8], wording: Wording) -> List<Id> {
  proved require @are_for(wording)
  claim every id in result { id < wording.size() }

  var ids = List<Id>()
  for prefix in @follow_letters([@said.root], letters, wording.lexicon, is_meaning: false) {
    for id in @said.values_of(prefix) { ids.push(Id(id)) }
  }

  ids
}

// Adds each way to say some letters to each prefix. They're an identifier's, or those of a meaning
// that has numbers, which has no other such meaning inside it.
fn Sayings.follow_letters(
  self,
  from: [Prefix],
  letters: [u8],
  lexicon: Lexicon,
  is_meaning: Bool,
) -> List<Prefix> {
  proved require are_in(from, @said)
    and every key in @listed.values() { key < lexicon.names.size() }
  decreases Int(not is_meaning)
  claim are_in(result, @said)

  // For each number of letters, what could have been said for them.
  var reached = List.filled(letters.size + 1, List<Prefix>())
  reached[0].extend(from)
  for start in 0..letters.size {
    prefixes = distinct(replace(edit reached[start], []))
    if prefixes.is_empty() { continue }

    reached[start + 1].append(@said.follow_all(prefixes, letters[start..start + 1]))
    var word = @listed.root
    for end in start + 1..letters.size + 1 {
      word = @listed.follow(word, letters[end - 1..end])
      if word == dead_end { break }
      for key in @listed.values_of(word) {
        invariant reached.size == letters.size + 1 and every each in reached { are_in(each, @said) }

        if numbered.letters_in(lexicon.names.at(Size(key))) is some(meaning) {
          if is_meaning { continue }
          reached[end].append(@follow_letters(prefixes, meaning, lexicon, is_meaning: true))
        } else {
          reached[end].append(follow_key(@said, prefixes, lexicon, Word(key)))
        }
      }
    }
  }

  distinct(reached[letters.size])
}

// Adds each way to say a sound key to each prefix.
fn follow_key(trie: Trie, prefixes: [Prefix], lexicon: Lexicon, key: Word) -> List<Prefix> {
  proved require are_in(prefixes, trie) and key < lexicon.names.size()
  claim are_in(result, trie)

  var reached = prefixes.list()
  for sound in lexicon.names.at(key).split(' ') {
    var further = trie.follow_all(reached, sound)
    if lexicon.names.find(sound) is some(word) {
      for alike in lexicon.spellings_of(Word(word), :first_meaning) {
        further.append(trie.follow_all(reached, lexicon.names.at(alike)))
      }
    }

    reached = distinct(further)
  }

  reached
}

spec fn are_in(prefixes: [Prefix], trie: Trie) -> Bool {
  every prefix in prefixes { trie.has(prefix) }
}

fn distinct(take prefixes: List<Prefix>) -> List<Prefix> {
  claim every prefix in result { prefixes.has(prefix) }

  prefixes.sort()
  prefixes.dedup()
  prefixes
}
