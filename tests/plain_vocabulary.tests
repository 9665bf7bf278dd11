// A slow vocabulary with no indexes, which tries each phrase on every identifier. It takes any
// lists, gives whole answers and suggestions, and shares no code with the real one.

import speakable { Answer, Cursor, Option, Suggestion }
import ./plain_scanner

pub type Words = List<Text>

pub type PlainVocabulary {
  abbreviations: List<(Words, Words)>,
  sounds: Map<Text, Text> = Map(),
  spellings: Map<Text, Words> = Map(),
  // The same, with only the first meaning of each abbreviation.
  first_spellings: Map<Text, Words> = Map(),
  numbered: List<Numbered> = [],
  // The file and offset of each use of each identifier.
  uses: Map<Text, List<(Int, Int)>> = Map(),
  words: List<Words> = [],
  groups: List<Int> = [],
}

// A meaning that has numbers, with those in digits.
data Numbered { word: Text, meaning: Words, is_first: Bool }

const names = """
  zero one two three four five six seven eight nine ten eleven twelve thirteen fourteen fifteen
  sixteen seventeen eighteen nineteen twenty thirty forty fifty sixty seventy eighty ninety
  """.words()
  .map(name => copy name)

pub fn number_name(n: Int) -> Words {
  if n < 20 { return [names[n]] }
  if n % 10 == 0 { [names[18 + n / 10]] } else { [names[18 + n / 10], names[n % 10]] }
}

fn is_number(word: Str) -> Bool { word.bytes.all(byte => byte.is_digit()) }

pub fn PlainVocabulary.new(
  files: [Text],
  abbreviations: [(Text, Text)],
  sound_alikes: [List<Text>],
) -> PlainVocabulary {
  var plain = PlainVocabulary {
    abbreviations: abbreviations.map(((short, long)) => {
      (plain_scanner.words(short), plain_scanner.words(long))
    }),
  }

  for n in 0..100 {
    plain.abbreviations.push((["{n}"], number_name(n)))
    plain.add_sound_alikes(["{n}", number_name(n).join("")])
  }

  for group in sound_alikes {
    plain.add_sound_alikes(group.map(entry => plain_scanner.words(entry).join("")))
  }

  for word, sound in copy plain.sounds { plain.spellings.get_or_insert(sound, []).push(word) }
  plain.first_spellings = plain.spellings
  for i, (short, long) in copy plain.abbreviations {
    (word, meaning) = (short.join(""), in_digits(long))
    is_first = plain.reading(word) == long
    if i < abbreviations.size and meaning.any(each => is_number(each)) {
      plain.numbered.push(Numbered { word, meaning, is_first })
    }

    for key in plain.keys(long) {
      plain.spellings.get_or_insert(key, []).push(word)
      if is_first { plain.first_spellings.get_or_insert(key, []).push(word) }
    }
  }

  for number, file in files {
    for found in plain_scanner.identifiers(file) {
      plain.uses.get_or_insert(found.pieces.join(""), []).push((number, found.start))
    }
  }

  plain.words = plain.uses.keys().map(identifier => plain.words_in(identifier))
  plain.groups = plain.find_groups()
  plain
}

fn PlainVocabulary.add_sound_alikes(edit self, group: [Text]) {
  for word in group {
    merged = copy @sounds.get_or_insert(word, word)
    if merged == @sound(group[0]) { continue }
    for other in @sounds.keys() {
      if @sounds[other] == merged { @sounds[other] = @sound(group[0]) }
    }
  }
}

fn PlainVocabulary.sound(self, word: Str) -> Text { @sounds.get(word) else word }

fn PlainVocabulary.keys(self, words: [Text]) -> List<Text> {
  [words.map(word => @sound(word)).join(" "), @sound(words.join(""))]
}

fn PlainVocabulary.words_in(self, identifier: Str) -> Words {
  pieces = plain_scanner.words(identifier)
  if pieces.is_empty() { return ["underscore"] }

  var words = Words(), at = 0
  while at < pieces.size {
    var size = 1
    for (short, _) in @abbreviations {
      if pieces[at..].starts_with(short) { size = max(size, short.size) }
    }

    words.push(pieces[at..at + size].join(""))
    at += size
  }

  words
}

fn PlainVocabulary.reading(self, word: Str) -> Words? {
  @abbreviations.first_where(((short, _)) => short.join("") == word).map(((_, long)) => copy long)
}

fn PlainVocabulary.spoken(self, words: [Text]) -> Words {
  words.flat_map(word => {
    if @reading(word) is some(reading) { return reading }
    if word[0].is_digit() { word.bytes.flat_map(digit => number_name(digit - '0')) } else { [word] }
  })
}

fn PlainVocabulary.find_groups(self) -> List<Int> {
  var groups = List.filled_by(@words.size, id => id), owners = Map<Text, Int>()
  for id, words in @words {
    var alike = List<Int>()
    for key in @keys(words) + @keys(@spoken(words)) { alike.push(owners.get_or_insert(key, id)) }
    as_written = words.flat_map(word => if is_number(word) { @spoken([word]) } else { [word] })
    for way in [as_written, @spoken(words)] {
      writings = @writings(way, is_first_only: true)
      for other, written in @words {
        if says_all(writings, written) { alike.push(other) }
      }
    }

    for other in alike {
      (kept, merged) = (groups[other], groups[id])
      for edit group in groups {
        if group == merged { group = kept }
      }
    }
  }

  groups
}

// A word that can be written for a run of heard ones, and where the run ends.
data Writing { word: Text, end: Int, is_as_heard: Bool }

// For each heard word, the writings of the runs from there.
type Writings = List<List<Writing>>

fn PlainVocabulary.writings(self, heard: [Text], is_first_only: Bool) -> Writings {
  spellings = if is_first_only { @first_spellings } else { @spellings }
  List.filled_by(heard.size, start => {
    var found: List<Writing> = [Writing { word: heard[start], end: start + 1, is_as_heard: true }]
    for end in start + 1..=heard.size {
      for key in @keys(heard[start..end]) {
        for word in spellings.get(key) else continue {
          found.push_unique(Writing { word, end, is_as_heard: word == heard[start] })
        }
      }
    }

    for Numbered { word, meaning, is_first } in @numbered {
      if is_first_only and not is_first { continue }
      for is_by_sounds in [false, true] {
        for end in @ends_of_meaning(heard, start, meaning, is_by_sounds) {
          found.push_unique(Writing { word, end, is_as_heard: word == heard[start] })
        }
      }
    }

    found
  })
}

fn in_digits(words: [Text]) -> Words {
  if words.is_empty() { return [] }
  for n in reverse 0..100 {
    for name in [number_name(n), [number_name(n).join("")]] {
      if words.starts_with(name) { return ["{n}"].list() + in_digits(words[name.size..]) }
    }
  }

  [words[0]].list() + in_digits(words[1..])
}

// Returns the numbers that a word is or sounds like.
fn PlainVocabulary.numbers_like(self, word: Str) -> Words {
  var alike: Words = [word]
  if @spellings.get(@sound(word)) is some(others) {
    for other in others { alike.push_unique(other) }
  }

  alike.filter(other => is_number(other) and @sound(other) == @sound(word))
}

// Returns what's left of some words, if their letters begin with `text`.
fn after(words: [Text], text: [u8]) -> Words? {
  if text.is_empty() { return words.list() }
  first = try words.first()
  if text.starts_with(first) { return after(words[1..], text[first.size..]) }
  [copy (try first.bytes.strip_prefix(text)).utf8_lossy()].list() + words[1..]
}

// Returns the end of each run of heard words from `at` that says a meaning.
fn PlainVocabulary.ends_of_meaning(
  self,
  heard: [Text],
  at: Int,
  meaning: [Text],
  is_by_sounds: Bool,
) -> List<Int> {
  if meaning.is_empty() { return [at] }
  if at == heard.size { return [] }

  // Each has where the run has got to, and what's left of the meaning.
  var ways = List<(Int, Words?)>()
  if not is_by_sounds {
    ways.push((at + 1, after(meaning, heard[at])))
  } else if not is_number(meaning[0]) and @sound(meaning[0]) == @sound(heard[at]) {
    ways.push((at + 1, meaning[1..].list()))
  }

  next_units = heard[at + 1..].first_items(1)
    .flat_map(next => @numbers_like(next))
    .filter(number => units.has(number))
  for number in @numbers_like(heard[at]) {
    rest = after(meaning, number)
    if tens.has(number) and not next_units.is_empty() {
      for unit in next_units { ways.push((at + 2, after(meaning, number[..1] + unit))) }
      if number != heard[at] and meaning[0] != number { continue }
    }

    ways.push((at + 1, rest))
  }

  var ends = List<Int>()
  for (next, rest) in ways {
    ends.append(@ends_of_meaning(heard, next, rest else continue, is_by_sounds))
  }

  ends
}

const tens: List<Text> = List.filled_by(8, n => "{n + 2}0")
const units: List<Text> = List.filled_by(9, n => "{n + 1}")

// Returns the end of each run of heard words from `start` that can be written as `words`, apart
// from their first `done` bytes.
fn ends_of(writings: Writings, start: Int, words: [Text], done: Int = 0) -> List<Int> {
  text = words.join("")
  if done == text.size { return [start] }

  var ends = List<Int>()
  if start == writings.size { return ends }
  for Writing { word, end, is_as_heard } in writings[start] {
    if not text.bytes[done..].starts_with(word) { continue }
    is_before_unit = writings.get(end) is some(next) and next.any(it => units.has(it.word))
    if tens.has(word) and not is_as_heard and is_before_unit {
      word_ends = List.filled_by(words.size, i => Int(words[..=i].join("").size))
      if not word_ends.has(done + word.size) { continue }
    }

    for last in ends_of(writings, end, words, done + word.size) { ends.push_unique(last) }
  }

  ends
}

fn says_all(writings: Writings, words: [Text]) -> Bool {
  ends_of(writings, 0, words).has(writings.size)
}

fn says_some(writings: Writings, words: [Text]) -> Bool {
  // said[n] has each number of heard words that the first n of `words` can account for.
  var said = List<List<Int>>.filled(words.size + 1, [0])
  for at in 0..words.size {
    for start in copy said[at] {
      said[at + 1].push_unique(start)
      for next in at + 1..=min(at + 2, words.size) {
        for end in ends_of(writings, start, words[at..next]) { said[next].push_unique(end) }
      }
    }
  }

  writings.size > 0 and said[words.size].has(writings.size)
}

fn PlainVocabulary.with_sound_alikes(self, found: [Int]) -> List<Int> {
  List
    .filled_by(@words.size, id => id)
    .filter(id => found.any(other => @groups[other] == @groups[id]))
}

fn PlainVocabulary.matches(self, phrase: Str, preferred_file: Size? = none) -> List<Int> {
  writings = @writings(plain_scanner.words(phrase), is_first_only: false)
  ids = List.filled_by(@words.size, id => id)
  in_full = ids.filter(id => says_all(writings, @words[id]))
  if not in_full.is_empty() { return @with_sound_alikes(in_full) }

  in_part = @with_sound_alikes(ids.filter(id => says_some(writings, @words[id])))
  in_file = in_part.filter(id => @uses.value_at(id).any(((file, _)) => file == preferred_file))
  if in_file.is_empty() { in_part } else { @with_sound_alikes(in_file) }
}

fn PlainVocabulary.distance(self, id: Int, cursor: Cursor) -> Size? {
  size = @uses.key_at(id).size
  @uses.value_at(id)
    .filter(((file, _)) => file == cursor.file)
    .map(((_, start)) => Size(max(max(start - cursor.offset, cursor.offset - start - size), 0)))
    .min()
}

pub fn PlainVocabulary.identifiers(self) -> List<Text> { @uses.keys() }

pub fn PlainVocabulary.hear(
  self,
  phrase: Str,
  cursor: Cursor?,
  prefer_file: Bool = false,
) -> Answer {
  ids = @matches(phrase, if prefer_file { cursor?.file } else { none })
  var found = ids.map(id => (id, if cursor is some(at) { @distance(id, at) } else { none }))
  found.sort_by(((id, distance)) => {
    (distance else Int.max_value(), -@uses.value_at(id).size, @uses.key_at(id)[..])
  })

  match found.size {
    0 => :nothing
    1 => :one(@uses.key_at(found[0].0))
    else => :choice(List.filled_by(found.size, i => {
      Option { number: i + 1, identifier: @uses.key_at(found[i].0), distance: found[i].1 }
    }))
  }
}

// Lower is better.
fn PlainVocabulary.difficulty(self, word: Str) -> (Int, Int) {
  owner_count = @words.count(words => {
    words.has(copy word)
      or List.filled_by(words.size - 1, i => words[i] + words[i + 1]).has(copy word)
  })

  if is_number(word) { return (2, owner_count) }
  is_spelled = word.size == 1 or word.bytes.all(byte => "bcdfghjklmnpqrstvwxz".has(byte))
  (Int(is_spelled and @reading(word) is none), owner_count)
}

fn PlainVocabulary.phrase(self, id: Int, kept: [Int]) -> Text {
  @spoken(kept.sorted().map(i => copy @words[id][i])).join(" ")
}

// Whether some words are among an identifier's in order, with none left out between two numbers.
fn PlainVocabulary.keeps_numbers_apart(self, id: Int, kept: [Int]) -> Bool {
  words = @words[id][..]
  var ends: List<Int> = [0], is_after_number = false
  for i in kept.sorted() {
    said = in_digits(@spoken([words[i]]))
    must_go_on = is_after_number and is_number(said[0])
    ends = List
      .filled_by(words.size, at => at)
      .filter(
        at => words[at] == words[i] and ends.any(end => end == at or (end < at and not must_go_on))
      )
      .map(at => at + 1)
    is_after_number = is_number(said[said.size - 1])
  }

  not ends.is_empty()
}

fn PlainVocabulary.will_do(self, id: Int, kept: [Int], minds_numbers: Bool) -> Bool {
  if minds_numbers and not @keeps_numbers_apart(id, kept) { return false }
  found = @matches(@phrase(id, kept))
  found.has(id) and found.all(other => @groups[other] == @groups[id])
}

fn PlainVocabulary.words_to_keep(self, id: Int, minds_numbers: Bool) -> List<Int> {
  (words, all) = (@words[id][..], List.filled_by(@words[id].size, i => i))
  ranked = all
    .filter(i => words[i].size <= 32 or not is_number(words[i]))
    .sorted_by(i => @difficulty(words[i]))
  var kept = ranked.first_items(32).list()
  if kept.size < all.size and not @will_do(id, kept, minds_numbers) { return all }
  for dropped in reverse ranked[1..kept.size] {
    fewer = kept.filter(i => i != dropped)
    if @will_do(id, fewer, minds_numbers) { kept = fewer }
  }

  kept
}

pub fn PlainVocabulary.suggest(self, identifier: Str) -> Suggestion? {
  id = try @uses.position(identifier)
  var kept = @words_to_keep(id, minds_numbers: false)
  if not @keeps_numbers_apart(id, kept) { kept = @words_to_keep(id, minds_numbers: true) }

  phrase = @phrase(id, kept)
  Suggestion { needs_choice: @matches(phrase).size > 1, phrase }
}
