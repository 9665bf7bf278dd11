// A slow listener that tries every way to write a phrase against every identifier. It shares no
// code with the real one. It knows the lists in samples.tests, for phrases made of the words that
// model.tests says.

import ./plain_scanner

table spellings(heard: Str) -> [Str] {
  "right" or "write"                       => ["right", "write"]
  "two" or "to" or "2"                     => ["two", "to", "too", "2"]
  "buffer"                                 => ["buffer", "buf"]
  "result"                                 => ["result", "res"]
  "response"                               => ["response", "res"]
  "data base" or "data bass" or "database" => ["db"]
  "base" or "bass"                         => ["base", "bass"]
  "buf"                                    => ["buf", "buff"]
  else                                     => []
}

// Every string that the heard words can be written as, with nothing between them. The one later
// meaning in the lists is "response" for res.
fn writings(heard: [Text], has_later_meanings: Bool = true) -> List<Text> {
  if heard.is_empty() { return [""] }

  var found = writings(heard[1..], has_later_meanings).map(rest => heard[0] + rest)
  for size in 1..=heard.size {
    for first in spellings(heard[..size].join(" ")) {
      if first == "res" and heard[0] == "response" and not has_later_meanings { continue }
      for rest in writings(heard[size..], has_later_meanings) { found.push(first + rest) }
    }
  }

  found
}

pub fn words_in(identifier: Str) -> List<Text> {
  plain_scanner.split(identifier).filter(piece => piece[0] != '_').map(word => word.lower_ascii())
}

pub fn says_all(heard: [Text], identifier: Str) -> Bool {
  writings(heard).has(words_in(identifier).join(""))
}

// Each run of heard words is written as one of `words` or two neighbors, and others are skipped.
pub fn says_some(heard: [Text], words: [Text]) -> Bool {
  if heard.is_empty() { return true }
  if words.is_empty() { return false }

  for size in 1..=heard.size {
    for count in 1..=min(2, words.size) {
      is_written = writings(heard[..size]).has(words[..count].join(""))
      if is_written and says_some(heard[size..], words[count..]) { return true }
    }
  }

  says_some(heard, words[1..])
}

table reading(word: Str) -> Str? {
  "buf" => "buffer"
  "res" => "result"
  "db"  => "data base"
  "2"   => "two"
  else  => none
}

pub fn spoken(words: [Text]) -> List<Text> {
  words.flat_map(word => (reading(word) else word).words().map(part => copy part))
}

fn same_word(a: Str, b: Str) -> Bool {
  groups: [[Str]] = [["right", "write"], ["two", "to", "too", "2"], ["base", "bass"]]
  a == b or groups.any(group => group.has(a) and group.has(b))
}

fn same_sound(a: [Text], b: [Text]) -> Bool {
  if a.join("") == b.join("") { return true }
  a.size == b.size and List.filled_by(a.size, i => same_word(a[i], b[i])).all(same => same)
}

fn is_heard_as(said: [Text], other: [Text]) -> Bool {
  [said.list(), spoken(said)].any(
    way => writings(way, has_later_meanings: false).has(other.join(""))
  )
}

pub fn sound_alike(a: Str, b: Str) -> Bool {
  if is_heard_as(words_in(a), words_in(b)) or is_heard_as(words_in(b), words_in(a)) { return true }
  ways = [words_in(b), spoken(words_in(b))]
  [words_in(a), spoken(words_in(a))].any(way => ways.any(other => same_sound(way, other)))
}

// Returns the identifiers to offer, sorted by spelling.
pub fn hear(identifiers: [Text], heard: [Text]) -> List<Text> {
  var found = identifiers.filter(identifier => says_all(heard, identifier))
  if found.is_empty() and not heard.is_empty() {
    found = identifiers.filter(identifier => says_some(heard, words_in(identifier)))
  }

  loop {
    more = identifiers.filter(a => found.any(b => sound_alike(a, b)))
    if more.size == found.size { return found.sorted() }
    found = more
  }
}

// The bytes between an offset and the nearest use of an identifier in one file.
pub fn distance(file: Str, identifier: Str, offset: Int) -> Int? {
  var distances = List<Int>()
  for found in plain_scanner.identifiers(file) {
    if found.pieces.join("") != identifier { continue }
    for at in found.start..=found.start + identifier.size { distances.push((at - offset).abs()) }
  }

  distances.min()
}
