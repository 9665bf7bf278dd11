// Makes random changes to a vocabulary, and compares it after each with one that's built afresh.

import random { Rng }
import speakable { Change, Cursor, Lexicon, Project, UnknownFile, Vocabulary }
import ./plain_scanner
import ./plain_vocabulary { PlainVocabulary }
import ./samples
import ./same_answers { any_text, number_pieces, odd_pieces, pieces }

type Editor {
  abbreviations: List<(Text, Text)>,
  sound_alikes: List<List<Text>>,
  // A file that has been removed is none.
  files: List<Text?>,
  vocabulary: Vocabulary,
}

fn built(files: [Text?], lexicon: Lexicon) -> Vocabulary {
  var project = Project()
  for file in files { project.add(file else "") }
  Vocabulary(project, lexicon)
}

fn Editor.texts(self) -> List<Text> { @files.map(file => copy (file else "")) }

fn Editor.identifiers(self) -> Set<Text> {
  found = @texts().flat_map(text => plain_scanner.identifiers(text))
  Set.of(found.map(identifier => identifier.pieces.join("")))
}

// File 0 is left alone. The last choice is a file that was never added.
fn Editor.make_any_change(edit self, edit rng: Rng, text: Text) {
  before = @identifiers()
  var file: Size = 1 + rng.below(@files.size)
  kind = rng.below(5)
  if kind > 0 and @files.get(file) is not some(some(_)) {
    expect @vocabulary.replace(file, text) fails UnknownFile { file }
    expect @vocabulary.remove(file) fails UnknownFile { file }
    return
  }

  change = match kind {
    0 => {
      file = @files.size
      @files.push(text)
      @vocabulary.add(text)
    }
    1 => {
      @files[file] = none
      @vocabulary.remove(file)
    }
    else => {
      @files[file] = text
      @vocabulary.replace(file, text)
    }
  }

  after = @identifiers()
  entered = copy after.difference(before).keys().sorted()
  expect change == Change { file, entered, left: before.difference(after).keys().sorted() }
}

fn Editor.any_cursor(self, edit rng: Rng) -> Cursor? {
  if rng.below(4) == 0 { return none }
  Cursor { file: rng.below(@files.size + 1), offset: rng.below(100) }
}

// `names` has all that could be in the project, and `words` is what they're made of.
fn Editor.expect_same_as_fresh(self, edit rng: Rng, names: [Text], words: [Str]) {
  fresh = built(@files, Lexicon(@abbreviations, @sound_alikes))
  expect @vocabulary.project.identifiers().sorted() == fresh.project.identifiers().sorted()
  expect @vocabulary.project.size() == fresh.project.size()

  var phrases = List.filled_by(5, _ => any_text(edit rng, words, 3, [" ", " ", ""]))
  for name in names {
    expect (name, @vocabulary.suggest(name)) == (name, fresh.suggest(name))
    phrases.push(if fresh.suggest(name) is some(suggestion) { suggestion.phrase } else { name })
  }

  for phrase in phrases {
    cursor = @any_cursor(edit rng)
    for prefer_file in [false, true] {
      expect (phrase, prefer_file, @vocabulary.hear(phrase, cursor, prefer_file))
        == (phrase, prefer_file, fresh.hear(phrase, cursor, prefer_file))
    }
  }
}

fn Editor.expect_same_as_plain(self, edit rng: Rng, names: [Text]) {
  plain = PlainVocabulary(@texts(), @abbreviations, @sound_alikes)
  for name in names {
    cursor = @any_cursor(edit rng)
    expect (name, @vocabulary.suggest(name)) == (name, plain.suggest(name))
    expect (name, @vocabulary.hear(name, cursor)) == (name, plain.hear(name, cursor))
    word = plain_scanner.words(name).last() else continue
    expect (word, @vocabulary.hear(word, cursor, prefer_file: true))
      == (word, plain.hear(word, cursor, prefer_file: true))
  }
}

// A change that's large for its project is made by building again. So file 0 has one long name, and
// the longer that is, the more seldom it happens.
fn expect_follows_changes(
  edit rng: Rng,
  words: [Str],
  take abbreviations: List<(Text, Text)>,
  take sound_alikes: List<List<Text>>,
) {
  names =
    List.filled_by(2 + rng.below(14), _ => { "_" + any_text(edit rng, words, 3, ["_", "_", ""]) })

  uses = names.map(name => name[..])
  var files: List<Text?> = ["q".repeat([1, 400, 3000, 3000][rng.below(4)])]
  for _ in 0..3 { files.push(any_text(edit rng, uses, 6, [" "])) }
  vocabulary = built(files, Lexicon(abbreviations, sound_alikes))
  var editor = Editor { abbreviations, sound_alikes, files, vocabulary }
  for _ in 0..8 {
    text = if rng.below(8) == 0 { "" } else { any_text(edit rng, uses, 4, [" ", " + "]) }
    editor.make_any_change(edit rng, text)
    editor.expect_same_as_fresh(edit rng, names, words)
  }

  editor.expect_same_as_plain(edit rng, names.first_items(3))
}

fn expect_follows_changes_with_any_lists(edit rng: Rng, words: [Str]) {
  entries = words.filter(word => not plain_scanner.words(word).is_empty())
  if entries.is_empty() { return }

  abbreviations = List.filled_by(rng.below(5), _ => {
    (any_text(edit rng, entries, 2, ["", " "]), any_text(edit rng, entries, 3, [" "]))
  })

  sound_alikes = List.filled_by(rng.below(3), _ => {
    List.filled_by(rng.below(4), _ => any_text(edit rng, entries, 2, [" "]))
  })

  expect_follows_changes(edit rng, words, abbreviations, sound_alikes)
}

const related_words: [[Str]] = [
  ["check", "sum", "some", "right", "write"],
  ["str", "string", "len", "length"],
  ["buf", "buff", "buffer", "res", "result", "response"],
  ["db", "data", "base", "bass"],
  ["eof", "end_of", "file", "a", "lot", "allot"],
  ["2", "to", "20", "twenty", "0", "zero"],
]

test "changes give a fresh start's answers" (seed: Int) {
  var rng = random.new(seed)
  words = related_words[rng.below(related_words.size)]
  sound_alikes = samples.sound_alikes + [["sum", "some"]]
  expect_follows_changes(edit rng, words, samples.abbreviations, sound_alikes)
}

test "changes give a fresh start's answers with generated lists" (seed: Int) {
  var rng = random.new(seed)
  words = List.filled_by(2 + rng.below(5), _ => pieces[rng.below(pieces.size)])
  expect_follows_changes_with_any_lists(edit rng, words)
}

test "changes give a fresh start's answers with lists that are full of numbers" (seed: Int) {
  var rng = random.new(seed)
  words = List.filled_by(2 + rng.below(5), _ => number_pieces[rng.below(number_pieces.size)])
  expect_follows_changes_with_any_lists(edit rng, words)
}

test "changes give a fresh start's answers with odd letters" (seed: Int) {
  var rng = random.new(seed)
  letters = List.filled_by(2 + rng.below(6), _ => odd_pieces[rng.below(odd_pieces.size)])
  words = List.filled_by(4, _ => any_text(edit rng, letters, 3, [""]))
  expect_follows_changes_with_any_lists(edit rng, words.map(word => word[..]))
}
