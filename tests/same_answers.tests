// Compares every answer and suggestion with the plain vocabulary's, on real and generated projects.

import random { Rng }
import speakable { Cursor, Lexicon, Project, Vocabulary }
import ../bench/lists
import ./plain_scanner
import ./plain_vocabulary { PlainVocabulary }
import ./samples

type Pair { fast: Vocabulary, plain: PlainVocabulary }

fn Pair.new(files: [Text], abbreviations: [(Text, Text)], sound_alikes: [List<Text>]) -> Pair {
  var project = Project()
  for file in files { project.add(file) }
  Pair {
    fast: Vocabulary(project, Lexicon(abbreviations, sound_alikes)),
    plain: PlainVocabulary(files, abbreviations, sound_alikes),
  }
}

fn Pair.expect_hears_same(self, phrase: Str, edit rng: Rng) {
  cursor: Cursor? = if rng.below(5) == 0 {
    none
  } else {
    Cursor { file: rng.below(4), offset: rng.below(400) }
  }

  @expect_same_answers(phrase, cursor)
}

fn Pair.expect_same_answers(self, phrase: Str, cursor: Cursor?) {
  for prefer_file in [false, true] {
    expect (phrase, prefer_file, @fast.hear(phrase, cursor, prefer_file))
      == (phrase, prefer_file, @plain.hear(phrase, cursor, prefer_file))
  }
}

// Says each identifier as suggested, as written, and with some words left out.
fn Pair.expect_same(self, edit rng: Rng) {
  identifiers = @plain.identifiers()
  expect @fast.project.identifiers().map(name => copy name) == identifiers
  for identifier in identifiers {
    suggestion = @fast.suggest(identifier) else panic("an identifier has no phrase")
    expect (identifier, @plain.suggest(identifier) == suggestion) == (identifier, true)
    @expect_hears_same(suggestion.phrase, edit rng)
    @expect_hears_same(identifier, edit rng)
    some_words = plain_scanner.words(identifier).filter(_ => rng.below(2) == 0)
    @expect_hears_same(some_words.join(" "), edit rng)
  }
}

const sample_c: [u8] = embed "../demo/sample.c"

const header = `
  /* Reads a packet's header into buf, and writes the right length to *len. */
  #define V4L2_DV_BT_DMT_800X600P120_RB 0x1F
  #define V4L2_DV_BT_DMT_800X600P60 0x20
  typedef unsigned long __u64, u64, uint64_t, u_int64_t;
  static inline int nvvm_wmma_m32n8k16_load_a_f16_row(const char *__restrict fileName, size_t len);
  static inline int nvvm_wmma_m32n8k16_load_c_f16_row(const char *filename, size_t length);
  extern void glUniform1d(GLint location), glUniform2d(GLint location), glUniform2dv(GLint *res);
  int BN_native2bn(BIGNUM *result), str2int(char *str), strToInt(char *string), at_eof(DB *db);
  struct XMLHttpRequest { int xmlDumpElementDecl, get_i18n_table, DataBaseName, db_name, _; };
  static const char *digests[] = { "da39a3ee5e6b4b0d3255bfef", "da39a3ee5e6b4b0d3256bfef" };
  `

test "real C gets the plain vocabulary's answers" {
  var rng = random.new(1)
  Pair([header, sample_c.utf8_lossy()], samples.abbreviations, samples.sound_alikes)
    .expect_same(edit rng)
}

test "real C gets the plain vocabulary's answers with long lists" {
  var rng = random.new(2)
  Pair([header, sample_c.utf8_lossy()], lists.abbreviations(), lists.sound_alikes())
    .expect_same(edit rng)
}

// These overlap, so that there are many ways to join and cut them.
pub const pieces: [Str] = [
  "a",
  "b",
  "ab",
  "ba",
  "abab",
  "x",
  "to",
  "two",
  "twenty",
  "2",
  "22",
  "0",
  "20",
  "202",
  "207",
  "file",
  "name",
  "filename",
  "abababababab",
  "é",
  "e\u{301}",
  "ꭰ",
  "请",
  "underscore",
]

pub fn any_text(edit rng: Rng, words: [Str], most: Int, joints: [Str]) -> Text {
  var text = ""
  for _ in 0..=rng.below(most) {
    word = words[rng.below(words.size)]
    text.add(if rng.below(4) == 0 { word.upper_ascii() } else { copy word })
    text.add(joints[rng.below(joints.size)])
  }

  text
}

fn expect_same_with_any_lists(edit rng: Rng, words: [Str]) {
  names = List.filled_by(1 + rng.below(15), _ => "_" + any_text(edit rng, words, 5, ["_", "_", ""]))
  files = List.filled_by(3, _ => any_text(edit rng, names.map(name => name[..]), 12, [" ", " + "]))
  abbreviations = List.filled_by(rng.below(5), _ => {
    (any_text(edit rng, words, 2, ["", " "]), any_text(edit rng, words, 3, [" "]))
  })

  sound_alikes = List.filled_by(rng.below(3), _ => {
    List.filled_by(rng.below(4), _ => any_text(edit rng, words, 2, [" "]))
  })

  pair = Pair(files, abbreviations, sound_alikes)
  pair.expect_same(edit rng)
  for _ in 0..20 {
    pair.expect_hears_same(any_text(edit rng, words, 4, [" ", " ", ""]), edit rng)
  }
}

test "generated projects and lists get the plain vocabulary's answers" (seed: Int) {
  var rng = random.new(seed)
  words = List.filled_by(2 + rng.below(8), _ => pieces[rng.below(pieces.size)])
  expect_same_with_any_lists(edit rng, words)
}

// These can say the same digits in many ways.
pub const number_pieces: [Str] = ["x", "to", "2", "two", "0", "zero", "20", "twenty", "22", "202"]

test "names and lists that are full of numbers get the plain vocabulary's answers" (seed: Int) {
  var rng = random.new(seed)
  words = List.filled_by(2 + rng.below(5), _ => number_pieces[rng.below(number_pieces.size)])
  expect_same_with_any_lists(edit rng, words)
}

// Letters that fold, compose or split in odd ways, and characters that can't be in a word.
pub const odd_pieces: [Str] = [
  "a",
  "I",
  "İ",
  "ı",
  "ẞ",
  "ς",
  "ǅ",
  "K",
  "ꭰ",
  "Ⅷ",
  "ᾳ",
  "ᾼ",
  "ι",
  "ᄀ",
  "ᅡ",
  "가",
  "请",
  "٣",
  "7",
  "20",
  "\u{345}",
  "\u{304}",
  "\u{307}",
  "\u{323}",
  "\u{344}",
  "\u{0}",
  "\u{1}",
  "\u{10}",
  "\n",
  "_",
  "'",
]

test "odd letters and control characters get the plain vocabulary's answers" (seed: Int) {
  var rng = random.new(seed)
  letters = List.filled_by(2 + rng.below(6), _ => odd_pieces[rng.below(odd_pieces.size)])
  words = List.filled_by(6, _ => any_text(edit rng, letters, 4, [""]))
  parts = words.map(word => word[..])
  entries = parts.filter(word => not plain_scanner.words(word).is_empty())
  if entries.is_empty() { return }

  abbreviations = List.filled_by(rng.below(4), _ => {
    (any_text(edit rng, entries, 2, ["", " "]), any_text(edit rng, entries, 3, [" "]))
  })

  sound_alikes = List.filled_by(rng.below(3), _ => {
    List.filled_by(rng.below(4), _ => any_text(edit rng, entries, 2, [" "]))
  })

  pair = Pair([any_text(edit rng, parts, 30, [" ", " _", "_", ""])], abbreviations, sound_alikes)
  pair.expect_same(edit rng)
  for _ in 0..10 {
    pair.expect_hears_same(any_text(edit rng, parts, 3, [" ", ""]), edit rng)
  }
}

// The plain vocabulary takes cubic time, so long phrases are left to test/large.stet.
type Phrase = Text where it.size <= 80

test "any phrase and cursor get the plain vocabulary's answer" (phrase: Phrase, cursor: Cursor?) {
  pair = Pair([header], samples.abbreviations, samples.sound_alikes)
  for said in ["{phrase}", "name {phrase}", "{phrase}\u{0}length"] {
    pair.expect_same_answers(said, cursor)
  }
}

test "identifiers of around 16 or 32 words get the plain vocabulary's answers" {
  var rng = random.new(each(0..3))
  fewest = each(15, 31)
  names = List.filled_by(3, _ => {
    List.filled_by(fewest + rng.below(4), _ => pieces[rng.below(6)]).join("_")
  })

  Pair([names.join(" "), names[0] + "_a"], [], []).expect_same(edit rng)
}

// Each of the others is what's left of the first if some words are dropped, and some run together
// or abbreviated. So they're the rivals that an opening mustn't overlook.
test "a long name among its own parts gets the plain vocabulary's suggestion" (seed: Int) {
  var rng = random.new(seed), abbreviations = List<(Text, Text)>()
  pool: [Str] = ["ab", "ba", "abab", "to", "two", "file", "name", "x", "2"]
  words = List.filled_by(9 + rng.below(5), _ => copy pool[rng.below(pool.size)])
  var names: List<Text> = ["_" + words.join("_")]
  for short in ["p", "q"] {
    var kept = words.filter(word => word.size > 1 and rng.below(16) > 0)
    if kept.size > 4 and rng.below(2) == 0 {
      meaning = kept.split_off(rng.below(5))
      abbreviations.push((short, meaning.join(" ")))
      kept.push(short)
    }

    names.push("_" + kept.map(word => word + ["_", "", "", ""][rng.below(4)]).join(""))
  }

  files: List<Text> = [names[..2].join(" "), "z".repeat(2000), names[2]]
  pair = Pair(files, abbreviations, [["two", "to"]])
  var changed = copy Pair(files[..2], abbreviations, [["two", "to"]]).fast
  changed.add(files[2])

  suggestion = pair.plain.suggest(names[0])
  expect pair.fast.suggest(names[0]) == suggestion and changed.suggest(names[0]) == suggestion
}

test "numbers of around 32 digits get the plain vocabulary's answers" {
  var rng = random.new(1)
  n = "7".repeat(each(32, 33))
  Pair(["_{n} key_{n}_low key_low rare_{n}_low x7"], [], []).expect_same(edit rng)
}

test "words with many blocks of owners get the plain vocabulary's answers" {
  var rng = random.new(each(0..3))
  words: [Str] = ["a", "b", "ab", "to", "2", "twenty", "22"]
  names = List.filled_by(150, n => "q{n % 50}_" + any_text(edit rng, words, 6, ["_"]))
  pair = Pair([names.join(" "), names[..20].join(" ")], [("b", "to a")], [["two", "to"]])
  for _ in 0..25 {
    pair.expect_hears_same(any_text(edit rng, words, 4, [" "]), edit rng)
  }

  for name in names[..3] { expect pair.fast.suggest(name) == pair.plain.suggest(name) }
}
