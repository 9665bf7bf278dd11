// Runs a large project, nearly identical names, an enormous identifier and every Unicode character
// through the built package.

import random
import speakable { Cursor, Lexicon, Project, Scan, Vocabulary }
import unicode

const syllables: [Str] = ["ba", "ke", "di", "mo", "lu", "ra", "se", "ti", "no", "pu", "ga", "ve"]

fn check(holds: Bool, rule: Str) {
  if not holds { panic("failed: {rule}") }
}

fn check_leads_back(project: Project) {
  vocabulary = Vocabulary(project, Lexicon([("ba", "banana")], [["ke", "di"]]))
  for identifier in vocabulary.project.identifiers() {
    suggestion = vocabulary.suggest(identifier) else panic("an identifier has no phrase")
    cursor = Cursor { file: 0, offset: 1000 }
    answer = vocabulary.hear(suggestion.phrase, cursor)
    leads_back = match answer {
      :nothing => false
      :one(heard) => heard == identifier and not suggestion.needs_choice
      :choice(options) => suggestion.needs_choice and options.any(it => it.identifier == identifier)
    }

    check(leads_back, "{suggestion.phrase} leads back to {identifier}")
    preferred = vocabulary.hear(suggestion.phrase, cursor, prefer_file: true)
    check(preferred == answer, "{suggestion.phrase} isn't narrowed")
  }
}

// About 40 MB in 1,000 files, with 50,000 identifiers.
fn check_large_project() {
  var rng = random.new(1), names = Set<Text>()
  while names.size < 50_000 {
    words = List.filled_by(1 + rng.below(4), _ => {
      List.filled_by(1 + rng.below(3), _ => syllables[rng.below(syllables.size)]).join("")
    })

    names.add(words.join("_"))
  }

  listed = names.keys()
  var project = Project()
  for _ in 0..1000 {
    file = List.filled_by(2500, _ => listed[rng.below(listed.size)][..]).join(" + 0x1F, ")
    check(Scan(file).identifiers().count() == 2500, "each use is found")
    project.add(file)
  }

  check(project.size() == names.size, "each identifier is kept once")
  check_leads_back(project)
}

// Suggesting all of these would take minutes, and building the vocabulary mustn't try to.
fn check_nearly_identical_names() {
  var project = Project()
  for n in 0..1 << 16 {
    project.add(List.filled_by(16, k => if ((n >> k) & 1) == 0 { "on" } else { "off" }).join("_"))
  }

  vocabulary = Vocabulary(project, Lexicon())
  last = vocabulary.project.identifiers()[(1 << 16) - 1]
  suggestion = vocabulary.suggest(last) else panic("an identifier has no phrase")
  check(vocabulary.hear(suggestion.phrase) == :one(last), "one that wasn't prepared leads back")
}

// Half a million names share a word, and half of them are in the cursor's file.
fn check_large_choice() {
  var project = Project()
  for file in 0..2 {
    project.add(List.filled_by(250_000, n => "item_{2 * n + file}_end").join(" "))
  }

  var vocabulary = Vocabulary(project, Lexicon())
  answer = vocabulary.hear("item", Cursor { file: 1, offset: 0 }, prefer_file: true)
  check(
    answer is :choice(options)
      and options.size == 250_000
      and options.all(option => option.identifier == "item_{2 * option.number - 1}_end"),
    "a large choice narrows to the file's names",
  )

  file = vocabulary.add("last_item").file
  last = vocabulary.hear("item", Cursor { file, offset: 1 << 56 }, prefer_file: true)
  check(last == :one("last_item"), "a large choice narrows to one new name")
}

// With this many words that begin alike, some that aren't in the project hash like one that is.
fn check_unknown_words() {
  var rng = random.new(3), words = Set<Text>()
  while words.size < 600_000 {
    words.add(
      "internationalize" + List.filled_by(8, _ => syllables[rng.below(syllables.size)]).join("")
    )
  }

  listed = words.keys()
  var project = Project()
  project.add(listed[..250_000].join(" "))
  vocabulary = Vocabulary(project, Lexicon())
  for word in listed[250_000..] {
    check(vocabulary.hear(word) is :nothing, "{word} isn't taken for another word")
  }
}

fn check_enormous_identifier() {
  name = "fooBar_7".repeat(125_000)
  check(speakable.split(name).size == 500_000, "a megabyte splits into all of its pieces")

  var project = Project()
  project.add("{name} {name}x")
  check_leads_back(project)
}

// Nothing but separators, bytes that aren't UTF-8, and a phrase far longer than anyone could say.
fn check_junk() {
  var rng = random.new(2), project = Project()
  project.add(List.filled_by(4_000_000, _ => u8(rng.below(256))))
  project.add(List<u8>.filled(1_000_000, 0xff))
  project.add("e" + "\u{301}".repeat(200_000))
  vocabulary = Vocabulary(project, Lexicon())
  for word in ["a ", "twenty two ", "\u{e9}\u{0}", "unheard "] {
    answer = vocabulary.hear(word.repeat(200_000), Cursor { file: 1 << 56, offset: 1 << 56 })
    check(answer is :nothing, "a very long phrase matches nothing")
  }

  check_leads_back(project)
}

fn check_every_character() {
  var project = Project()
  for code in 0..=0x10ffff {
    if Char.of(u32(code)) is some(c) { project.add("{c} Q{c}q") }
  }

  check_leads_back(project)
}

// Each letter that can be taken apart is written both ways, and with each common mark after it.
fn check_every_accent() {
  var project = Project(), letters = List<Text>()
  for code in 0..=0x10ffff {
    letter = "{Char.of(u32(code)) else continue}"
    if unicode.nfd(letter) == letter or Scan(letter).identifiers().count() == 0 { continue }
    letters.push(letter)
    project.add("{letter} {unicode.nfd(letter)}")
    if code >= 0x3000 { continue }
    for mark in 0x300..0x370 { project.add("{letter}{Char.of(u32(mark)) else continue}") }
  }

  vocabulary = Vocabulary(project, Lexicon())
  for letter in letters {
    is_offered = vocabulary.hear(letter) is :choice(options)
      and options.any(option => option.identifier == unicode.nfd(letter))
    check(is_offered, "{letter} sounds like its parts")
  }

  check_leads_back(project)
}

fn main() {
  check_large_project()
  check_nearly_identical_names()
  check_large_choice()
  check_unknown_words()
  check_enormous_identifier()
  check_junk()
  check_every_character()
  check_every_accent()
}
