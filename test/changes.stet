// Runs long series of changes, and very large ones, through the built package.

import runtime
import speakable { Lexicon, Project, Vocabulary }

fn check(holds: Bool, rule: Str) {
  if not holds { panic("failed: {rule}") }
}

// Each number has its own word.
fn word(n: Int) -> Text { "w" + n.to_radix(26, 5).bytes.map(letter_for).utf8_lossy() }

fn letter_for(digit: u8) -> u8 { u8('a' + (digit.to_digit(26) else never)) }

fn names(first: Int, count: Size) -> List<Text> {
  List.filled_by(count, i => "{word(2 * (first + i))}_{word(2 * (first + i) + 1)}")
}

fn vocabulary_of(source: Str) -> Vocabulary {
  var project = Project()
  project.add(source)
  Vocabulary(project, Lexicon([("buf", "buffer")], [["right", "write"], ["sum", "some"]]))
}

fn memory() -> Int {
  runtime.read(:memory) else panic("the runtime doesn't know its memory")
}

// Runs 20,000 steps, and checks that the last 1,000 take about as much memory as the first. It goes
// up and down between rebuilds, so their peaks are compared. Keeping the names that have left
// would take many times the margin.
fn check_memory_is_level(step: fn(Int)) {
  var early = 0, late = 0
  for n in 0..20_000 {
    step(n)
    if n < 1000 { early = max(early, memory()) }
    if n >= 19_000 { late = max(late, memory()) }
  }

  check(late <= early + 2_500_000, "memory went from {early} to {late} bytes")
}

fn check_names_come_and_go() {
  var vocabulary = vocabulary_of("")
  check_memory_is_level(n => vocabulary.replace(0, names(50 * n, 50).join(" ")) catch _ { never })
  last = names(50 * 19_999, 50)
  check(vocabulary.project.identifiers().sorted() == last.map(name => name[..]), "50 are left")
}

// The project is large enough for most of these to go into an overlay.
fn check_files_come_and_go() {
  var vocabulary = vocabulary_of(names(0, 2000).join(" "))
  check_memory_is_level(n => {
    file = vocabulary.add(names(2000 + 3 * n, 3).join(" ")).file
    vocabulary.remove(file) catch _ { never }
  })

  check(vocabulary.project.size() == 2000, "only the first file's names are left")
}

// Each of these is small for the project, so it goes into an overlay.
fn check_large_changes() {
  enormous = "fooBar_7".repeat(125_000)
  kept = "{enormous} {"q".repeat(40_000_000)}"
  var vocabulary = vocabulary_of(kept)
  file = vocabulary.add("").file
  for source in [
    "{enormous}x {enormous.lower_ascii()}",
    names(0, 50_000).join(" "),
    "_" + "0".repeat(40_000),
  ] {
    change = vocabulary.replace(file, source)
    fresh = vocabulary_of("{kept} {source}")
    for name in change.entered {
      suggestion = vocabulary.suggest(name) else panic("an identifier has no phrase")
      check(fresh.suggest(name) == suggestion, "a suggestion is a fresh start's")
      check(fresh.hear(suggestion.phrase) == vocabulary.hear(suggestion.phrase), "so is its answer")
    }
  }
}

fn main() {
  check_names_come_and_go()
  check_files_come_and_go()
  check_large_changes()
}
