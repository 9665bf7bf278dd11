// Times the package on every file below the folders that it's given.

import io
import speakable { Lexicon, Project, Scan, Vocabulary }

fn read_folders() -> List<List<u8>> {
  var files = List<List<u8>>()
  for folder in Env.args() {
    for entry in io.walk("{folder}", _ => true) {
      if entry.stat.kind is :file { files.push(io.read(entry.path)) }
    }
  }

  files
}

// Prints how long a step took, and starts timing the next.
fn lap(edit start: MonotonicTime, step: Str) {
  Console.print("{(Clock.monotonic() - start).float_seconds().to_fixed(3).pad_start(8)} s  {step}")
  start = Clock.monotonic()
}

fn main() {
  files = read_folders()
  Console.print("{files.size} files, {files.sum(file => file.size).with_commas()} bytes")

  var start = Clock.monotonic()
  use_count = files.sum(file => Scan(file).identifiers().count())
  lap(edit start, "scanned, and found {use_count.with_commas()} uses of identifiers")

  var project = Project()
  for file in files { project.add(file) }
  lap(edit start, "scanned into a project of {project.size().with_commas()} identifiers")

  vocabulary = Vocabulary(project, Lexicon())
  lap(edit start, "built the vocabulary")

  identifiers = vocabulary.project.identifiers()
  phrases = identifiers.map(name => (vocabulary.suggest(name) else panic("it's listed")).phrase)
  word_count = phrases.sum(phrase => phrase.words().count())
  lap(edit start, "suggested a phrase for each, with {word_count.with_commas()} words in all")

  choice_count = phrases.count(phrase => vocabulary.hear(phrase) is :choice(_))
  lap(edit start, "heard each phrase, of which {choice_count.with_commas()} led to a choice")
}
