// Times the built package on encoded data. The cases that take longer are in slow/encoded.stet.

import codec
import random { Rng }
import speakable { Lexicon, Project, Vocabulary }

pub fn check(holds: Bool, rule: Str) {
  if not holds { panic("failed: {rule}") }
}

pub fn check_time(start: MonotonicTime, limit: Duration, job: Str) {
  time = Clock.monotonic() - start
  Console.print("{job}: {time.ms()} ms")
  check(time < limit, "{job} takes under {limit}")
}

pub fn any_base64(edit rng: Rng, size: Size) -> Text {
  codec.base64(List.filled_by(size / 4 * 3, _ => u8(rng.below(256))))
}

pub fn vocabulary_of(files: [Text]) -> Vocabulary {
  var project = Project()
  for file in files { project.add(file) }
  Vocabulary(project, Lexicon())
}

pub fn check_building(megabytes: Size, limit: Duration) {
  var rng = random.new(1)
  source = "parse_header {any_base64(edit rng, megabytes * 1_000_000)}"
  start = Clock.monotonic()
  check(vocabulary_of([source]).hear("parse header") == :one("parse_header"), "a name is heard")
  check_time(start, limit, "building from {megabytes} MB of base64")
}

// The other names are enough for the second image to go into an overlay.
fn check_near_twin() {
  others = List.filled_by(200_000, n => "eb_{n}_c_d").join(" ")
  padded = "eb3c0d{"0".repeat(131_072)}"
  (first, second) = ("image = \"{padded}01\"", "image = \"{padded}02\"")
  var vocabulary = vocabulary_of([others, first])
  vocabulary.add(second)

  start = Clock.monotonic()
  suggestion = vocabulary.suggest("{padded}02") else panic("an identifier has no phrase")
  check_time(start, 1s, "a suggestion for a padded image")
  fresh = vocabulary_of([others, first, second])
  check(fresh.suggest("{padded}02") == suggestion, "the suggestion is a fresh start's")
}

fn main() {
  check_near_twin()
  check_building(16, 10s)
}
