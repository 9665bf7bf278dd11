// Times the built package on encoded data. The cases that take longer are in slow/encoded.stet.

import codec
import random { Rng }
import speakable { Lexicon, Project, Vocabulary }

pub fn check(holds: Bool, rule: Str) {
  if not holds { panic("failed: {rule}") }
}

pub fn check_time(start: MonotonicTime, limit: Duration, job: Str) {
  time = Clock.monotonic() - start
  Console.print("{job}: {time.ms()} ms")
  check(time < limit, "{job} takes under {limit}")
}

pub fn any_base64(edit rng: Rng, size: Size) -> Text {
  codec.base64(List.filled_by(size / 4 * 3, _ => u8(rng.below(256))))
}

pub fn vocabulary_of(files: [Text]) -> Vocabulary {
  var project = Project()
  for file in files { project.add(file) }
  Vocabulary(project, Lexicon())
}

pub fn check_building(megabytes: Size, limit: Duration) {
  var rng = random.new(1)
  source = "parse_header {any_base64(edit rng, megabytes * 1_000_000)}"
  start = Clock.monotonic()
  check(vocabulary_of([source]).hear("parse header") == :one("parse_header"), "a name is heard")
  check_time(start, limit, "building from {megabytes} MB of base64")
}

fn main() { check_building(16, 10s) }
