// Times the package on the largest encoded data that it promises a time for. It needs a quiet
// machine with 4 cores, and `stet build slow/encoded.stet -o tmp/encoded && tmp/encoded`.

import random { Rng }
import ../test/encoded { any_base64, check, check_building, check_time, vocabulary_of }

fn any_notebook(edit rng: Rng) -> Text {
  List.filled_by(5, _ => "\"image/png\": \"{any_base64(edit rng, 40_000)}\"").join(",\n")
}

fn check_editing() {
  var rng = random.new(2)
  notebooks = List.filled_by(160, _ => any_notebook(edit rng))
  var start = Clock.monotonic()
  var vocabulary = vocabulary_of(notebooks), slowest = 0s
  building = Clock.monotonic() - start
  for _ in 0..30 {
    notebook = any_notebook(edit rng)
    start = Clock.monotonic()
    vocabulary.replace(0, notebook)
    slowest = max(slowest, Clock.monotonic() - start)
  }

  Console.print("160 notebooks: {building.ms()} ms to build, and up to {slowest.ms()} ms to edit")
  check(building < 10s and slowest < building * 2, "no change takes much longer than a build")
}

fn check_listing(megabytes: Size, string_count: Size, limit: Duration) {
  var rng = random.new(3)
  size = megabytes * 1_000_000 / string_count
  source = List.filled_by(string_count, _ => any_base64(edit rng, size)).join(" ")
  start = Clock.monotonic()
  vocabulary = vocabulary_of([source])
  for name in vocabulary.project.identifiers() {
    check(vocabulary.suggest(name) is not none, "each name has a suggestion")
  }

  check_time(
    start,
    limit,
    "every suggestion for {megabytes} MB in {string_count.with_noun("string", "strings")}",
  )
}

fn main() {
  check_listing(4, 1, 10s)
  check_listing(8, 1, 20s)
  check_listing(8, 80, 20s)
  check_building(64, 20s)
  check_editing()
}
