// Times the package on the largest encoded data that it promises a time for. It needs a quiet
// machine with 4 cores, and `stet build slow/encoded.stet -o tmp/encoded && tmp/encoded`.

import random { Rng }
import ../test/encoded { any_base64, check, check_building, check_time, vocabulary_of }

fn any_notebook(edit rng: Rng) -> Text {
  List.filled_by(5, _ => "\"image/png\": \"{any_base64(edit rng, 40_000)}\"").join(",\n")
}

fn check_editing() {
  var rng = random.new(2)
  notebooks = List.filled_by(160, _ => any_notebook(edit rng))
  var start = Clock.monotonic()
  var vocabulary = vocabulary_of(notebooks), slowest = 0s
  building = Clock.monotonic() - start
  for _ in 0..30 {
    notebook = any_notebook(edit rng)
    start = Clock.monotonic()
    vocabulary.replace(0, notebook)
    slowest = max(slowest, Clock.monotonic() - start)
  }

  Console.print("160 notebooks: {building.ms()} ms to build, and up to {slowest.ms()} ms to edit")
  check(building < 10s and slowest < building * 2, "no change takes much longer than a build")
}

fn main() {
  check_building(64, 20s)
  check_editing()
}
