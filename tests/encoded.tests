// Counts the steps that encoded data takes, to see that they grow in proportion to its size. Unlike
// a time, the count is the same on every run, and it covers all of the code.

import random
import runtime
import ./samples { vocabulary_of }

const base62 = "ABCDEFGHIJKLMNOPQRSTUVWXYZabcdefghijklmnopqrstuvwxyz0123456789"

fn any_data(alphabet: Str, size: Size) -> Text {
  var rng = random.new(size)
  "x" + List.filled_by(size, _ => alphabet[rng.below(alphabet.size)]).utf8_lossy()
}

fn steps_so_far() -> Int {
  runtime.read(:test_steps) else panic("a test counts its steps")
}

fn steps_to_build(source: Str) -> Int {
  start = steps_so_far()
  _ = vocabulary_of([source])
  steps_so_far() - start
}

// The second and third are one long identifier. The last has so few letters that it repeats its
// words as much as megabytes of base64 do.
test "the work of building grows in proportion to encoded data" {
  set_time_limit(120s)
  alphabet: Text =
    each("{base62}+/", "{base62}", "0123456789abcdef", "abcdefABCDEF01abcdefABCDEF23 ")

  // The smaller has just enough names for all of preparing.stet's workers to have some.
  (small, large) = (any_data(alphabet, 350_000), any_data(alphabet, 1_400_000))
  expect steps_to_build(large) <= 5 * steps_to_build(small)
}

// The budget for preparing suggestions runs out long before the last names.
fn steps_to_suggest(source: Str, is_changed: Bool) -> Int {
  var vocabulary = vocabulary_of([source])
  if is_changed { vocabulary.add("other") }

  names = vocabulary.project.identifiers()
  start = steps_so_far()
  for name in names.last_items(1000) { expect vocabulary.suggest(name) is not none }
  steps_so_far() - start
}

test "a suggestion takes little more work among four times as much base64" {
  set_time_limit(120s)
  is_changed = each(false, true)
  (small, large) = (any_data("{base62}+/", 500_000), any_data("{base62}+/", 2_000_000))
  expect steps_to_suggest(large, is_changed) <= steps_to_suggest(small, is_changed) * 3 / 2
}

// One string is there from the start, and the other comes in a change that's small for the project.
fn steps_for_twins(start: Str, padding: Str, count: Size) -> Int {
  twins = ["01", "02"].map(ending => start + padding.repeat(count) + ending)
  var vocabulary = vocabulary_of([twins[0], "{start} x0 x7", "q".repeat(100_000)])
  vocabulary.add("{twins[1]} {start}_0_7")

  before = steps_so_far()
  for name in twins {
    suggestion = vocabulary.suggest(name) else panic("an identifier has no phrase")
    expect vocabulary.hear(suggestion.phrase) == :one(name)
  }

  steps_so_far() - before
}

test "after a change, the work of suggesting and hearing a string grows no faster than it" {
  start = any_data("0123456789abcdef", each(0, 1, 5, 6, 40, 100))
  padding = each("0", "7", "f", "07", "a0")
  expect steps_for_twins(start, padding, 2000) <= 5 * steps_for_twins(start, padding, 500)
}
