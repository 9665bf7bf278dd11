// Says numbers as a speaker would, and checks which digits are heard.

import ./plain_vocabulary { number_name }
import ./samples { offered, vocabulary_of }

// Returns the ways to say some digits, one or two at a time.
pub fn ways_to_say(digits: Str) -> List<Text> {
  if digits.is_empty() { return [""] }

  var ways = List<Text>()
  for size in 1..=min(2, digits.size) {
    n = digits[..size].to_int() else panic("they're digits")
    if size == 2 and n < 10 { continue }
    for rest in ways_to_say(digits[size..]) {
      // "Forty" and then "four" is another number.
      runs_on = n >= 20 and n % 10 == 0 and units.has(copy rest.cut(' ').0)
      if not runs_on { ways.push("{number_name(n).join(" ")} {rest}") }
    }
  }

  ways
}

const units: List<Text> = ["one", "two", "three", "four", "five", "six", "seven", "eight", "nine"]

test "a number is heard as its own digits, and no others" {
  (before, said_before) = each(("r", "r "), ("get_r", ""))
  names = List.filled_by(2500, n => "{before}{n}")
  vocabulary = vocabulary_of([names.join(" ")])
  for n, name in names {
    for way in ways_to_say("{n}") {
      expect (way, offered(vocabulary.hear(said_before + way))) == (way, [name])
    }
  }
}
