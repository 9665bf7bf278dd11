// Knows the English names of the numbers up to 99.

const small_numbers: [Str] = [
  "zero", "one", "two", "three", "four", "five", "six", "seven", "eight", "nine", "ten", "eleven",
  "twelve", "thirteen", "fourteen", "fifteen", "sixteen", "seventeen", "eighteen", "nineteen",
]

const tens: [Str] = ["twenty", "thirty", "forty", "fifty", "sixty", "seventy", "eighty", "ninety"]

pub fn number_name(n: Int) -> Text {
  require 0 <= n < 100

  if n < 20 { return small_numbers[n] }
  if n % 10 == 0 { tens[n / 10 - 2] } else { "{tens[n / 10 - 2]} {small_numbers[n % 10]}" }
}

// A ten is 20, 30 and so on up to 90, and a unit is 1 to 9. Both are written in digits.
pub type Numeral = ten | unit | other

pub fn numeral_of(text: [u8]) -> Numeral {
  match text {
    ['2'..='9', '0'] => :ten
    ['1'..='9'] => :unit
    else => :other
  }
}

pub fn is_digits(word: [u8]) -> Bool { word.all(byte => byte.is_digit()) }

// The digits for each name that's written as one word, such as "six" or "sixtyfour".
const named: Map<Text, Text> =
  Map.of_pairs(List.filled_by(100, n => (number_name(n).replace(" ", ""), "{n}")))

pub fn is_number(word: Str) -> Bool { is_digits(word) or named.has(word) }

// Writes the numbers among some words in digits.
pub fn in_digits(words: [Text]) -> List<Text> {
  var written = List<Text>(), at = 0
  while at < words.size {
    if words.get(at + 1) is some(next)
        and tens.has(words[at])
        and named.get(words[at] + next) is some(digits) {
      written.push(digits)
      at += 2
    } else {
      written.push(named.get(words[at]) else words[at])
      at += 1
    }
  }

  written
}
