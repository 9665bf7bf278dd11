import ./lexicon { Lexicon }
import ./texts { Texts }

test "keys whose hashes clash are told apart by their text" {
  // These two have the same polynomial hash, whatever the multiplier is.
  even = List.filled_by(2048, n => if u64(n).count_ones() % 2 == 0 { "a" } else { "b" }).join("")
  odd = List.filled_by(2048, n => if u64(n).count_ones() % 2 == 0 { "b" } else { "a" }).join("")
  expect letters_of(even) == letters_of(odd)

  var identifiers = Texts()
  for name in [copy even, copy odd, "{odd[..5]}_{odd[5..]}", "{even[..9]}_{even[9..]}"] {
    identifiers.push(name)
  }

  var sets = alike(Wording(identifiers, Lexicon()))
  expect sets.find(0) == sets.find(3) and sets.find(1) == sets.find(2)
  expect sets.find(0) != sets.find(1)
}
