// Long runs of few letters make texts that agree for many bytes.
data Run { is_wide: Bool, size: RunSize }
type RunSize = Int where 0 <= it <= 10

test "texts are sorted as a list of them is" (keys: List<List<Run>>) {
  plain = (keys + keys).map(runs => {
    runs.map(run => (if run.is_wide { "é" } else { "a" }).repeat(run.size)).join("")
  })

  var texts = Texts()
  for text in plain { texts.push(text) }
  expect List.filled_by(texts.size(), i => copy texts.at(i)) == plain
  expect texts.sorted_positions().map(i => Int(i)) == plain.sorted_indexes((a, b) => a < b)
}
