// Long runs of few letters make names that agree up to, across and beyond the end of their heads.
data Run { is_wide: Bool, size: RunSize }
type RunSize = Int where 0 <= it <= 18

fn text_of(runs: [Run]) -> Text {
  runs.map(run => (if run.is_wide { "é" } else { "a" }).repeat(run.size)).join("")
}

test "names are numbered as a Map's keys are" (keys: List<List<Run>>) {
  var names = Names(), plain = Map<Text, Bool>()
  for name in keys.map(text_of) + keys.map(text_of) {
    expect names.find(name) == plain.position(name)
    expect names.add(name) == plain.position_or_insert(name, true)
  }

  expect List.filled_by(names.size(), number => copy names.at(number)) == plain.keys()
}

test "names that only differ in the middle are all found after the table grows" {
  var names = Names()
  spellings = List.filled_by(3000, n => "{"x".repeat(n % 40)}{n}{"y".repeat(20)}")
  for number, name in spellings { expect names.add(name) == number }
  for number, name in spellings { expect names.find(name) == number }
}

test "a batch of queries gets the numbers that single ones do" (
  known: List<List<Run>>,
  others: List<List<Run>>,
) {
  var names = Names(), source = "", queries = List<Query>()
  for name in known { names.add(text_of(name)) }
  wanted = (others + known + others).map(text_of)
  for name in wanted {
    source.add(name)
    queries.push(names.query(source, source.size - name.size, source.size))
  }

  missing = names.find_all(source, edit queries)
  for i, name in wanted {
    expect names.find(name) == if missing.has(i) { none } else { queries[i].number }
  }

  names.add_all(source, edit queries)
  for i, name in wanted { expect names.at(queries[i].number) == name }
}

test "a table of given texts finds the first of each" (keys: List<List<Run>>) {
  plain = (keys + keys).map(text_of)
  var texts = Texts()
  for text in plain { texts.push(text) }
  names = Names.of(texts)
  for text in plain { expect names.find(text) == plain.find(text) }
}
