// Long runs of few letters make keys that agree up to, across and beyond the end of their heads.
data Run { is_wide: Bool, size: RunSize }
type RunSize = Int where 1 <= it <= 10

fn text_of(runs: [Run]) -> Text {
  runs.map(run => (if run.is_wide { "é" } else { "a" }).repeat(run.size)).join("")
}

test "narrowing finds what a search of every key does" (keys: List<List<Run>>, steps: List<Run>) {
  texts = keys.map(text_of) + keys.map(key => text_of(steps.first_items(key.size)))
  index = Index(Map.of(texts, text => (copy text, copy text)))

  var prefix = index.empty_prefix()
  for i, step in steps {
    wanted = text_of(steps[..i + 1])
    count = Set.of(texts).count(text => text.starts_with(wanted))
    prefix = index.narrow(prefix, text_of([step])) else {
      expect count == 0
      return
    }

    expect prefix.high - prefix.low == count
    expect index.exact(prefix).map(term => copy index.value(term))
      == texts.first_where(text => text == wanted).map(text => copy text)
  }
}
