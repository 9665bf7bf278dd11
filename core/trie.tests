// Long runs of few letters make keys that agree up to, across and beyond the end of their heads.
data Run { is_wide: Bool, size: RunSize }
type RunSize = Int where 1 <= it <= 10

fn text_of(runs: [Run]) -> Text {
  runs.map(run => (if run.is_wide { "é" } else { "a" }).repeat(run.size)).join("")
}

// Each key's value is its position, times `scale`.
fn trie_of(keys: [Text], scale: u64 = 1) -> Trie {
  var texts = Texts()
  for key in keys { texts.push(key) }
  Trie(texts, List.filled_by(keys.size, i => u64(i) * scale))
}

test "following finds what a search of every key does" (keys: List<List<Run>>, steps: List<Run>) {
  texts = keys.map(text_of) + keys.map(key => text_of(steps.first_items(key.size)))
  trie = trie_of(texts)

  var prefix = trie.root
  for i, step in steps {
    wanted = text_of(steps[..i + 1])
    prefix = trie.follow(prefix, text_of([step]))
    expect (prefix != dead_end) == texts.any(text => text.starts_with(wanted))
    expect trie.goes_on(prefix) == texts.any(text => text.starts_with(wanted) and text != wanted)
    expect trie.values_of(prefix)
      == List.filled_by(texts.size, k => u64(k)).filter(k => texts[Int(k)] == wanted)
  }
}

test "a node can have many children, far behind it, and values of any size" {
  scale: u64 = each(1, 1 << 20, 1 << 55)
  keys = List.filled_by(95, k => "x{Char(u8(0x20 + k))}{"y".repeat(k * k / 4)}")
  trie = trie_of(keys, scale)
  for k, key in keys {
    expect trie.values_of(trie.follow(trie.root, key)) == [u64(k) * scale]
  }

  expect trie.follow(trie.root, "xé") == dead_end
}
