// A map from text that can also be searched a few bytes at a time.

import ./texts { Texts }
import ./trie { Trie, dead_end }

// A key's position in the map that the index was made from.
pub type Term = Size
pub type Prefix = trie.Prefix

pub type Index<V: Owned> { values: List<V>, terms: Trie }

pub fn Index.new(take entries: Map<Text, V>) -> Index<V> {
  var keys = Texts(), values = List<V>()
  for (key, value) in take entries.into_list() {
    keys.push(key)
    values.push(value)
  }

  Index { terms: Trie(keys, u64(keys.size()), term => u64(term)), values }
}

pub fn Index.value(self, term: Term) -> read V { @values[term] }

pub fn Index.empty_prefix(self) -> Prefix { @terms.root }

// Adds some bytes to a prefix, or returns none if no key would begin with the result.
pub fn Index.narrow(self, prefix: Prefix, more: [u8]) -> Prefix? {
  longer = @terms.follow(prefix, more)
  if longer == dead_end { none } else { longer }
}

// Returns the term whose key is all of a prefix that `narrow` returned.
pub fn Index.exact(self, prefix: Prefix) -> Term? {
  var found: Term? = none
  @terms.each_value(prefix, term => { found = Term(term) })
  found
}
