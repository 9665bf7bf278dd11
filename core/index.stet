// A map from text that can also be searched a few bytes at a time.

// A key's position in the map that the index was made from.
pub type Term = Size

pub type Index<V: Owned> { entries: Map<Text, V>, sorted: List<Term> }

pub fn Index.new(take entries: Map<Text, V>) -> Index<V> {
  var sorted = List<Term>.filled_by(entries.size, term => term)
  sorted.sort_by(term => entries.key_at(term)[..])
  Index { entries, sorted }
}

pub fn Index.value(self, term: Term) -> read V { @entries.value_at(term) }

// The keys in `sorted[low..high]` are those that begin with the same `size` bytes.
pub type Prefix { low: Size, high: Size, size: Size }

pub fn Index.empty_prefix(self) -> Prefix { Prefix { low: 0, high: @sorted.size, size: 0 } }

// Adds some bytes to a prefix, or returns none if no key would begin with the result.
pub fn Index.narrow(self, prefix: Prefix, more: [u8]) -> Prefix? {
  low = prefix.low + @sorted[prefix.low..prefix.high].partition_point(term => {
    @entries.key_at(term).bytes[prefix.size..].less(more)
  })

  count = @sorted[low..prefix.high].partition_point(term => {
    @entries.key_at(term).bytes[prefix.size..].starts_with(more)
  })

  if count == 0 { return none }
  Prefix { low, high: low + count, size: prefix.size + more.size }
}

// Returns the term whose key is all of a prefix that `narrow` returned.
pub fn Index.exact(self, prefix: Prefix) -> Term? {
  term = @sorted[prefix.low]
  if @entries.key_at(term).size == prefix.size { term } else { none }
}
