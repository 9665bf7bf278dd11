// A map from text that can also be searched a few bytes at a time.

// A key's position in the map that the index was made from.
pub type Term = Size

// `head` is the key's first 8 bytes. It settles most comparisons without a trip to the key.
data Slot { head: u64, term: Term }

pub type Index<V: Owned> { entries: Map<Text, V>, sorted: List<Slot> }

// No key may have a zero byte, since that's what a short head is padded with.
pub fn Index.new(take entries: Map<Text, V>) -> Index<V> {
  var sorted =
    List.filled_by(entries.size, term => Slot { head: head_of(entries.key_at(term)), term })
  sorted.sort_with((a, b) => {
    if a.head != b.head { a.head < b.head } else { entries.key_at(a.term) < entries.key_at(b.term) }
  })

  Index { entries, sorted }
}

// Heads are big-endian, so they sort as their bytes do.
fn head_of(bytes: [u8]) -> u64 { bytes.first_items(8).load_le64_padded().swap_bytes() }

pub fn Index.value(self, term: Term) -> read V { @entries.value_at(term) }

// The keys in `sorted[low..high]` are those that begin with the same `size` bytes.
pub type Prefix { low: Size, high: Size, size: Size }

pub fn Index.empty_prefix(self) -> Prefix { Prefix { low: 0, high: @sorted.size, size: 0 } }

// Adds some bytes to a prefix, or returns none if no key would begin with the result.
pub fn Index.narrow(self, prefix: Prefix, more: [u8]) -> Prefix? {
  require more.size > 0

  var low = prefix.low, high = prefix.high
  if prefix.size < 8 {
    shift = 8 * prefix.size
    mask = u64.max_value() <<% (64 - 8 * min(more.size, 8 - prefix.size))
    wanted = head_of(more) & mask
    low += @sorted[low..high].partition_point(slot => ((slot.head <<% shift) & mask) < wanted)
    high =
      low + @sorted[low..high].partition_point(slot => ((slot.head <<% shift) & mask) == wanted)
  }

  if prefix.size + more.size > 8 {
    low += @sorted[low..high].partition_point(slot => @key(slot)[prefix.size..].less(more))
    high =
      low + @sorted[low..high].partition_point(slot => @key(slot)[prefix.size..].starts_with(more))
  }

  if low == high { none } else { Prefix { low, high, size: prefix.size + more.size } }
}

fn Index.key(self, slot: Slot) -> [u8] { @entries.key_at(slot.term).bytes }

// Returns the term whose key is all of a prefix that `narrow` returned.
pub fn Index.exact(self, prefix: Prefix) -> Term? {
  slot = @sorted[prefix.low]
  if @key(slot).size == prefix.size { slot.term } else { none }
}
