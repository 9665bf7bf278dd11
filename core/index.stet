// A sorted list of terms, each with the identifiers that own it, for looking up heard phrases.

import ./phrase { Phrase }
import ./project { Id }

// A term's number, in the order that the terms were added.
pub type Term = Size

pub type Terms { owners: Map<Text, List<Id>> = Map() }

pub fn Terms.new() -> Terms { Terms {} }

// An owner's terms have to be added together, for it to be listed only once.
pub fn Terms.add(edit self, text: Str, owner: Id) -> ignorable Term {
  term = @owners.position_or_insert(text, [])
  edit owners = @owners.value_at(term)
  if owners.last() != owner { owners.push(owner) }
  term
}

pub type Index { owners: Map<Text, List<Id>>, sorted: List<Term> }

pub fn Index.new(take terms: Terms) -> Index {
  var sorted = List<Term>.filled_by(terms.owners.size, term => term)
  sorted.sort_by(term => terms.owners.key_at(term)[..])
  Index { owners: terms.owners, sorted }
}

pub fn Index.text(self, term: Term) -> Str { @owners.key_at(term) }
pub fn Index.owners_of(self, term: Term) -> [Id] { @owners.value_at(term) }

// The heard words from `start` up to `end` can be written as `term`.
pub data Hit { term: Term, start: Size, end: Size }

// The terms in `sorted[low..high]` are those that begin with the same `size` bytes.
data Prefix { low: Size, high: Size, size: Size }

// Returns each term that a run of heard words from `start` can be written as. A chain of spellings
// is dropped as soon as no term begins with it, and chains that come to the same text are merged.
pub fn Index.hits(self, phrase: Phrase, start: Size) -> List<Hit> {
  var hits = List<Hit>()

  // The prefixes that each number of words can be written as.
  var reached: List<List<Prefix>> = [[Prefix { low: 0, high: @sorted.size, size: 0 }]]
  for at in start..phrase.size() {
    if at - start == reached.size { break }
    for prefix in reached[at - start].take() {
      for spelling in phrase.spellings[at] {
        longer = @narrow(prefix, spelling.text) else continue
        reached.grow_to(spelling.end - start + 1, [])
        if reached[spelling.end - start].has(longer) { continue }

        reached[spelling.end - start].push(longer)
        term = @sorted[longer.low]
        if @text(term).size == longer.size { hits.push(Hit { term, start, end: spelling.end }) }
      }
    }
  }

  hits
}

// Adds some bytes to a prefix, or returns none if no term would begin with the result.
fn Index.narrow(self, prefix: Prefix, more: [u8]) -> Prefix? {
  low = prefix.low + @sorted[prefix.low..prefix.high].partition_point(term => {
    @text(term).bytes[prefix.size..].less(more)
  })

  count = @sorted[low..prefix.high].partition_point(term => {
    @text(term).bytes[prefix.size..].starts_with(more)
  })

  if count == 0 {
    none
  } else {
    Prefix { low, high: low + count, size: prefix.size + more.size }
  }
}
