// Finds the identifiers that a phrase says some of the words of, in order.

import ./index { Index, Term }
import ./phrase { Hit, Phrase }
import ./project { Id }

// `with_next` is the word joined to the one after it, since a recognizer may write "filename" for
// someone who said "file name".
data Word { term: Term, with_next: Term? }

// `owners` has the identifiers that each term is a part of.
pub type PartsBuilder { owners: Map<Text, List<Id>> = Map(), words: List<List<Word>> = [] }

pub fn PartsBuilder.new() -> PartsBuilder { PartsBuilder {} }

// Adds the next identifier.
pub fn PartsBuilder.add(edit self, words: [Text]) {
  var added = List<Word>()
  for i, word in words {
    with_next = words.get(i + 1).map(next => @add_term(word + next))
    added.push(Word { term: @add_term(word), with_next })
  }

  @words.push(added)
}

fn PartsBuilder.add_term(edit self, text: Str) -> Term {
  id = @words.size
  term = @owners.position_or_insert(text, [])
  edit owners = @owners.value_at(term)
  if owners.last() != id { owners.push(id) }
  term
}

pub type Parts {
  owners: Index<List<Id>>,
  words: List<List<Word>>,
  // The `bit_of` each of an identifier's terms. It rules out most identifiers without reading them.
  signatures: List<u64>,
}

fn bit_of(term: Term) -> u64 { u64(1) << (term % 64) }

fn signature_of(words: [Word]) -> u64 {
  var signature: u64 = 0
  for word in words {
    signature |= bit_of(word.term)
    if word.with_next is some(term) { signature |= bit_of(term) }
  }

  signature
}

pub fn Parts.new(take builder: PartsBuilder) -> Parts {
  PartsBuilder { owners, words } = take builder
  signatures = words.map(signature_of)
  Parts { owners: Index(owners), words, signatures }
}

// Counts the identifiers that have word number `i` of identifier `id`.
pub fn Parts.owner_count(self, id: Id, i: Size) -> Size { @owners.value(@words[id][i].term).size }

// Passes `visit` each identifier that matches, maybe more than once, until it returns false.
pub fn Parts.search(self, phrase: Phrase, visit: fn(Id) -> Bool) {
  hits = @hits(phrase)

  // A match has to account for every heard word, so only the rarest one's owners are tried.
  var owner_counts = List.filled(phrase.size(), 0), needed = List.filled(phrase.size(), u64(0))
  for hit in hits {
    for at in hit.start..hit.end {
      owner_counts[at] += @owners.value(hit.term).size
      needed[at] |= bit_of(hit.term)
    }
  }

  rarest = owner_counts.find_min_by(count => count) else return
  var used = List.filled(phrase.size() + 1, 0)
  for hit in hits {
    if not (hit.start <= rarest < hit.end) { continue }
    for id in @owners.value(hit.term) {
      if needed.any(bits => (@signatures[id] & bits) == 0) { continue }
      if has_chain(@words[id], hits, edit used) and not visit(id) { return }
    }
  }
}

// Returns the hits that a chain from the phrase's first word can reach, sorted by their starts.
fn Parts.hits(self, phrase: Phrase) -> List<Hit> {
  var hits = List<Hit>(), is_reached = List.filled_by(phrase.size() + 1, at => at == 0)
  for start in 0..phrase.size() {
    if not is_reached[start] { continue }
    for hit in phrase.hits(@owners, start) {
      is_reached[hit.end] = true
      hits.push(hit)
    }
  }

  hits
}

// Whether some chain of hits covers the whole phrase and appears in `words` in order. The hits are
// sorted by their starts. `used` is scratch space, with an item for each position in the phrase.
fn has_chain(words: [Word], hits: [Hit], edit used: [Int]) -> Bool {
  // used[n] is the fewest of `words` that have the first n heard words among them.
  unreached = words.size + 1
  used.fill(unreached)
  used[0] = 0
  for hit in hits {
    for i in used[hit.start]..words.size {
      if words[i].term == hit.term {
        used[hit.end] = min(used[hit.end], i + 1)
        break
      }

      if words[i].with_next == hit.term {
        used[hit.end] = min(used[hit.end], i + 2)
        break
      }
    }
  }

  used[used.size - 1] != unreached
}
