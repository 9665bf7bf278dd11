// Finds the identifiers that a phrase says some of the words of, in order.

import masks
import ./dictionary { Dictionary, Term }
import ./lexicon { Word }
import ./owners { Owners, Side, lane_count }
import ./phrase { Phrase }
import ./project { Id }
import ./wording { Wording, window_size }

// The heard words from `start` up to `end` can be written as `term`.
data Hit { term: Term, start: Size, end: Size }

// What a search knows of a place before, between or after the heard words.
data Place {
  first_hit: Size = 0,
  is_reached: Bool = false,  // A chain of hits leads here from the first place.
  leads_on: Bool = false,  // A chain leads from here to the last.
  owner_change: Int = 0,  // How many more owners the next heard word's hits have than the last's.
  needed: u64 = 0,  // The bits that every chain to here asks of an owner.
  lanes: u16 = 0,  // The owners in a block whose sketches allow some chain to here.
  free: u32 = 0,  // A bit for each of an identifier's words that's after some chain to here.
  used: Int = 0,  // The fewest of an identifier's words that have some chain to here.
}

// A chain can go from `start` to `end` in an owner that has these bits.
data Test { bits: u64, start: Size, end: Size }

// The memory for a search, which can be used again. The hits are sorted by their starts.
pub type Search {
  hits: List<Hit> = [],
  places: List<Place> = [],
  tests: List<Test> = [],
  candidates: List<Id> = [],
  // Roughly how much work it has done, counted in blocks of owners and hits tried on candidates.
  pub readonly effort: Int = 0,
}

pub fn Search.new() -> Search { Search {} }

// Passes `visit` each identifier that matches, maybe more than once, until it returns false.
pub inline fn Search.run(
  edit self,
  dictionary: Dictionary,
  owners: Owners,
  edit phrase: Phrase,
  wants_all: Bool,
  visit: fn(Id) -> Bool,
) {
  proved require phrase.is_set(dictionary)

  if not @find_hits(dictionary, owners, edit phrase) { return }

  // A match has to account for every heard word, so only the rarest one's owners are tried.
  rarest = @rarest_place(owners)
  for k in 0..@hits.size {
    hit = @hits[k]
    if hit.start <= rarest < hit.end
        and not @try_owners(dictionary.wording, owners, hit, wants_all, visit) {
      return
    }
  }
}

// Counts the identifiers that have a word, or two neighbors that are written the same.
pub simd fn owner_count(dictionary: Dictionary, owners: Owners, word: Word) -> Int {
  var search = Search {}, count = owners.count(word)
  if count == 0 { return 0 }

  dictionary.each_term(dictionary.forms[word].in_terms, term => {
    if term.second is not none { search.hits.push(Hit { term, start: 0, end: 1 }) }
  })

  if search.hits.is_empty() { return count }

  var others = List<Id>()
  search.places.grow_to(2, Place {})
  for hit in copy search.hits {
    _ = search.try_owners(dictionary.wording, owners, hit, wants_all: true, id => {
      if not dictionary.wording.words_in(id).has(word) { others.push(id) }
      true
    })
  }

  others.sort()
  others.dedup()
  count + others.size
}

// Finds the hits that are part of some chain through the whole phrase, and says if there are any.
simd fn Search.find_hits(
  edit self,
  dictionary: Dictionary,
  owners: Owners,
  edit phrase: Phrase,
) -> Bool {
  proved require phrase.is_set(dictionary)

  size = phrase.size()
  @hits.clear()
  @hits.reserve(16)
  @places.clear()
  @places.grow_to(size + 1, Place {})
  @places[0].is_reached = true
  for start in 0..size {
    invariant phrase.is_set(dictionary) and phrase.size() == size

    @places[start].first_hit = @hits.size
    if not @places[start].is_reached { continue }
    phrase.walk(dictionary, :terms, start)
    for step in phrase.steps {
      dictionary.each_term(step.prefix, term => {
        @places[step.end].is_reached = true
        @hits.push(Hit { term, start, end: step.end })
        owners.firsts.prefetch(term.first)
      })
    }
  }

  if size == 0 or not @places[size].is_reached { return false }

  // A hit that isn't needed is marked by an end of 0.
  @places[size].first_hit = @hits.size
  @places[size].leads_on = true
  for k in reverse 0..@hits.size {
    hit = @hits[k]
    if @places[hit.end].leads_on and not @is_said_apart(hit) {
      @places[hit.start].leads_on = true
    } else {
      @hits[k].end = 0
    }
  }

  @hits.retain(hit => hit.end > 0)
  true
}

// Whether a hit is two words that each have a hit of their own, which together allow all it does.
inline fn Search.is_said_apart(self, hit: Hit) -> Bool {
  second = hit.term.second else return false
  @hits_from(hit.start).any(left => {
    left.term == Term { first: hit.term.first, second: none }
      and hit.start < left.end < hit.end
      and @hits_from(left.end)
        .has(Hit { term: Term { first: second, second: none }, start: left.end, end: hit.end })
  })
}

inline fn Search.hits_from(self, start: Size) -> [Hit] {
  @hits[@places[start].first_hit..@places[start + 1].first_hit]
}

// Returns the place before the heard word whose hits have the fewest owners.
inline fn Search.rarest_place(edit self, owners: Owners) -> Size {
  for hit in @hits {
    var count = owners.count(hit.term.first)
    if hit.term.second is some(second) { count = min(count, owners.count(second)) }
    @places[hit.start].owner_change += count
    @places[hit.end].owner_change -= count
  }

  var rarest: Size = 0, fewest = Int.max_value(), count = 0
  for at in 0..@places.size - 1 {
    count += @places[at].owner_change
    if count < fewest { (rarest, fewest) = (at, count) }
  }

  rarest
}

// Candidates are checked in batches, so that their cache misses overlap. The first are small,
// unless the caller wants all of the matches.
const largest_batch = 64

// How far ahead a word's owners are loaded, and how many fill a cache line.
const lookahead = 64
const items_per_line = 8

// Passes `visit` the matches among the owners of `anchor`. Returns false if it asked to stop.
inline fn Search.try_owners(
  edit self,
  wording: Wording,
  owners: Owners,
  anchor: Hit,
  wants_all: Bool,
  visit: fn(Id) -> Bool,
) -> Bool {
  var word = anchor.term.first, own_bits: u64 = 0
  if anchor.term.second is some(second) {
    if owners.count(second) < owners.count(word) {
      (word, own_bits) = (second, owners.bits_of(word, :before))
    } else {
      own_bits = owners.bits_of(second, :after)
    }
  }

  var at = owners.firsts[word], batch = if wants_all { largest_batch } else { 1 }
  end = owners.firsts[word + 1]
  for item in at..min(end + lane_count, at + lookahead) by items_per_line {
    owners.items.prefetch(item)
  }

  // If the anchor is one word for the whole phrase, all of its owners match.
  is_certain = anchor.term.second is none and anchor.end - anchor.start == @places.size - 1
  needed = @plan_tests(owners, anchor, own_bits)
  while at < end {
    at = @gather(wording, owners, at, end, needed, batch)
    for k in 0..@candidates.size {
      id = @candidates[k]
      if (is_certain or @has_chain(wording, id)) and not visit(id) { return false }
    }

    batch = min(4 * batch, largest_batch)
  }

  true
}

// Returns the bits that every chain through `anchor` asks of an owner. If that's all that they ask,
// it leaves no tests, and otherwise one for each hit in those chains.
fn Search.plan_tests(edit self, owners: Owners, anchor: Hit, own_bits: u64) -> u64 {
  @tests.clear()
  @tests.reserve(@hits.size)
  for edit place in @places { place.needed = u64.max_value() }
  @places[0].needed = 0

  var all_bits: u64 = 0
  for hit in @hits {
    var bits = own_bits
    if hit.end <= anchor.start or hit.start >= anchor.end {
      side: Side = if hit.end <= anchor.start { :before } else { :after }
      bits = owners.bits_of(hit.term.first, side)
      if hit.term.second is some(second) { bits |= owners.bits_of(second, side) }
    } else if hit != anchor {
      continue
    }

    @tests.push(Test { bits, start: hit.start, end: hit.end })
    @places[hit.end].needed &= @places[hit.start].needed | bits
    all_bits |= bits
  }

  needed = @places[@places.size - 1].needed
  if needed == all_bits { @tests.clear() }
  needed
}

// Sets the candidates to the owners from `start` on whose sketches pass. It stops at `end`, or when
// it has `enough`, and returns where it did.
simd fn Search.gather(
  edit self,
  wording: Wording,
  owners: Owners,
  start: Size,
  end: Size,
  needed: u64,
  enough: Int,
) -> Size {
  @candidates.clear()
  @candidates.reserve(lane_count)
  var at = start
  while at < end {
    if at + lookahead < end {
      owners.items.prefetch(at + lookahead)
      owners.items.prefetch(at + lookahead + items_per_line)
    }

    block = owners.items[at..at + lane_count]
    var lanes = masks.bitmask_x16(k => (block[k] & needed) == needed)
    if end - at < lane_count { lanes &= (u16(1) << (end - at)) - 1 }
    at += lane_count
    if lanes == 0 { continue }

    if not @tests.is_empty() { lanes = passing_lanes(block, lanes, @tests, edit @places) }
    while lanes != 0 {
      @candidates.push(owners.id_of(block[lanes.trailing_zeros()]))
      lanes &= lanes - 1
    }

    if @candidates.size >= enough { break }
  }

  @effort += (at - start) / lane_count + @candidates.size * @hits.size
  for id in @candidates { wording.words_in(id).prefetch(0) }
  at
}

// Returns those of `lanes` in which some chain of tests passes. It leaves each place's lanes at 0.
inline fn passing_lanes(block: [u64], lanes: u16, tests: [Test], edit places: [Place]) -> u16 {
  require block.size == lane_count

  var furthest: Size = 0
  places[0].lanes = lanes
  for test in tests {
    if test.start > furthest { break }
    passed = places[test.start].lanes & masks.bitmask_x16(k => (block[k] & test.bits) == test.bits)
    places[test.end].lanes |= passed
    furthest = max(furthest, test.end * Int(passed != 0))
  }

  passing = places[places.size - 1].lanes
  for edit place in places[..=furthest] { place.lanes = 0 }
  passing
}

// Whether some chain of hits covers the whole phrase and appears in an identifier's words in order.
inline fn Search.has_chain(edit self, wording: Wording, id: Id) -> Bool {
  words = wording.words_in(id)
  if words.size > window_size { return @has_long_chain(words) }

  // All of the words are compared at once, so nothing branches on them.
  window = wording.window_at(id)
  own = (u32(1) << words.size) - 1
  edit places = @places[..]
  for edit place in places { place.free = 0 }
  places[0].free = u32.max_value()
  for hit in @hits {
    var found = places[hit.start].free & u32(masks.bitmask_x16(k => window[k] == hit.term.first))
    if hit.term.second is some(second) {
      found = (found << 1) & u32(masks.bitmask_x16(k => window[k] == second))
    }

    // Negating the lowest bit sets it and all above it.
    after = (found & own) << 1
    places[hit.end].free |= 0 -% (after & (0 -% after))
  }

  places[places.size - 1].free != 0
}

fn Search.has_long_chain(edit self, words: [Word]) -> Bool {
  unreached = words.size + 1
  for edit place in @places { place.used = unreached }
  @places[0].used = 0
  var furthest: Size = 0
  for hit in @hits {
    if hit.start > furthest { return false }
    for i in @places[hit.start].used..words.size {
      if words[i] != hit.term.first { continue }
      if hit.term.second is some(second) and words.get(i + 1) != second { continue }

      used = if hit.term.second is none { i + 1 } else { i + 2 }
      @places[hit.end].used = min(@places[hit.end].used, used)
      furthest = max(furthest, hit.end)
      break
    }
  }

  @places[@places.size - 1].used != unreached
}
