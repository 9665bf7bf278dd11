// Finds the identifiers that a phrase says some of the words of, in order.

import masks
import ./dictionary { Dictionary, Term }
import ./lexicon { Word }
import ./limits { too_large }
import ./owners { OwnerList, Owners, Side, lane_count }
import ./phrase { Phrase }
import ./project { Id }
import ./sieve { Sieve }
import ./trie { Prefix }
import ./wording { Wording, window_size }

// The heard words from `start` up to `end` can be written as `term`.
data Hit { term: Term, start: Size, end: Size }

// What a search knows of a place before, between or after the heard words.
data Place {
  first_hit: Size = 0,
  is_reached: Bool = false,  // A chain of hits leads here from the first place.
  leads_on: Bool = false,  // A chain leads from here to the last.
  owner_change: Int = 0,  // How many more owners the next heard word's hits have than the last's.
  owner_count: Int? = none,  // How many that makes, until the search has used them.
  needed: u64 = 0,  // The bits that every chain to here asks of an owner.
  lanes: u16 = 0,  // The owners in a block whose sketches allow some chain to here.
  free: u32 = 0,  // A bit for each of an identifier's words that's after some chain to here.
  used: Size = 0,  // The fewest of an identifier's words that have some chain to here.
}

// A chain can go from `start` to `end` in an owner that has these bits.
data Test { bits: u64, start: Size, end: Size }

// The memory for a search, which can be used again. The hits are sorted by their starts.
pub type Search {
  hits: List<Hit> = [],
  places: List<Place> = [],
  tests: List<Test> = [],
  candidates: List<Id> = [],
  sieve: Sieve = Sieve(),
  // How many candidates haven't matched since the sieve last changed.
  misses: Int = 0,
  // Roughly how much work it has done, counted in blocks of owners or words, and hits tried on
  // candidates.
  pub readonly effort: Int = 0,
}

spec fn Hit.is_within(self, place_count: Int, wording: Wording) -> Bool {
  @start < @end < place_count and @term.is_below(wording.names.size())
}

// Whether there's a place on each side of some heard word, and every hit is between two places.
spec fn Search.has_hits(self, wording: Wording) -> Bool {
  @places.size > 1 and every hit in @hits { hit.is_within(@places.size, wording) }
}

spec fn are_within(tests: [Test], place_count: Int) -> Bool {
  every test in tests { test.start < place_count and test.end < place_count }
}

pub fn Search.new() -> Search { Search {} }

// Makes it as it was when it was new.
pub inline fn Search.reset(edit self) {
  claim identical(self, Search())

  @hits.clear()
  @places.clear()
  @tests.clear()
  @candidates.clear()
  @sieve.reset()
  @misses = 0
  @effort = 0
}

// Passes `visit` each identifier that matches, maybe more than once, until it returns false. Only
// the first `size` heard words have to be accounted for.
internal inline fn Search.run(
  edit self,
  dictionary: Dictionary,
  owners: Owners,
  edit phrase: Phrase,
  size: Size,
  wants_all: Bool,
  visit: fn(Id) -> Bool,
) {
  proved require phrase.is_set(dictionary) and owners.are_for(dictionary.wording)
  proved require size <= phrase.size()

  if not @find_hits(dictionary, owners, edit phrase, size) { return }

  @count_owners(dictionary.wording, owners)
  @sieve.reset()
  @misses = 0

  // A match has to account for every heard word, so only the rarest one's owners are tried.
  rarest = @rarest_place()
  @places[rarest].owner_count = none
  for k in 0..@hits.size {
    invariant @has_hits(dictionary.wording)

    hit = @hits[k]
    if hit.start <= rarest < hit.end
        and not @try_owners(dictionary.wording, owners, hit, wants_all, visit) {
      return
    }
  }
}

// Counts the identifiers that have a text as two neighbors. `in_terms` is where it leads.
internal simd fn pair_owner_count(dictionary: Dictionary, owners: Owners, in_terms: Prefix) -> u32 {
  proved require owners.are_for(dictionary.wording) and dictionary.tries.terms.has(in_terms)

  var search = Search {}
  dictionary.each_term(in_terms, term => {
    invariant every hit in search.hits { hit.is_within(2, dictionary.wording) }

    if term.second is not none { search.hits.push(Hit { term, start: 0, end: 1 }) }
  })

  if search.hits.is_empty() { return 0 }

  var ids = List<Id>()
  search.places.grow_to(2, Place {})
  for hit in copy search.hits {
    invariant search.has_hits(dictionary.wording) and search.places.size == 2

    _ = search.try_owners(dictionary.wording, owners, hit, wants_all: true, id => {
      ids.push(id)
      true
    })
  }

  ids.sort()
  ids.dedup()
  u32.of(ids.size) else too_large()
}

// Finds the hits that are part of some chain through the first `size` heard words, and says if
// there are any. A hit that goes further is cut short.
simd fn Search.find_hits(
  edit self,
  dictionary: Dictionary,
  owners: Owners,
  edit phrase: Phrase,
  size: Size,
) -> Bool {
  proved require phrase.is_set(dictionary) and size <= phrase.size()
  claim if result { @has_hits(dictionary.wording) }

  @hits.clear()
  @hits.reserve(16)
  @places.clear()
  @places.grow_to(size + 1, Place {})
  @places[0].is_reached = true
  for start in 0..size {
    invariant phrase.is_set(dictionary) and phrase.size() >= size and @places.size == size + 1
    invariant every hit in @hits { hit.is_within(size + 1, dictionary.wording) }
    invariant @has_firsts(start)

    @places[start].first_hit = @hits.size
    if not @places[start].is_reached { continue }
    phrase.walk(dictionary, :terms, start)
    for step in phrase.steps {
      invariant @places.size == size + 1 and @has_firsts(start + 1)
      invariant every hit in @hits { hit.is_within(size + 1, dictionary.wording) }

      (earlier, end) = (@hits.size, min(step.end, size))
      dictionary.each_term(step.prefix, term => {
        invariant @places.size == size + 1 and @has_firsts(start + 1)
        invariant every hit in @hits { hit.is_within(size + 1, dictionary.wording) }

        @hits.push(Hit { term, start, end })
        owners.firsts.prefetch(term.first)
        owners.firsts.prefetch(term.second else term.first)
      })

      if phrase.has_breaks and size == phrase.size() {
        keep_writable(edit @hits, earlier, dictionary, phrase)
      }

      if @hits.size > earlier { @places[end].is_reached = true }
    }
  }

  if size == 0 or not @places[size].is_reached { return false }

  // A hit that isn't needed is marked by an end of 0.
  @places[size].first_hit = @hits.size
  @places[size].leads_on = true
  for k in reverse 0..@hits.size {
    invariant @places.size == size + 1 and @has_firsts(size + 1)
    invariant every i, hit in @hits {
      hit.is_within(size + 1, dictionary.wording) or (i >= k and hit.end == 0)
    }

    hit = @hits[k]
    if @places[hit.end].leads_on and not @is_said_apart(hit) {
      @places[hit.start].leads_on = true
    } else {
      @hits[k].end = 0
    }
  }

  @hits.retain(hit => hit.end > 0)
  true
}

// Drops the hits from `first` on whose words don't end where the phrase needs them to.
fn keep_writable(edit hits: List<Hit>, first: Size, dictionary: Dictionary, phrase: Phrase) {
  proved require phrase.is_set(dictionary) and first <= hits.size
  proved require every hit in hits { hit.is_within(phrase.size() + 1, dictionary.wording) }
  claim hits.size >= first
  claim every hit in hits { hit.is_within(phrase.size() + 1, dictionary.wording) }

  for hit in hits.split_off(first) {
    if phrase.can_write(dictionary, hit.start, hit.end, hit.term.words()) { hits.push(hit) }
  }
}

// Whether the first `count` places say where their hits begin.
spec fn Search.has_firsts(self, count: Int) -> Bool {
  count <= @places.size and every i in 0..count {
    @places[i].first_hit <= @hits.size
      and (i == 0 or @places[i - 1].first_hit <= @places[i].first_hit)
  }
}

// Whether a hit is two words that each have a hit of their own, which together allow all it does.
inline fn Search.is_said_apart(self, hit: Hit) -> Bool {
  proved require @has_firsts(@places.size) and hit.start < hit.end < @places.size

  second = hit.term.second else return false
  @hits_from(hit.start).any(left => {
    left.term == Term { first: hit.term.first, second: none }
      and hit.start < left.end < hit.end
      and @hits_from(left.end)
        .has(Hit { term: Term { first: second, second: none }, start: left.end, end: hit.end })
  })
}

inline fn Search.hits_from(self, start: Size) -> [Hit] {
  @hits[@places[start].first_hit..@places[start + 1].first_hit]
}

// Counts the owners of each heard word's hits. That only guides the search, so it does no harm if
// a count saturates.
inline fn Search.count_owners(edit self, wording: Wording, owners: Owners) {
  proved require @has_hits(wording) and owners.are_for(wording)
  claim @has_hits(wording)

  for hit in @hits {
    count = owners.count(owners.list_for(wording, hit.term.first, hit.term.second))
    @places[hit.start].owner_change = @places[hit.start].owner_change.saturating_add(count)
    @places[hit.end].owner_change = @places[hit.end].owner_change.saturating_sub(count)
  }

  var count = 0
  for at in 0..@places.size - 1 {
    count = count.saturating_add(@places[at].owner_change)
    @places[at].owner_count = count
  }
}

// Returns the place before the heard word that has the fewest owners, of those not yet used.
inline fn Search.rarest_place(self) -> Size {
  claim result == 0 or result < @places.size

  var rarest: Size = 0, fewest = Int.max_value()
  for at, place in @places {
    if place.owner_count is some(count) and count < fewest { (rarest, fewest) = (at, count) }
  }

  rarest
}

// Checking a candidate takes about as long as adding this many owners to a sieve, or clearing this
// many identifiers from one.
const owners_per_miss = 128
const ids_per_miss = 32768

// A long identifier's sketch is nearly full, so in encoded data most candidates miss. Once those
// have cost as much as it would, this rules out all that lack the next rarest heard word.
fn Search.sift(edit self, wording: Wording, owners: Owners) {
  proved require @has_hits(wording) and owners.are_for(wording)
  claim @hits == old @hits and @tests == old @tests and @places.size == old @places.size

  place = @rarest_place()
  count = @places[place].owner_count else return
  if @misses <= count / owners_per_miss + wording.size() / ids_per_miss { return }

  var lists = List<OwnerList>()
  for Hit { term, start, end } in @hits {
    if start <= place < end {
      lists.push(owners.list_for(wording, term.first, term.second))
    }
  }

  @sieve.narrow(lists, owners, wording)
  @places[place].owner_count = none
  @misses = 0
  @effort = @effort.saturating_add(count / lane_count)
}

// Candidates are checked in batches, so that their cache misses overlap. The first are small,
// unless the caller wants all of the matches.
const largest_batch = 64

// How far ahead a word's owners are loaded, and how many fill a cache line.
const lookahead = 64
const items_per_line = 8

// Passes `visit` the matches among the owners of `anchor`. Returns false if it asked to stop.
inline fn Search.try_owners(
  edit self,
  wording: Wording,
  owners: Owners,
  anchor: Hit,
  wants_all: Bool,
  visit: fn(Id) -> Bool,
) -> Bool {
  proved require @has_hits(wording)
    and owners.are_for(wording)
    and anchor.is_within(@places.size, wording)
  claim @hits == old @hits and @places.size == old @places.size

  list = owners.list_for(wording, anchor.term.first, anchor.term.second)
  own_bits: u64 = match anchor.term.second {
    none => 0
    some(second) if list == second => owners.bits_of(anchor.term.first, :before)
    some(second) => owners.bits_of(second, :after)
  }

  var at = owners.firsts[list], batch = if wants_all { largest_batch } else { 1 }
  end = owners.firsts[list + 1]
  for item in at..min(end + lane_count, at + lookahead) by items_per_line {
    owners.items.prefetch(item)
  }

  // If the anchor is one word for the whole phrase, all of its owners match.
  is_certain = anchor.term.second is none and anchor.end - anchor.start == @places.size - 1

  // For a few owners and a long phrase, planning would take longer than it saves.
  @tests.clear()
  needed = if end - at > @hits.size / 8 { @plan_tests(owners, anchor, own_bits) } else { own_bits }
  while at < end {
    invariant @has_hits(wording)
      and are_within(@tests, @places.size)
      and 1 <= batch <= largest_batch
    decreases end - at

    at = @gather(wording, owners, at, end, needed, batch)
    for k in 0..@candidates.size {
      id = @candidates[k]
      if not (is_certain or @has_chain(wording, id)) {
        @misses = @misses.saturating_add(1)
      } else if not visit(id) {
        return false
      }
    }

    if @misses > 0 and at < end { @sift(wording, owners) }
    batch = min(4 * batch, largest_batch)
  }

  true
}

// Returns the bits that every chain through `anchor` asks of an owner. If that's all that they ask,
// it leaves no tests, and otherwise one for each hit in those chains.
fn Search.plan_tests(edit self, owners: Owners, anchor: Hit, own_bits: u64) -> u64 {
  proved require @places.size > 0 and every hit in @hits { hit.start < hit.end < @places.size }
  claim are_within(@tests, @places.size)

  @tests.clear()
  @tests.reserve(@hits.size)
  for edit place in @places { place.needed = u64.max_value() }
  @places[0].needed = 0

  var all_bits: u64 = 0
  for hit in @hits {
    var bits = own_bits
    if hit.end <= anchor.start or hit.start >= anchor.end {
      side: Side = if hit.end <= anchor.start { :before } else { :after }
      bits = owners.bits_of(hit.term.first, side)
      if hit.term.second is some(second) { bits |= owners.bits_of(second, side) }
    } else if hit != anchor {
      continue
    }

    @tests.push(Test { bits, start: hit.start, end: hit.end })
    @places[hit.end].needed &= @places[hit.start].needed | bits
    all_bits |= bits
  }

  needed = @places[@places.size - 1].needed
  if needed == all_bits { @tests.clear() }
  needed
}

// Sets the candidates to the owners from `start` on whose sketches pass. It stops at `end`, or when
// it has `enough`, and returns where it did.
simd fn Search.gather(
  edit self,
  wording: Wording,
  owners: Owners,
  start: Size,
  end: Size,
  needed: u64,
  enough: Int,
) -> Size {
  proved require owners.are_for(wording) and start < end and owners.firsts.has(end)
  proved require @places.size > 0 and are_within(@tests, @places.size) and enough <= largest_batch
  claim result > start and every id in @candidates { id < wording.size() }

  @candidates.clear()
  @candidates.reserve(lane_count)
  var at = start
  while at < end {
    invariant start <= at < end + lane_count and @candidates.size <= largest_batch
    invariant every id in @candidates { id < wording.size() }

    if at + lookahead < end {
      owners.items.prefetch(at + lookahead)
      owners.items.prefetch(at + lookahead + items_per_line)
    }

    block = owners.items[at..at + lane_count]
    var lanes = masks.bitmask_x16(k => (block[k] & needed) == needed)
    if end - at < lane_count { lanes &= (u16(1) << (end - at)) - 1 }
    at += lane_count
    if lanes != 0 { lanes &= @sieve.lanes_in(block, owners) }
    if lanes == 0 { continue }

    if not @tests.is_empty() { lanes = passing_lanes(block, lanes, @tests, edit @places) }
    while lanes != 0 {
      invariant @candidates.size + lanes.count_ones() <= largest_batch + lane_count
      invariant every id in @candidates { id < wording.size() }

      @candidates.push(owners.id_of(block[lanes.trailing_zeros()]))
      lanes &= lanes - 1
    }

    if @candidates.size >= enough { break }
  }

  @effort = @effort.saturating_add((at - start) / lane_count + @candidates.size * @hits.size)
  for id in @candidates { wording.prefetch(id) }
  at
}

// Returns those of `lanes` in which some chain of tests passes. It leaves each place's lanes at 0.
inline fn passing_lanes(block: [u64], lanes: u16, tests: [Test], edit places: [Place]) -> u16 {
  require block.size == lane_count
  proved require places.size > 0 and are_within(tests, places.size)

  var furthest: Size = 0
  places[0].lanes = lanes
  for test in tests {
    if test.start > furthest { break }
    passed = places[test.start].lanes & masks.bitmask_x16(k => (block[k] & test.bits) == test.bits)
    places[test.end].lanes |= passed
    furthest = max(furthest, test.end * Int(passed != 0))
  }

  passing = places[places.size - 1].lanes
  for edit place in places[..=furthest] { place.lanes = 0 }
  passing
}

// Whether some chain of hits covers the whole phrase and appears in an identifier's words in order.
inline fn Search.has_chain(edit self, wording: Wording, id: Id) -> Bool {
  proved require @has_hits(wording) and id < wording.size()

  words = wording.words_in(id)
  if words.size > window_size { return @has_long_chain(wording, id) }

  // All of the words are compared at once, so nothing branches on them.
  window = wording.window_at(id)
  own = (u32(1) << words.size) - 1
  edit places = @places[..]
  for edit place in places { place.free = 0 }
  places[0].free = u32.max_value()
  for hit in @hits {
    var found = places[hit.start].free & u32(masks.bitmask_x16(k => window[k] == hit.term.first))
    if hit.term.second is some(second) {
      found = (found << 1) & u32(masks.bitmask_x16(k => window[k] == second))
    }

    // Negating the lowest bit sets it and all above it.
    after = (found & own) << 1
    places[hit.end].free |= 0 -% (after & (0 -% after))
  }

  places[places.size - 1].free != 0
}

simd fn Search.has_long_chain(edit self, wording: Wording, id: Id) -> Bool {
  proved require id < wording.size()
  proved require @places.size > 0 and every hit in @hits { hit.start < hit.end < @places.size }

  unreached = wording.words_in(id).size + 1
  for edit place in @places { place.used = unreached }
  @places[0].used = 0
  var furthest: Size = 0
  for hit in @hits {
    if hit.start > furthest { return false }
    from = @places[hit.start].used
    used = wording.end_of(hit.term.first, hit.term.second, id, from) else unreached
    @effort = @effort.saturating_add((used - from).ceil_div(window_size))
    if used == unreached { continue }

    @places[hit.end].used = min(@places[hit.end].used, used)
    furthest = max(furthest, hit.end)
  }

  @places[@places.size - 1].used != unreached
}
