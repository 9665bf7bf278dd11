// Turns the identifiers that a phrase matched into an answer for the speaker.

pub type Answer = nothing | one(Text) | choice(List<Option>)

pub data Option {
  number: Int,  // What to say to pick it. The first is 1.
  identifier: Text,
  distance: Size?,  // Bytes from the cursor to its nearest use, if the cursor's file has one.
}

pub data Match { identifier: Str, distance: Size? }

// Matches that are equally far from the cursor keep their order.
pub fn of(matches: [Match]) -> Answer {
  claim (result is :nothing) == (matches.size == 0) and (result is :one(_)) == (matches.size == 1)
  claim if result is :one(identifier) { identifier == matches[0].identifier }
  claim if result is :choice(options) {
    options.size == matches.size
      and (every found in matches {
        any option in options { shows(option, found) }
      })
      and every option in options {
        any found in matches { shows(option, found) }
      }
  }

  claim result.is_in_order()
  claim is_permutation(result.offered(), identifiers_of(matches))

  if matches.is_empty() { return :nothing }
  if matches is [only] { return :one(only.identifier) }

  ordered = nearest_first(matches)
  options = List.filled_by(ordered.size, i => {
    Option { number: i + 1, identifier: ordered[i].identifier, distance: ordered[i].distance }
  })

  prove options.map(option => option.identifier.bytes) == identifiers_of(ordered)
  proof permutation_map(ordered, matches, found => found.identifier.bytes)
  :choice(options)
}

pub spec fn identifiers_of(matches: [Match]) -> [[u8]] {
  matches.map(found => found.identifier.bytes)
}

// A long choice has few identifiers in the cursor's file, so only those are sorted.
fn nearest_first(matches: [Match]) -> List<Match> {
  claim is_permutation(result, matches)
  claim every i in 1..result.size { is_no_further(result[i - 1].distance, result[i].distance) }

  var ordered = matches.filter(found => found.distance is not none)
  ordered.sort_by_int(found => found.distance else 0)
  ordered.append(matches.filter(found => found.distance is none))
  ordered
}

pub spec fn Answer.offered(self) -> [[u8]] {
  match self {
    :nothing => []
    :one(only) => [only.bytes]
    :choice(options) => options.map(option => option.identifier.bytes)
  }
}

pub spec fn Answer.offers(self, identifier: [u8]) -> Bool { @offered().has(identifier) }

// A choice has several options, which are numbered from 1 with the nearest first.
pub spec fn Answer.is_in_order(self) -> Bool {
  :choice(options) = self else return true
  options.size > 1
    and (every i, option in options { option.number == i + 1 })
    and every i in 1..options.size { is_no_further(options[i - 1].distance, options[i].distance) }
}

spec fn shows(option: Option, found: Match) -> Bool {
  option.identifier == found.identifier and option.distance == found.distance
}

// An identifier that the cursor's file doesn't use is further than any that it does.
spec fn is_no_further(a: Size?, b: Size?) -> Bool {
  far = b else return true
  a is some(near) and near <= far
}
