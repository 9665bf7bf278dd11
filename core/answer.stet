// Turns the identifiers that a phrase matched into an answer for the speaker.

pub type Answer = nothing | one(Text) | choice(List<Option>)

pub data Option {
  number: Int,  // What to say to pick it. The first is 1.
  identifier: Text,
  distance: Size?,  // Bytes from the cursor to its nearest use, if the cursor's file has one.
}

pub data Match { identifier: Str, distance: Size? }

// Matches that are equally far from the cursor keep their order.
pub fn of(matches: [Match]) -> Answer {
  claim (result is :nothing) == (matches.size == 0) and (result is :one(_)) == (matches.size == 1)
  claim if result is :one(identifier) { identifier == matches[0].identifier }
  claim if result is :choice(options) {
    options.size == matches.size
      and (every i, option in options { option.number == i + 1 })
      and (every found in matches {
        any option in options { shows(option, found) }
      })
      and (every option in options {
        any found in matches { shows(option, found) }
      })
      and every i in 1..options.size { is_no_further(options[i - 1].distance, options[i].distance) }
  }

  if matches.is_empty() { return :nothing }
  if matches is [only] { return :one(only.identifier) }

  ordered = nearest_first(matches)
  :choice(List.filled_by(ordered.size, i => {
    Option { number: i + 1, identifier: ordered[i].identifier, distance: ordered[i].distance }
  }))
}

// A long choice has few identifiers in the cursor's file, so only those are sorted.
fn nearest_first(matches: [Match]) -> List<Match> {
  claim result.size == matches.size
  claim every found in matches { result.has(found) }
  claim every found in result { matches.has(found) }
  claim every i in 1..result.size { is_no_further(result[i - 1].distance, result[i].distance) }

  var ordered = matches.filter(found => found.distance is not none)
  ordered.sort_by_int(found => found.distance else 0)
  ordered.append(matches.filter(found => found.distance is none))
  ordered
}

pub spec fn Answer.offers(self, identifier: Str) -> Bool {
  match self {
    :nothing => false
    :one(only) => only == identifier
    :choice(options) => any option in options { option.identifier == identifier }
  }
}

spec fn shows(option: Option, found: Match) -> Bool {
  option.identifier == found.identifier and option.distance == found.distance
}

// An identifier that the cursor's file doesn't use is further than any that it does.
spec fn is_no_further(a: Size?, b: Size?) -> Bool {
  far = b else return true
  a is some(near) and near <= far
}
