// Turns the identifiers that a phrase matched into an answer for the speaker.

pub type Answer = nothing | one(Text) | choice(List<Option>)

pub data Option {
  number: Int,  // What to say to pick it. The first is 1.
  identifier: Text,
  distance: Size?,  // Bytes from the cursor to its nearest use, if the cursor's file has one.
}

pub data Match { identifier: Text, distance: Size?, use_count: Size }

pub fn of(take matches: List<Match>) -> Answer {
  spec all = old matches

  claim (result is :nothing) == (all.size == 0) and (result is :one(_)) == (all.size == 1)
  claim if result is :one(identifier) { identifier == all[0].identifier }
  claim if result is :choice(options) {
    options.size == all.size
      and (every i, option in options { option.number == i + 1 })
      and (every found in all {
        any option in options { shows(option, found) }
      })
      and (every option in options {
        any found in all { shows(option, found) }
      })
      and every i in 1..options.size { is_no_further(options[i - 1].distance, options[i].distance) }
  }

  if matches.is_empty() { return :nothing }
  if matches is [only] { return :one(only.identifier) }

  matches.sort_by(found => {
    (found.distance is none, found.distance else 0, -found.use_count, found.identifier[..])
  })

  :choice(List.filled_by(matches.size, i => {
    Option { number: i + 1, identifier: matches[i].identifier, distance: matches[i].distance }
  }))
}

pub spec fn Answer.offers(self, identifier: Str) -> Bool {
  match self {
    :nothing => false
    :one(only) => only == identifier
    :choice(options) => any option in options { option.identifier == identifier }
  }
}

spec fn shows(option: Option, found: Match) -> Bool {
  option.identifier == found.identifier and option.distance == found.distance
}

// An identifier that the cursor's file doesn't use is further than any that it does.
spec fn is_no_further(a: Size?, b: Size?) -> Bool {
  far = b else return true
  a is some(near) and near <= far
}
