// Turns the identifiers that a phrase matched into an answer for the speaker.

pub type Answer = nothing | one(Text) | choice(List<Option>)

pub data Option {
  number: Int,  // What to say to pick it. The first is 1.
  identifier: Text,
  distance: Size?,  // Bytes from the cursor to its nearest use, if the cursor's file has one.
}

pub data Match { identifier: Text, distance: Size?, use_count: Size }

pub fn of(take matches: List<Match>) -> Answer {
  if matches.is_empty() { return :nothing }
  if matches is [only] { return :one(only.identifier) }

  matches.sort_by(found => {
    (found.distance is none, found.distance else 0, -found.use_count, found.identifier[..])
  })

  :choice(List.filled_by(matches.size, i => {
    Option { number: i + 1, identifier: matches[i].identifier, distance: matches[i].distance }
  }))
}
