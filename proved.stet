// Laws about several calls. This file is only here for its claims, and can't be imported.

import ./core/project { Cursor }
import ./core/vocabulary { Vocabulary }

// Hearing a suggested phrase offers its identifier wherever the cursor is, and gives a choice just
// when the suggestion said that it would. It's only tested, since it rests on a tested claim of
// `suggest`.
pub fn suggest_then_hear(vocabulary: Vocabulary, identifier: Str, cursor: Cursor?) -> Bool {
  tested claim result

  suggestion = vocabulary.suggest(identifier) else return true
  match vocabulary.hear(suggestion.phrase, cursor) {
    :nothing => false
    :one(only) => only == identifier and not suggestion.needs_choice
    :choice(options) =>
      suggestion.needs_choice and options.any(option => option.identifier == identifier)
  }
}
