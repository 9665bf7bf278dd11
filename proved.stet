// Laws about several calls. This file is only here for its claims, and can't be imported.

import ./core/project { Cursor }
import ./core/vocabulary { Vocabulary }

// Hearing a suggested phrase offers its identifier wherever the cursor is, whether or not its file
// is preferred, and gives a choice just when the suggestion said that it would.
pub fn suggest_then_hear(
  vocabulary: Vocabulary,
  identifier: Str,
  cursor: Cursor?,
  prefer_file: Bool,
) -> Bool {
  claim result

  suggestion = vocabulary.suggest(identifier) else return true
  answer = vocabulary.hear(suggestion.phrase, cursor, prefer_file)
  spec offered = answer.offered()
  prove answer.offers(identifier)
  prove if not suggestion.needs_choice {
    every each in offered { each == identifier }
  }

  prove if answer is :choice(_) { offered[0] != offered[1] }

  match answer {
    :nothing => false
    :one(only) => only == identifier and not suggestion.needs_choice
    :choice(options) =>
      suggestion.needs_choice and options.any(option => option.identifier == identifier)
  }
}
