// Laws about several calls. This file is only here for its proofs, and can't be imported.

import ./core/project { Cursor }
import ./core/vocabulary { Vocabulary }

// Hearing a suggested phrase offers its identifier wherever the cursor is, and gives a choice just
// when the suggestion said that it would. It's only tested, since it rests on a tested claim of
// `suggest`.
pub fn suggest_then_hear(
  vocabulary: Vocabulary,
  identifier: Str,
  cursor: Cursor?,
) -> ProofOnly<Bool> {
  tested claim result

  suggestion = vocabulary.suggest(identifier) else return proof_only(true)
  heard = vocabulary.hear(suggestion.phrase, cursor)
  proof_only(heard.offers(identifier) and (heard is :choice(_)) == suggestion.needs_choice)
}
