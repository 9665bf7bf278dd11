// Turns identifiers, phrases and list entries into words of one standard form.

import unicode
import ./characters { kind_of }
import ./scanner

// Returns the words and numbers of `text` in lower case, without underscores or punctuation.
pub fn words_of(text: Str) -> List<Text> {
  scanner.split(text).filter_map(piece => if is_word(piece) { folded(piece) } else { none })
}

fn is_word(piece: Str) -> Bool {
  require piece.size > 0

  (first, _) = piece.bytes.decode_char(0) else never
  kind_of(first) is not :underscore | :other
}

// An accented letter can be written as one character or as two, and both sound the same. It's taken
// apart first, since some letters fold differently in one piece, and a word has to stay the same
// when it's heard and folded again.
fn folded(word: Str) -> Text {
  if word.bytes.is_ascii() { return word.lower_ascii() }
  unicode.nfc(unicode.fold_full(unicode.nfd(word)))
}
