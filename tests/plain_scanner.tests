// A slow scanner that reads one character at a time. It shares no code with the real one.

import unicode

pub data Found { start: Int, pieces: List<Text> }

type Kind = capital | small | caseless | digit | underscore | other

// A character, with its marks if it's a letter. `start` counts bytes.
data Symbol { start: Int, text: Text, kind: Kind }

fn kind_of(c: Char) -> Kind {
  if c is '0'..='9' { return :digit }
  if c is '_' { return :underscore }
  match unicode.category(c).label {
    "Lu" | "Lt" => :capital
    "Ll" => :small
    "Lm" | "Lo" | "Nl" | "Nd" => :caseless
    else => :other
  }
}

fn symbols_of(source: [u8]) -> List<Symbol> {
  var symbols = List<Symbol>(), at = 0
  while at < source.size {
    (c, size) = source.decode_char(at) else (Char('?'), 1)
    follows_letter = symbols.last() is some(last) and last.kind is :capital | :small | :caseless
    if follows_letter and unicode.category(c).label is "Mn" | "Mc" {
      symbols[symbols.size - 1].text.push_char(c)
    } else {
      symbols.push(Symbol { start: at, text: "{c}", kind: kind_of(c) })
    }

    at += size
  }

  symbols
}

table starts_piece(before: Kind, here: Kind, next: Kind) -> Bool {
  :capital    | :capital    | :small => true
  :capital    | :capital    | _      => false
  :capital    | :small      | _      => false
  :small      | :small      | _      => false
  :caseless   | :caseless   | _      => false
  :digit      | :digit      | _      => false
  :underscore | :underscore | _      => false
  :other      | :other      | _      => false
  _           | _           | _      => true
}

fn pieces_of(symbols: [Symbol]) -> List<Text> {
  kinds = symbols.map(symbol => symbol.kind) + [Kind.other]
  var pieces = List<Text>()
  for i, symbol in symbols {
    if i == 0 or starts_piece(kinds[i - 1], kinds[i], kinds[i + 1]) { pieces.push("") }
    pieces[pieces.size - 1].add(symbol.text)
  }

  pieces
}

pub fn split(text: Str) -> List<Text> { pieces_of(symbols_of(text)) }

pub fn identifiers(source: [u8]) -> List<Found> {
  symbols = symbols_of(source)
  var found = List<Found>()
  for run in symbols.split_where(symbol => symbol.kind is :other) {
    if run.first() is some(first) and first.kind is not :digit {
      found.push(Found { start: first.start, pieces: pieces_of(run) })
    }
  }

  found
}

// Returns the words and numbers of any text, in one case and form.
pub fn words(text: Str) -> List<Text> {
  split(text)
    .filter(piece => kind_of(piece.char_list()[0]) is not :underscore | :other)
    .map(word => unicode.nfc(unicode.fold_full(unicode.nfd(word))))
}
