// A slow scanner that reads one character at a time. It shares no code with the real one.

pub data Found { start: Int, pieces: List<Text> }

type Kind = capital | small | digit | underscore | other

fn kind_of(c: Char) -> Kind {
  match c {
    'A'..='Z' => :capital
    'a'..='z' => :small
    '0'..='9' => :digit
    '_' => :underscore
    else => :other
  }
}

table starts_piece(before: Kind, here: Kind, next: Kind) -> Bool {
  :capital    | :capital    | :small => true
  :capital    | :capital    | _      => false
  :capital    | :small      | _      => false
  :small      | :small      | _      => false
  :digit      | :digit      | _      => false
  :underscore | :underscore | _      => false
  :other      | :other      | _      => false
  _           | _           | _      => true
}

pub fn split(text: Str) -> List<Text> {
  chars = text.char_list()
  kinds = chars.map(kind_of) + [Kind.other]
  var pieces = List<Text>()
  for i, c in chars {
    if i == 0 or starts_piece(kinds[i - 1], kinds[i], kinds[i + 1]) { pieces.push("") }
    pieces[pieces.size - 1].push_char(c)
  }

  pieces
}

pub fn identifiers(source: [u8]) -> List<Found> {
  var found = List<Found>(), run = "", at = 0
  while at <= source.size {
    (c, size) = source.decode_char(at) else (Char(' '), 1)
    if kind_of(c) is :other {
      if run != "" and not run[0].is_digit() {
        found.push(Found { start: at - run.size, pieces: split(run) })
      }

      run.clear()
    } else {
      run.push_char(c)
    }

    at += size
  }

  found
}
