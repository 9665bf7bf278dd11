// Sorts characters into the kinds that decide where identifiers and words begin.

import unicode

// `caseless` is for scripts with no capitals, such as Chinese, and for digits other than 0 to 9.
pub type Kind = upper | lower | caseless | digit | underscore | other

pub fn Kind.is_letter(self) -> Bool { self is :upper | :lower | :caseless }

// Returns the kind of `c`, given that of the character before it. An accent or another combining
// mark is part of the letter that it follows.
pub fn kind_of(c: Char, before: Kind = :other) -> Kind {
  if Int(c) < 0x80 { return ascii_kind(c) }

  match unicode.category(c) {
    :uppercase_letter | :titlecase_letter => :upper
    :lowercase_letter => :lower
    :modifier_letter | :other_letter | :letter_number | :decimal_number => :caseless
    :nonspacing_mark | :spacing_mark if before.is_letter() => before
    else => :other
  }
}

table ascii_kind(c: Char) -> Kind {
  'A'..='Z' => :upper
  'a'..='z' => :lower
  '0'..='9' => :digit
  '_'       => :underscore
  else      => :other
}

pub fn is_mark(c: Char) -> Bool {
  Int(c) >= 0x80 and unicode.category(c) is :nonspacing_mark | :spacing_mark
}
