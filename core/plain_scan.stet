// Says plainly, a byte at a time, where a source's identifiers and word breaks are. The scanner is
// proved to agree. None of this is compiled, and it uses none of the scanner's code.

part plain_scan_proof

import unicode
import ./characters { Kind }

// The pieces of `source[start..end]`.
pub spec fn pieces(source: [u8], start: Int, end: Int) -> [[u8]] {
  require 0 <= start and end <= source.size
  decreases end - start

  if start >= end { return [] }
  cut = piece_end(source, start + 1, end)
  [source[start..cut]] + pieces(source, cut, end)
}

pub spec fn piece_end(source: [u8], at: Int, end: Int) -> Int {
  decreases end - at
  claim at <= result <= max(at, end)

  if at >= end or starts_piece(source, at) { at } else { piece_end(source, at + 1, end) }
}

pub spec fn starts_piece(source: [u8], at: Int) -> Bool {
  opaque

  match (kind_at(source, at - 1), kind_at(source, at)) {
    (:upper, :upper) => is_before_lower(source, at)
    (:upper, :lower) => false
    (before, here) => before != here
  }
}

// Where each identifier from `at` on starts and ends.
pub spec fn identifiers(source: [u8], at: Int) -> [(Int, Int)] {
  decreases source.size - at
  claim every (start, end) in result { at <= start < end <= source.size }

  if at >= source.size { return [] }
  if not is_in_identifier(source, at) { return identifiers(source, at + 1) }
  end = identifier_end(source, at + 1)
  [(at, end)] + identifiers(source, end + 1)
}

pub spec fn identifier_end(source: [u8], at: Int) -> Int {
  decreases source.size - at
  claim at <= result <= max(at, source.size)

  if at < source.size and is_in_identifier(source, at) {
    identifier_end(source, at + 1)
  } else {
    at
  }
}

// An identifier is a run of letters, digits and underscores that doesn't begin with a digit.
pub spec fn is_in_identifier(source: [u8], at: Int) -> Bool {
  opaque

  decreases at + 1

  if at < 0 or kind_at(source, at) is :other { return false }
  if kind_at(source, at - 1) is :other { return kind_at(source, at) is not :digit }
  is_in_identifier(source, at - 1)
}

// The kind of the character that a byte is in. A mark has the kind of the letter before it.
pub spec fn kind_at(source: [u8], at: Int) -> Kind {
  opaque

  decreases at + 1

  if not 0 <= at < source.size { return :other }
  before = kind_at(source, at - 1)
  if char_start(source, at) < at { return before }
  c = char_at(source, at)
  if is_mark(c) and before is :upper | :lower | :caseless { before } else { own_kind(c) }
}

// Whether a character starts here that isn't a mark, and the next that isn't one is lowercase.
pub spec fn is_before_lower(source: [u8], at: Int) -> Bool {
  char_start(source, at) == at
    and not is_mark(char_at(source, at))
    and is_lower_from(source, at + size_at(source, at))
}

pub spec fn is_lower_from(source: [u8], at: Int) -> Bool {
  decreases source.size - at

  if at >= source.size { return false }
  c = char_at(source, at)
  if is_mark(c) { is_lower_from(source, at + size_at(source, at)) } else { own_kind(c) is :lower }
}

// Where the character that has a byte starts, if the source is read from its beginning.
pub spec fn char_start(source: [u8], at: Int) -> Int {
  opaque

  decreases at

  if at <= 0 { return at }
  start = char_start(source, at - 1)
  if at < start + size_at(source, start) { start } else { at }
}

// A byte that isn't valid UTF-8 is a character by itself, and is read as a space.
pub spec fn size_at(source: [u8], at: Int) -> Int {
  if 0 <= at < source.size and utf8_whole(source, at) { utf8_width(source[at]) } else { 1 }
}

pub spec fn char_at(source: [u8], at: Int) -> Char {
  opaque

  if 0 <= at < source.size <= 1 << 48 and source.decode_char(at) is some((c, _)) { c } else { ' ' }
}

pub spec fn is_mark(c: Char) -> Bool {
  Int(c) >= 0x80 and unicode.category(c) is :nonspacing_mark | :spacing_mark
}

pub spec fn own_kind(c: Char) -> Kind {
  if c is 'A'..='Z' { return :upper }
  if c is 'a'..='z' { return :lower }
  if c is '0'..='9' { return :digit }
  if c is '_' { return :underscore }
  if Int(c) < 0x80 { return :other }
  match unicode.category(c) {
    :uppercase_letter | :titlecase_letter => :upper
    :lowercase_letter => :lower
    :modifier_letter | :other_letter | :letter_number | :decimal_number => :caseless
    else => :other
  }
}
