// Facts about UTF-8 and the plain scanner, for the proofs of the real one.

part of plain_scan

// Only a character of one byte is ASCII, or is read as a space.
pub proof fn ascii_is_one_byte(source: [u8], at: Int) {
  require 0 <= at < source.size <= 1 << 48
  claim if source[at] < 0x80 { Int(char_at(source, at)) == Int(source[at]) }
  claim if size_at(source, at) > 1 { Int(char_at(source, at)) >= 0x80 }
}

// A byte is in the character that starts before it, and only a continuation byte doesn't start one.
pub proof fn is_in_its_char(source: [u8], at: Int) {
  require at >= 0
  decreases at

  spec start = char_start(source, at)
  claim 0 <= start <= at < start + size_at(source, start)
  claim if start < at { is_continuation_byte(source, at) }
  claim every each in start..at { char_start(source, each) == start }

  if at > 0 { is_in_its_char(source, at - 1) }
}

// A valid character is found wherever the reading began, since it can't start inside another.
pub proof fn valid_char_is_read(source: [u8], start: Int, at: Int) {
  require 0 <= start < at < start + size_at(source, start)
  decreases at
  claim char_start(source, at) == start

  if at > start + 1 { valid_char_is_read(source, start, at - 1) }
}

// No digit or underscore has several bytes.
pub proof fn kind_inside_char(source: [u8], at: Int) {
  require 0 <= at < source.size <= 1 << 48 and char_start(source, at) < at
  decreases at
  claim kind_at(source, at - 1) is not :digit | :underscore

  if char_start(source, at) < at - 1 { kind_inside_char(source, at - 1) }
}

pub proof fn ascii_kind(source: [u8], at: Int) {
  require 0 <= at and source.size <= 1 << 48

  spec byte = source.get(at) else 0
  claim if byte < 0x80 {
    kind_at(source, at) == own_kind(Char(byte))
      and is_lower_from(source, at) == ('a' <= byte <= 'z')
      and is_before_lower(source, at) == is_lower_from(source, at + 1)
  }
}

// A break in valid text is never inside a character.
pub proof fn break_is_between_chars(source: [u8], start: Int, at: Int, end: Int) {
  require 0 <= start <= at < end <= source.size and is_utf8(source[start..end])
  require at == start or starts_piece(source, at)
  decreases end - start
  claim not is_continuation_byte(source, at)

  utf8_rest(source[start..end])
  next = start + utf8_width(source[start])
  if at >= next { break_is_between_chars(source, next, at, end) }
}

pub proof fn identifiers_are_utf8(source: [u8], at: Int) {
  require at >= 0 and not is_in_identifier(source, at - 1) and source.size <= 1 << 48
  decreases source.size - at
  claim every (start, end) in identifiers(source, at) { is_utf8(source[start..end]) }

  if at >= source.size { return }
  if not is_in_identifier(source, at) {
    identifiers_are_utf8(source, at + 1)
    return
  }

  end = identifier_end(source, at + 1)
  rest_is_utf8(source, at)
  identifiers_are_utf8(source, end + 1)
}

// An identifier is valid from any of its characters on, since an invalid byte would have ended it.
proof fn rest_is_utf8(source: [u8], at: Int) {
  require 0 <= at <= source.size <= 1 << 48 and char_start(source, at) == at
  decreases source.size - at
  claim is_utf8(source[at..identifier_end(source, at)])

  if at == source.size or not is_in_identifier(source, at) { return }
  prove utf8_whole(source, at)
  next = at + size_at(source, at)
  prove every inside in at + 1..next { char_start(source, inside) == at }

  rest_is_utf8(source, next)
  end = identifier_end(source, at)
  utf8_join(source[at..next], source[next..end])
}
