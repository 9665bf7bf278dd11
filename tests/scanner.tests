import speakable { Scan, split }
import ./plain_scanner { Found }

fn spellings(source: [u8]) -> List<Text> {
  scan = Scan(source)
  scan.identifiers().map(span => copy scan.spelling(span))
}

fn expect_same_as_plain(source: [u8]) {
  scan = Scan(source)
  var found = List<Found>()
  for span in scan.identifiers() {
    pieces = scan.pieces(span)
    expect pieces.join("").bytes == source[span.start..span.end]
    found.push(Found { start: span.start, pieces: pieces.map(piece => copy piece) })
  }

  expect found == plain_scanner.identifiers(source)
}

test split {
  "parseHTTPHeader_v2" => ["parse", "HTTP", "Header", "_", "v", "2"]
  "MAX_RETRY_COUNT"    => ["MAX", "_", "RETRY", "_", "COUNT"]
  "__init__"           => ["__", "init", "__"]
  "sha256sum"          => ["sha", "256", "sum"]
  "toUTF8"             => ["to", "UTF", "8"]
  "getX"               => ["get", "X"]
  "AValue"             => ["A", "Value"]
  "kebab--case"        => ["kebab", "--", "case"]
  ""                   => []
}

test "numbers aren't identifiers" {
  expect spellings("x1 = 0xFF + 10px * _9(1_000, y)") == ["x1", "_9", "y"]
}

test "an identifier or a number can cross blocks, or end with one" {
  size = each(63, 64, 65, 127, 128, 129, 300)
  name = "a".repeat(size)
  expect spellings(name) == [name]
  expect spellings("1{name} b") == ["b"]
  expect split("{name}B") == [name, "B"]
}

test "every byte is of the same kind as in the plain scanner" {
  for byte in 0..256 {
    expect_same_as_plain(concat(["a", [u8(byte)], "b A", [u8(byte)], "B"]))
  }
}

test "every short text matches the plain scanner on each side of a block's edge" {
  alphabet: [Str] = ["A", "a", "1", "_", " "]
  fill = each(alphabet)
  for margin in 60..=64 {
    for code in 0..alphabet.size.pow(4) {
      var text = fill.repeat(margin)
      for place in 0..4 {
        text.add(alphabet[code / alphabet.size.pow(place) % alphabet.size])
      }

      expect_same_as_plain(text)
    }
  }
}

table Letter | spelling: Str {
  capital    | "Q"
  small      | "q"
  digit      | "7"
  underscore | "_"
  space      | " "
}

data Run { letter: Letter, is_long: Bool, size: u8 }

test "runs of any length match the plain scanner" (runs: List<Run>) {
  text =
    runs.map(run => run.letter.spelling.repeat(if run.is_long { run.size } else { 1 })).join("")
  expect_same_as_plain(text)
  expect split(text).map(piece => copy piece) == plain_scanner.split(text)
}

test "any bytes match the plain scanner" (source: List<u8>) { expect_same_as_plain(source) }

test "any text splits as it does in the plain scanner, and rejoins" (text: Text) {
  expect split(text).map(piece => copy piece) == plain_scanner.split(text)
  expect split(text).join("") == text
}
