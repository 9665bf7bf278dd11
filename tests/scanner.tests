import speakable { Scan, split }
import ./plain_scanner { Found }

fn spellings(source: [u8]) -> List<Text> {
  scan = Scan(source)
  scan.identifiers().map(span => copy scan.spelling(span))
}

fn expect_same_as_plain(source: [u8]) {
  scan = Scan(source)
  var found = List<Found>()
  for span in scan.identifiers() {
    pieces = scan.pieces(span)
    expect pieces.join("").bytes == source[span.start..span.end]
    found.push(Found { start: span.start, pieces: pieces.map(piece => copy piece) })
  }

  expect found == plain_scanner.identifiers(source)
}

test split {
  "parseHTTPHeader_v2" => ["parse", "HTTP", "Header", "_", "v", "2"]
  "MAX_RETRY_COUNT"    => ["MAX", "_", "RETRY", "_", "COUNT"]
  "__init__"           => ["__", "init", "__"]
  "sha256sum"          => ["sha", "256", "sum"]
  "toUTF8"             => ["to", "UTF", "8"]
  "getX"               => ["get", "X"]
  "AValue"             => ["A", "Value"]
  "kebab--case"        => ["kebab", "--", "case"]
  ""                   => []
}

test split {
  "maxGröße"        => ["max", "Größe"]
  "HTTPÉtat"        => ["HTTP", "État"]
  "HTTPE\u{301}tat" => ["HTTP", "E\u{301}tat"]
  "имяФайла"        => ["имя", "Файла"]
  "HTTP请求Id"      => ["HTTP", "请求", "Id"]
}

test "punctuation, symbols and invalid bytes separate identifiers" {
  expect spellings("“größe”—café\u{a0}x ⚠\u{fe0f} y") == ["größe", "café", "x", "y"]
  expect spellings(concat(["a", [0xff], "b", [0xc3], "c", [0xe8, 0xaf]])) == ["a", "b", "c"]
}

test "characters of several bytes match the plain scanner wherever a block cuts them" {
  alphabet: [Str] = ["A", "a", "É", "é", "𐐀", "𐐨", "请", "\u{301}", "—"]
  fill = each("A", "1")
  first = each(alphabet)
  for margin in 57..=64 {
    for second in alphabet {
      for third in alphabet {
        expect_same_as_plain("{fill.repeat(margin)}{first}{second}{third}")
      }
    }
  }
}

test "numbers aren't identifiers" {
  expect spellings("x1 = 0xFF + 10px * _9(1_000, y)") == ["x1", "_9", "y"]
}

test "an identifier or a number can cross blocks, or end with one" {
  size = each(63, 64, 65, 127, 128, 129, 300)
  name = "a".repeat(size)
  expect spellings(name) == [name]
  expect spellings("1{name} b") == ["b"]
  expect split("{name}B") == [name, "B"]
}

test "every byte is of the same kind as in the plain scanner" {
  for byte in 0..256 {
    expect_same_as_plain(concat(["a", [u8(byte)], "b A", [u8(byte)], "B"]))
  }
}

test "every short text matches the plain scanner on each side of a block's edge" {
  alphabet: [Str] = ["A", "a", "1", "_", " "]
  fill = each(alphabet)
  for margin in 60..=64 {
    for code in 0..alphabet.size.pow(4) {
      var text = fill.repeat(margin)
      for place in 0..4 {
        text.add(alphabet[code / alphabet.size.pow(place) % alphabet.size])
      }

      expect_same_as_plain(text)
    }
  }
}

table Letter   | spelling: Str {
  capital      | "Q"
  small        | "q"
  digit        | "7"
  underscore   | "_"
  space        | " "
  wide_capital | "Ж"
  wide_small   | "ж"
  caseless     | "请"
  mark         | "\u{301}"
  dash         | "—"
}

data Run { letter: Letter, is_long: Bool, size: u8 }

test "runs of any length match the plain scanner" (runs: List<Run>) {
  text =
    runs.map(run => run.letter.spelling.repeat(if run.is_long { run.size } else { 1 })).join("")
  expect_same_as_plain(text)
  expect split(text).map(piece => copy piece) == plain_scanner.split(text)
}

test "any bytes match the plain scanner" (source: List<u8>) { expect_same_as_plain(source) }

test "any text splits as it does in the plain scanner, and rejoins" (text: Text) {
  expect split(text).map(piece => copy piece) == plain_scanner.split(text)
  expect split(text).join("") == text
}
