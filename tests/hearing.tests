import parallel
import speakable { Cursor, Option }
import ./samples { offered, vocabulary_of }

fn heard(source: Str, phrase: Str) -> List<Text> { offered(vocabulary_of([source]).hear(phrase)) }

test heard {
  "parseHTTPHeader_v2", "parse http header v two"    => ["parseHTTPHeader_v2"]
  "parseHTTPHeader_v2", "Parse H.T.T.P. header, V2." => ["parseHTTPHeader_v2"]
  "strlen strcat", "string length"                   => ["strlen"]
  "writeline", "right line"                          => ["writeline"]
  "at_eof", "at end of file"                         => ["at_eof"]
  "dbName", "database name"                          => ["dbName"]
  "userIDs", "user ids"                              => ["userIDs"]
  "sha256", "sha two fifty-six"                      => ["sha256"]
  "str2int", "string to int"                         => ["str2int"]
  "x_to_y", "x 2 y"                                  => ["x_to_y"]
  "maxGröße", "MAX GRÖẞE"                            => ["maxGröße"]
  "_", "underscore"                                  => ["_"]
  "res", "response"                                  => ["res"]
  "result", "response"                               => []
  "parse", "pars"                                    => []
  "parse", "parse it"                                => []
  "parse", " ... "                                   => []
  "", "parse"                                        => []
}

test "a single match is returned by itself" {
  expect vocabulary_of(["read_buf(x)"]).hear("read buffer") == :one("read_buf")
}

test "a choice puts the identifier nearest to the cursor first" {
  vocabulary = vocabulary_of(["right_index + 1; write_index", "RightIndex"])
  expect vocabulary.hear("right index", Cursor { file: 0, offset: 16 }) == :choice([
    Option { number: 1, identifier: "write_index", distance: 1 },
    Option { number: 2, identifier: "right_index", distance: 5 },
    Option { number: 3, identifier: "RightIndex", distance: none },
  ])

  expect offered(vocabulary.hear("write index", Cursor { file: 1, offset: 0 }))
    == ["RightIndex", "right_index", "write_index"]
}

test "a phrase with 2^200 spellings is still heard" {
  name = "right_write_".repeat(100)
  expect heard(name, "write ".repeat(200)) == [name]
}

test "identifiers that sound alike are offered together, whichever is said" {
  (a, b) = each(
    ("fileName", "file_name"),
    ("filename", "FILE_NAME"),
    ("_name", "name"),
    ("_", "__"),
    ("rightSide", "writeSide"),
    ("bufSize", "bufferSize"),
    ("bufSize", "buffSize"),
    ("buf_size", "buffersize"),
    ("x2y", "xToY"),
    ("x64", "xSixtyFour"),
    ("a_lot", "allot"),
    ("dbFile", "database_file"),
    ("i18n", "Internationalization"),
    ("caf\u{e9}", "cafe\u{301}"),
    ("\u{130}l", "I\u{307}l"),
    ("\u{1fb3}", "\u{3b1}\u{345}"),
    ("maxGröße", "MAX_GRÖSSE"),
  )

  for phrase in [a, b] {
    said = if phrase.trim_chars("_") == "" { "underscore" } else { phrase }
    expect heard("{a} unrelated {b}", said).sorted() == [a, b].sorted().map(name => copy name)
  }
}

test heard {
  "copyright copyWrite", "copyright"       => ["copyWrite", "copyright"]
  "write_filename right_file_name", "name" => ["right_file_name", "write_filename"]
  "a_lot_count allot_count", "lot"         => ["a_lot_count", "allot_count"]
  "copyright_buf copyWriteBuffer", "copy"  => ["copyWriteBuffer", "copyright_buf"]
  "res result response", "result"          => ["res", "result"]
}

test "several cores can share a vocabulary" {
  names = List.filled_by(200, n => "get_{"ab".repeat(1 + n % 5)}_item{n / 5}")
  vocabulary = vocabulary_of([names.join(" ")])
  phrases = names + names.map(name => copy name[4..]) + names.map(name => copy name[..6])
  expect parallel.map(phrases, phrase => vocabulary.hear(phrase))
    == phrases.map(phrase => vocabulary.hear(phrase))
}

test "two meanings of an abbreviation don't sound alike" {
  expect heard("result response", "result") == ["result"]
  expect heard("res response", "response") == ["res", "response"]
}

const headers = "parseHTTPHeader_v2 parseBody writeHeader parse"

test heard {
  headers, "parse header"                 => ["parseHTTPHeader_v2"]
  headers, "h t t p"                      => ["parseHTTPHeader_v2"]
  headers, "header too"                   => ["parseHTTPHeader_v2"]
  headers, "header"                       => ["parseHTTPHeader_v2", "writeHeader"]
  headers, "right"                        => ["writeHeader"]
  headers, "parse"                        => ["parse"]
  headers, "header parse"                 => []
  headers, "header header"                => []
  headers, "head"                         => []
  "get_file_name_fast", "filename"        => ["get_file_name_fast"]
  "get_filename_fast", "file name fast"   => ["get_filename_fast"]
  "safe_strlen", "string length"          => ["safe_strlen"]
  "file_short_name", "filename"           => []
  "loadI18nTable", "internationalization" => ["loadI18nTable"]
  "file_name filename", "name"            => ["file_name", "filename"]
}

test heard {
  "error404 get_error44", "error forty four" => ["get_error44"]
  "get_error404", "forty four"               => []
  "r21 r201", "r twenty one"                 => ["r21"]
  "r20_1 r20_1_low", "r twenty one"          => ["r20_1"]
  "r201 r20_1", "r twenty one"               => ["r201", "r20_1"]
  "r201", "r 20 1"                           => ["r201"]
}
