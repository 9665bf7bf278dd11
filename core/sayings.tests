import ./dictionary { Tries }

fn wording_of(identifier: Str) -> Wording {
  var texts = Texts()
  texts.push(identifier)
  abbreviations: List<(Text, Text)> = [
    ("str", "string"),
    ("len", "length"),
    ("res", "result"),
    ("res", "response"),
    ("db", "data base"),
    ("eof", "end of file"),
    ("fn", "file name"),
    ("b64", "base64"),
    ("u128", "unsigned 128"),
    ("28", "february"),
  ]

  sound_alikes: List<List<Text>> = [
    ["right", "write"],
    ["base", "bass"],
    ["a lot", "allot"],
    ["str", "stir"],
    ["eight", "ate"],
  ]
  Wording(texts, Lexicon(abbreviations, sound_alikes))
}

fn finds(outsider: Str, insider: Str) -> Bool {
  wording = wording_of(insider)
  dictionary = Dictionary(wording, Tries(wording))
  Sayings(wording).confused_with(dictionary, wording_of(outsider)).has(0)
}

test "two names that are confused are found from either side" {
  (a, b) = each(
    ("copyWrite", "copyright"),
    ("stringLength", "strlen"),
    ("string_len", "strlength"),
    ("data_bass_x", "dbx"),
    ("database_x", "dbx"),
    ("a_lot_count", "allot_count"),
    ("eof_name", "endoffn"),
    ("x_4_right", "xfourwrite"),
    ("result_x", "resx"),
    ("str_x", "stirx"),
    ("bass_six_four_x", "b64x"),
    ("unsigned_one_twenty_ate", "u128"),
  )

  expect finds(a, b) and finds(b, a)
}

test "other names aren't found" {
  (a, b) = each(("copyWrite", "copyrights"), ("response_x", "resx"), ("strlen", "string"))
  expect not finds(a, b) and not finds(b, a)
}

test "a name that can be said in 2^200 ways is found" {
  (a, b) = ("right_write_".repeat(100), "write".repeat(200))
  expect finds(a, b) and finds(b, a)
}
