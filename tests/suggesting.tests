import speakable { Lexicon, Project, Vocabulary }
import ./samples { expect_all_lead_back, vocabulary_of }

// Returns the phrase for the first identifier in `source`, with a # if a number has to follow it.
fn suggested(source: Str) -> Text? {
  vocabulary = vocabulary_of([source])
  expect_all_lead_back(vocabulary)
  suggestion = try vocabulary.suggest(source.cut(' ').0)
  if suggestion.needs_choice { "{suggestion.phrase} #" } else { suggestion.phrase }
}

test suggested {
  "parseHTTPHeader_v2 parseBody writeHeader" => "parse header"
  "parseHTTPHeader_v2 parseBody"             => "header"
  "parseHTTPHeader_v2 parseHTTPHeader_v1"    => "parse two"
  "parse parse_header"                       => "parse"
  "parse_header parse header"                => "parse header"
  "read_buf read_line"                       => "buffer"
  "get_i18n_table get_table"                 => "internationalization"
  "right_margin_size write_margin_size left_margin" => "right #"
  "fileName file_name file_size user_name"   => "file name #"
  "response res"                             => "response #"
  "x41 x42"                                  => "x forty one"
  "i j"                                      => "i"
  "_ x"                                      => "underscore"
  "404 x"                                    => none
}

test "numbers that meet on the way to a shorter phrase don't lengthen it" {
  expect suggested("rare_1_2_3 b_2 c_2 d_3 e_1") == "rare"
}

test "a name is said in full if leaving out a long number would bring two others together" {
  long = "7".repeat(33)
  expect suggested("a_1_{long}_2 a_1_3 a_2_3") == "a one {"seven ".repeat(33)}two"
}

test "an identifier that isn't in the project has no phrase" {
  expect vocabulary_of(["parse_header"]).suggest("parseHeader") is none
}

test "a rival is noticed even if it only matches once a late word is dropped" {
  // The 7 is dropped first. Without the h too, the rest would be heard as the rival.
  (rival, meaning) = each(
    ("a_ba_cadaeafagahaiaj", "other"),
    ("x_ab_ac_ad_aeafagahaiaj", "other"),
    ("x_ab_ac_ad_zq", "ae af ag ah ai aj"),
  )

  var project = Project()
  project.add("ab_7_ac_ad_ae_af_ag_ah_ai_h_aj {rival}")
  vocabulary = Vocabulary(project, Lexicon([("zq", meaning)]))
  phrase = (try vocabulary.suggest("ab_7_ac_ad_ae_af_ag_ah_ai_h_aj")).phrase
  expect phrase.words().has("h")
}

test "a long run of data gets a short phrase if it has a rare word" {
  blob = "a_b_".repeat(500)
  expect suggested("{blob}marker_{blob} {blob}") == "marker"
}

test "long identifiers that only differ in length are said in full" {
  expect suggested("{"a_".repeat(500)} {"a_".repeat(501)}") == "a ".repeat(500).trim()
}

test "a long run of digits gets its phrase quickly" {
  expect suggested("a{"0".repeat(100_000)}b a_b x0") == "a {"zero ".repeat(100_000)}b"
}

test "phrases lead back in any text" (files: List<Text>) {
  expect_all_lead_back(vocabulary_of(files))
}

type Entry = Text where it.size <= 40
type Pairs = List<(Entry, Entry)> where it.size <= 8
type Group = List<Entry> where it.size <= 8
type Groups = List<Group> where it.size <= 8

test "phrases lead back with any lists" (
  source: Entry,
  abbreviations: Pairs,
  sound_alikes: Groups,
) {
  // The x keeps an entry from being blank.
  pairs = abbreviations.map(((short, expansion)) => ("{short}x", "x{expansion}"))
  groups = sound_alikes.map(group => group.map(word => "{word}x"))
  var project = Project()
  project.add(source)
  for (short, expansion) in pairs { project.add("{short} {expansion} {short}_{source}") }
  for group in groups { project.add("{group.join(" ")} {group.join("_")}") }
  expect_all_lead_back(Vocabulary(project, Lexicon(pairs, groups)))
}

test "a long entry in a list doesn't slow down a long phrase" {
  digits = "5".repeat(3353)
  var project = Project()
  project.add("x_{digits} x_{digits}_y y")
  expect_all_lead_back(Vocabulary(project, Lexicon([], [["{digits}x", "a".repeat(1601)]])))
}

test "phrases lead back for letters whose case or form is unusual" {
  letters: [Str] = [
    "A",
    "a",
    "İ",
    "ı",
    "ẞ",
    "ς",
    "ǅ",
    "ℂ",
    "K",
    "Ꭰ",
    "ꭰ",
    "Ⅷ",
    "ᾼ",
    "\u{345}",
    "\u{30c}",
    "J",
    "ᄀ",
    "ᅡ",
    "ʹ",
    "٣",
    "1",
  ]

  first = each(letters)
  source = letters.flat_map(second => letters.map(third => "_{first}{second}{third}")).join(" ")
  expect_all_lead_back(vocabulary_of([source]))
}

test "a phrase leads back when another mark comes between a letter and its own" {
  expect_all_lead_back(vocabulary_of(["\u{1fb3}\u{304}"]))
}

test "a vocabulary of 2^17 nearly identical names is built quickly" {
  names = List.filled_by(1 << 17, n => {
    List.filled_by(17, k => if ((n >> k) & 1) == 0 { "on" } else { "off" }).join("_")
  })

  expect vocabulary_of([names.join(" ")]).hear(names[99]) == :one(names[99])
}
