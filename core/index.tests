import ./lexicon { Lexicon }
import ./texts { Texts }

// Returns the work of suggesting a name that repeats `run`, among short ones that share its words.
fn effort_for(before: Str, run: Str, after: Str, count: Int) -> Int {
  var identifiers = Texts(), trial = Trial()
  for middle in [run.repeat(count), copy run, copy "_"] {
    identifiers.push(before + middle + after)
  }

  index = Index(Wording(identifiers, Lexicon([("eof", "end of file")], [["two", "to"]])))
  phrase = index.shorten(0, edit trial)
  shortening = trial.effort()
  expect index.outcome_of(0, phrase, edit trial) is not :lost
  shortening + trial.effort()
}

test "the work of a suggestion grows no faster than its identifier" {
  before = each("_", "a", "a_0_")
  run = each("0", "20", "207", "a", "a_", "aB", "a0", "0_", "eof_", "to_", "é_")
  after = each("", "b", "_0", "_a_b")
  expect effort_for(before, run, after, 800) <= 5 * effort_for(before, run, after, 200)
}

test "a phrase with 2^17 spellings that are all in the project is found quickly" {
  var identifiers = Texts()
  for n in 0..1 << 17 {
    identifiers.push(
      List.filled_by(17, k => if ((n >> k) & 1) == 0 { "_2" } else { "_two" }).join("")
    )
  }

  index = Index(Wording(identifiers, Lexicon()))
  expect index.groups.members_of(index.search("two ".repeat(17)).groups).size == identifiers.size()
}

fn index_of(names: [Str]) -> Index {
  var identifiers = Texts()
  for name in names { identifiers.push(name) }
  Index(Wording(identifiers, Lexicon([("db", "database")])))
}

test "a search says whether the phrase has all of a name's words" {
  index = index_of(["parse_body", "parse_header", "db"])
  expect index.search("parse") == Found { groups: [0, 1], is_said_in_full: false }
  expect index.search("parse body") == Found { groups: [0], is_said_in_full: true }
  expect index.search("database") == Found { groups: [2], is_said_in_full: true }
  expect index.search("footer") == Found { groups: [], is_said_in_full: false }
}

test "a phrase that a preference could narrow doesn't lead back" {
  index = index_of(["parse_body", "parse_header"])
  var trial = Trial()
  expect index.outcome_of(0, "body", edit trial) is :picks_out
  expect index.outcome_of(0, "parse", edit trial) is :lost
}

test "with the name that's said in full hidden, a phrase finds those that it says in part" {
  index = index_of(["parse", "parse_body", "parse_header", "parse_end"])
  var memory = Memory()
  expect index.search_wholes(Set(), "parse", edit memory) == [0]
  expect index.search_wholes(Set.of([0, 2]), "parse", edit memory) == []
  expect index.search_parts(Set.of([0, 2]), expected: none, edit memory) == [1, 3]
  expect index.search_parts(Set.of([0]), expected: [1], edit memory).size == 2
}

fn owner_count(text: Str) -> u32 {
  index_of(["file_name", "filename_file_name", "data_base", "name_name"]).owner_count(text)
}

test owner_count {
  "name"     => 3
  "filename" => 2
  "database" => 1
  "namename" => 1
  "other"    => 0
}
