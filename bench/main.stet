// Times a voice tool's work on every file below the folders that it's given. The times go to
// standard error. Standard output has counts and a digest of the answers, for comparing builds.

import io
import random { Rng }
import speakable { Answer, Cursor, Lexicon, Project, Vocabulary }
import ./lists

const phrase_count = 400_000
const most_words = 5

const common_words: [Str] = [
  "get", "set", "type", "value", "name", "size", "index", "buffer", "length", "string", "count",
  "data", "file", "error", "result", "read", "write", "list", "node", "context", "pointer", "flags",
  "key", "next", "end", "create", "free", "state", "mask", "number", "function", "register",
]

fn report(time: Duration, step: LogLine) { Log.line("{step}: {time.ms()} ms") }

// Returns the project, and the size of each file. Reading the files isn't timed.
fn add_files() -> (Project, List<Size>) {
  var project = Project(), sizes = List<Size>(), time = 0s
  for folder in Env.args() {
    for entry in io.walk("{folder}", _ => true) {
      if entry.stat.kind is not :file { continue }
      source = io.read(entry.path)
      start = Clock.monotonic()
      project.add(source)
      time += Clock.monotonic() - start
      sizes.push(source.size)
    }
  }

  report(time, "add")
  (project, sizes)
}

// Lines of text in one buffer, so that the benchmark's own memory stays small.
type Lines { text: Text = "", ends: List<u32> = [0] }

fn Lines.push(edit self, line: Str) {
  @text.add(line)
  @ends.push(u32(@text.size))
}

fn Lines.at(self, i: Int) -> Str { @text[Int(@ends[i])..Int(@ends[i + 1])] }

fn words_of(identifier: Str) -> List<Text> {
  speakable.split(identifier).filter(piece => piece[0] != '_').map(word => word.lower_ascii())
}

// Of ten phrases, four are suggestions, two say all of an identifier, two leave some of its words
// out, one is a common word and one matches nothing.
fn any_phrase(edit rng: Rng, kind: Int, identifiers: [Str], suggested: Lines) -> Text {
  loop {
    id = rng.below(identifiers.size)
    var words = words_of(identifiers[id])
    match kind {
      0..=3 => words = suggested.at(id).words().map(word => copy word)
      4 | 5 => {}
      6 | 7 => if words.size > 1 {
        kept = 1 + rng.below(min(words.size - 1, most_words))
        while words.size > kept { words.remove(rng.below(words.size)) }
      }
      8 => words = [common_words[rng.below(common_words.size)]]
      else => {
        words.truncate(most_words - 1)
        words.insert(rng.below(words.size + 1), "marmalade")
      }
    }

    if 1 <= words.size <= most_words { return words.join(" ") }
  }
}

fn mix(digest: u64, n: u64) -> u64 { (digest.rotate_left(5) ^ n) *% 0x9e37_79b9_7f4a_7c15 }

fn mix_text(digest: u64, text: Str) -> u64 {
  ends = text.bytes.load_le64_padded() ^ (text.bytes.last_items(8).load_le64_padded() *% 3)
  mix(digest, ends +% u64(text.size))
}

data Tally { ones: Int = 0, choices: Int = 0, options: Int = 0, digest: u64 = 0 }

fn Tally.add(edit self, answer: Answer) {
  match answer {
    :nothing => @digest = mix(@digest, 1)
    :one(identifier) => {
      @ones += 1
      @digest = mix_text(@digest, identifier)
    }
    :choice(options) => {
      @choices += 1
      @options += options.size
      for option in options {
        @digest = mix_text(@digest +% u64.wrap(option.distance else -1), option.identifier)
      }
    }
  }
}

// Hears each phrase with the cursor in a random file, and returns how long that took.
fn hear_all(
  vocabulary: Vocabulary,
  phrases: Lines,
  sizes: [Size],
  first_rng: Rng,
  prefer_file: Bool,
) -> Duration {
  start = Clock.monotonic()
  var rng = copy first_rng, tally = Tally {}
  for i in 0..phrase_count {
    file = rng.below(sizes.size)
    cursor = Cursor { file, offset: rng.below(sizes[file] + 1) }
    tally.add(vocabulary.hear(phrases.at(i), cursor, prefer_file))
  }

  time = Clock.monotonic() - start
  Console.print("heard {tally.ones} alone, {tally.options} in {tally.choices} choices")
  Console.print(tally.digest.hex(16))
  time
}

fn main() {
  (project, sizes) = add_files()
  Console.print("{sizes.size} files, {sizes.sum()} bytes, {project.size()} identifiers")
  if project.size() == 0 { return }

  var start = Clock.monotonic()
  vocabulary = Vocabulary(project, Lexicon(lists.abbreviations(), lists.sound_alikes()))
  report(Clock.monotonic() - start, "build")

  start = Clock.monotonic()
  identifiers = vocabulary.project.identifiers()
  var suggested = Lines {}, choice_count = 0, digest: u64 = 0
  for identifier in identifiers {
    suggestion = vocabulary.suggest(identifier) else panic("it came from the project")
    suggested.push(suggestion.phrase)
    choice_count += Int(suggestion.needs_choice)
    digest = mix_text(digest +% u64(Int(suggestion.needs_choice)), suggestion.phrase)
  }

  report(Clock.monotonic() - start, "suggest")
  Console.print("suggested {suggested.text.size} bytes, {choice_count} choices, {digest.hex(16)}")

  var rng = random.new(1), phrases = Lines {}
  for i in 0..phrase_count {
    phrases.push(any_phrase(edit rng, i % 10, identifiers, suggested))
  }

  report(hear_all(vocabulary, phrases, sizes, rng, prefer_file: false), "hear")
  report(hear_all(vocabulary, phrases, sizes, rng, prefer_file: true), "hear, preferring the file")
}
