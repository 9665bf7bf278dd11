// Times rounds of editing on every file below the folders that it's given, and then checks all of
// the vocabulary against one that's built afresh. It fails if they differ.

import io
import random { Rng }
import speakable { Cursor, Lexicon, Project, Scan, Vocabulary }
import ./lists

const round_count = 5000
const renames_per_round = 5
const suggestions_per_round = 50

const common_words: [Str] = ["get", "type", "value", "size", "buf", "buffer", "write", "right", "2"]

// The files of about 20 KB, which are the ones that get edited, by their numbers.
type Sources = Map<Size, List<u8>>

fn built(paths: [Path], edited: Sources) -> Vocabulary {
  var project = Project()
  for file, path in paths {
    if edited.get(file) is some(source) { project.add(source) } else { project.add(io.read(path)) }
  }

  Vocabulary(project, Lexicon(lists.abbreviations(), lists.sound_alikes()))
}

fn any_names(edit rng: Rng, source: [u8], count: Size) -> List<Text> {
  scan = Scan(source)
  spans = scan.identifiers().list()
  List.filled_by(count, _ => copy scan.spelling(spans[rng.below(spans.size)]))
}

// Half of the new names sound like the old one, and the others have a word more.
fn renamed(edit rng: Rng, name: Str) -> Text {
  match rng.below(4) {
    0 => "_{name.replace("_", "").lower_ascii()}"
    1 => "{name}_"
    else => "{name}_{common_words[rng.below(common_words.size)]}"
  }
}

fn with_renames(edit rng: Rng, source: [u8]) -> List<u8> {
  names = any_names(edit rng, source, renames_per_round)
  new_names = Map.of(names, name => (copy name, renamed(edit rng, name)))
  scan = Scan(source)
  var edited = List<u8>(), done = 0
  for span in scan.identifiers() {
    new_name = new_names.get(scan.spelling(span)) else continue
    edited.extend(source[done..span.start])
    edited.extend(new_name)
    done = span.end
  }

  edited + source[done..]
}

// Each edit undoes the file's last one, so about as many names leave as enter.
fn edit_in_rounds(edit vocabulary: Vocabulary, edit sources: Sources) {
  originals = copy sources
  var rng = random.new(1), times = List<Duration>(), entered = 0, left = 0
  for round in 0..round_count {
    file = sources.key_at(rng.below(sources.size))
    source = with_renames(edit rng, originals[file])
    names = any_names(edit rng, source, suggestions_per_round)
    phrase = if round % 2 == 0 { names[0][..] } else { common_words[round % common_words.size] }

    start = Clock.monotonic()
    change = vocabulary.replace(file, source)
    _ = vocabulary.hear(phrase, Cursor { file, offset: 10_000 })
    for name in names {
      _ = vocabulary.suggest(name) else panic("it came from the file")
    }

    times.push(Clock.monotonic() - start)

    entered += change.entered.size
    left += change.left.size
    sources[file] = source
  }

  times.sort()
  Console.print("{round_count} edits to {sources.size} files: {entered} entered, {left} left")
  Log.line("mean: {times.sum(time => time.micros()) / round_count} us")
  Log.line("median: {times[round_count / 2].micros()} us")
  Log.line("slowest: {times[round_count - 1].ms()} ms")
  Log.line("rounds over 100 ms: {times.count(time => time > 100ms)}")
}

fn count_differences(edited: Vocabulary, fresh: Vocabulary, files: [Size]) -> Int {
  identifiers = fresh.project.identifiers()
  start = Clock.monotonic()
  var count = identifiers.count(name => edited.suggest(name) != fresh.suggest(name))
  Log.line("every suggestion: {(Clock.monotonic() - start).ms()} ms")

  count += Int(edited.project.identifiers().sorted() != identifiers.sorted())
  for i, name in identifiers {
    cursor = Cursor { file: files[i % files.size], offset: i % 20_000 }
    phrase = if i % 100 == 0 { name.cut('_').0 } else { name }
    count += Int(edited.hear(phrase, cursor) != fresh.hear(phrase, cursor))
  }

  count
}

fn main() -> u8 {
  var paths = List<Path>(), sources = Sources()
  for folder in Env.args() {
    for entry in io.walk("{folder}", _ => true) {
      if entry.stat.kind is not :file { continue }
      if 15_000 <= entry.stat.size <= 25_000 { sources[paths.size] = io.read(entry.path) }
      paths.push(entry.path)
    }
  }

  sources.retain((_, source) => Scan(source).identifiers().count() > 0)
  if sources.is_empty() {
    Log.line("there's no source file of about 20 KB")
    return 1
  }

  var vocabulary = built(paths, sources)
  edit_in_rounds(edit vocabulary, edit sources)
  differences = count_differences(vocabulary, built(paths, sources), sources.keys())
  Console.print("{differences} differences from a fresh start")
  if differences == 0 { 0 } else { 1 }
}
