# speakable
A Stet package for programming by voice. It splits a project's identifiers into words, finds a short
phrase for each, and turns a heard phrase back into an identifier or a numbered choice. You can say
"parse header" for `parseHTTPHeader_v2`.

Add it to a program with `stet add PATH/TO/speakable voice/speakable`.

```stet
import voice/speakable { Cursor, Lexicon, Project, Vocabulary }

fn main() {
  var project = Project()
  file = project.add("parseHTTPHeader_v2(read_buf); parseBody(rightIndex); writeHeader(writeIndex)")
  lexicon = Lexicon(abbreviations: [("buf", "buffer")], sound_alikes: [["right", "write"]])
  vocabulary = Vocabulary(project, lexicon)

  if vocabulary.suggest("parseHTTPHeader_v2") is some(suggestion) {
    Console.print(suggestion.phrase)  // parse header
  }

  for phrase in ["read buffer", "right index"] {
    match vocabulary.hear(phrase, Cursor { file, offset: 70 }) {
      :nothing => Console.print("no match")
      :one(identifier) => Console.print(identifier)  // read_buf
      :choice(options) => for option in options {
        Console.print("{option.number}. {option.identifier}")  // 1. writeIndex, 2. rightIndex
      }
    }
  }
}
```

| Call | What it does |
|-|-|
| `split(identifier)` | Returns its pieces: `parse`, `HTTP`, `Header`, `_`, `v`, `2`. |
| `Scan(source)` | Scans any bytes. `identifiers()` goes through their spans, and `spelling(span)` and `pieces(span)` read one. |
| `Lexicon(abbreviations, sound_alikes)` | Prepares your lists. It fails with `BlankEntry` if an entry has no letters or digits. |
| `project.add(source)` | Scans a file, and returns its number for a `Cursor`. `identifiers()` lists all that were found. |
| `Vocabulary(project, lexicon)` | Builds the vocabulary. It's a snapshot, so build another after the files change. |
| `vocabulary.hear(phrase, cursor)` | Returns nothing, one identifier or a choice. The cursor is a byte offset, and is optional. |
| `vocabulary.suggest(identifier)` | Returns a phrase, and whether a number has to be picked after it. |

## How a phrase is heard
- Say all of an identifier's words, or some of them in order. Saying them all wins, so "parse" picks
  `parse` even if there's a `parse_header`.
- Case and punctuation don't matter, and you can spell a word out: "h t t p".
- Words can be run together, as in "filename" for `file_name`, unless one of them needs a list. So
  "user name" finds `usr_name`, and "username" doesn't.
- The lists work inside an identifier's word too, so "string length" finds `strlen`. English numbers
  are built in.
- Identifiers that sound alike always come as a choice, even for a phrase that only matches one of
  them. They sound alike if they have the same letters (`fileName`, `filename`), differ by
  sound-alikes (`rightIndex`, `writeIndex`), or do either once abbreviations are read out (`buf`,
  `buffer`). They also do if saying all of one finds the other (`copyWrite`, `copyright`).
- An abbreviation with several meanings is heard as any of them. It's read out as its first, and
  only that one makes identifiers sound alike.

NOTES.md has the finer rules.

## The demo
    $ stet build demo/main.stet -o tmp/demo
    $ tmp/demo demo/sample.c
    int                      int
    parseHTTPHeader_v2       parse header
    ...
    $ tmp/demo demo/sample.c --say "right index" --at 100
    1. writeIndex
    2. rightIndex

## Speed
The scanner makes masks of capitals, lowercase letters, digits and underscores for 64 bytes at a
time, and only decodes the blocks that aren't ASCII. Adding files and building use every core, and
the answers don't depend on how many there are. Building also works out nearly all of the
suggestions, and searches for each once, so asking for one, or hearing one, is a lookup.

These times are from bench/main.stet, which takes folders of source. It ran on a shared Xeon with
AVX-512, where they vary by half. The project is 7,900 C and C++ headers (114 MB, with 391,000
identifiers), and each list has about 200 entries.

| Cores | Adding the files | Building | Every suggestion | Hearing 400,000 phrases | Peak memory |
|-:|-:|-:|-:|-:|-:|
| 4 | 0.2 s | 0.55 s | 0.07 s | 0.7 s | 143 MB |
| 1 | 0.3 s | 1.9 s | 0.07 s | 0.7 s | 141 MB |

A project of one line takes 0.2 ms to build. Building has a budget for suggestions, and leaves very
long identifiers, and any that the budget doesn't reach, until they're asked for. Large sets of
nearly identical names use it up. In a table of random hex strings, a suggestion then takes 0.1 to
0.2 ms.

Source that's made to be slow can still take quadratic time:

| Input | What's slow |
|-|-|
| 60,000 names (2 MB) that were chosen to hash alike | Adding and building take 6 s |
| 16,000 names that each have a different mix of 14 sound-alikes, and their own ending | Building takes 3 s |

## What's proved
`stet prove --list-claims` lists the claims. Those about results cover the calls that return. They
all rest on the libraries that come with Stet, such as its Unicode tables.

**Splitting**
- An identifier's pieces rejoin to its exact spelling.
- For any bytes, `Scan` and `split` find the same identifiers and pieces as a plain version that
  goes a byte at a time (core/plain_scan.stet). `project.add` scans a large file in parts, and that
  it then keeps just those identifiers is only tested.

**Adding files and lists**
- `project.add` numbers the files in order, and never loses or changes an earlier identifier.
- `Lexicon` fails just if an entry has no words. Finding its words is only tested.

**Hearing.** Here a *match* is an identifier that the search (`Index.search`) finds for a phrase, or
one in the same group of sound-alikes. That the search finds the right ones is only tested.
- `hear` offers every match and nothing else. Each comes once, and is one of the project's
  identifiers.
- A phrase that's answered from the table of suggestions gets what the search would have given.
- A choice has at least two options, is numbered from 1, and is in order of the distances that it
  shows. Measuring those, and the order of ties, are only tested.
- If two identifiers have the same letters, or sound alike word for word, `hear` offers both or
  neither. core/plain_sounds.stet says just when, given their words, and the entries of a listed
  group are proved to get one sound. Turning an identifier or an entry into words, and reading the
  abbreviations, are only tested. So is finding the pairs that are cut into words differently
  (`copyWrite`, `copyright`), and that identifiers which don't sound alike are kept apart.

**Suggesting**
- `suggest` returns none just for an identifier that isn't in the project.
- Hearing a phrase that it returns offers that identifier, wherever the cursor is, and gives a choice
  just when `needs_choice` is true. The search agrees, whether or not the phrase is in the table.
  This holds because each phrase is checked by a search, during the build or in the call, and
  `suggest` panics if that misses the identifier. That it never misses is only tested.

**Bad input**
- Every loop in the package ends. That sets no limit on how long a call takes.
- No index, sum, shift or conversion in the package can fail, whatever the bytes, phrases, lists and
  cursors are.
- `split` and `Scan(source)` never panic, and `hear` can only do so for the first two reasons below.

`stet add` doesn't run the proofs, and still counts 3 guards and 7 loops. `stet prove` leaves
none, and an importer can repeat that with `stet prove deps`.

## What's checked at run time
These are the package's only panics.

| It panics if | In |
|-|-|
| A project, a list or a phrase has about 2^31 different names, uses or words | `Lexicon`, `add`, `Vocabulary`, `hear`, `suggest` |
| A word has a control character, which would be a bug here | `Lexicon`, `Vocabulary`, `hear`, `suggest` |
| An index's keys weren't sorted, which would be a bug here | `Lexicon`, `Vocabulary` |
| A phrase doesn't lead back, which would be a bug here | `suggest` |
| You made a span that's out of range, or isn't valid UTF-8 | `spelling`, `pieces` |

## What's tested
- The scanner's identifiers and splits match a second plain version's, on short mixes of each kind of
  character around a block's edge, and on random bytes.
- A file that's scanned in parts has the identifiers and uses that one scan finds.
- Hearing matches a plain version that tries every spelling, on random projects.
- Whole answers, with their order and distances, and the exact suggestions match a plain vocabulary
  that has no indexes. That's on real C, and on random projects, lists, phrases and cursors, some
  with odd letters and control characters.
- Every identifier gets a phrase that leads back, in those projects, with random lists, for every
  Unicode character, for accented letters with a further mark, and in a project of 50,000
  identifiers.
- Two random ways to write the same speech are offered together, if one of them shows all its words.
- Each number below 2,500, said one or two digits at a time, finds that number and no other.
- The work of a suggestion grows no faster than its identifier, for long runs of each kind of word.
  Nor does the work of preparing them grow faster than a project of nearly identical names.
- An accented letter sounds the same as one character or as several.
- Megabytes of junk, and phrases of 200,000 words, get an answer.
- slow/importer.sh, which is run by hand, adds the package to a new program and runs the example.
