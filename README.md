# speakable
A Stet package for programming by voice. It splits a project's identifiers into words, finds a short
phrase for each, and turns a heard phrase back into an identifier or a numbered choice. You can say
"parse header" for `parseHTTPHeader_v2`.

Add it to a program with `stet add PATH/TO/speakable voice/speakable`.

```stet
import voice/speakable { Cursor, Lexicon, Project, Vocabulary }

fn main() {
  var project = Project()
  file = project.add("parseHTTPHeader_v2(read_buf); parseBody(rightIndex); writeHeader(writeIndex)")
  lexicon = Lexicon(abbreviations: [("buf", "buffer")], sound_alikes: [["right", "write"]])
  vocabulary = Vocabulary(project, lexicon)

  if vocabulary.suggest("parseHTTPHeader_v2") is some(suggestion) {
    Console.print(suggestion.phrase)  // parse header
  }

  for phrase in ["read buffer", "right index"] {
    match vocabulary.hear(phrase, Cursor { file, offset: 70 }) {
      :nothing => Console.print("no match")
      :one(identifier) => Console.print(identifier)  // read_buf
      :choice(options) => for option in options {
        Console.print("{option.number}. {option.identifier}")  // 1. writeIndex, 2. rightIndex
      }
    }
  }
}
```

| Call | What it does |
|-|-|
| `split(identifier)` | Returns its pieces: `parse`, `HTTP`, `Header`, `_`, `v`, `2`. |
| `Scan(source)` | Scans any bytes. `identifiers()` goes through their spans, and `spelling(span)` and `pieces(span)` read one. |
| `Lexicon(abbreviations, sound_alikes)` | Prepares your lists. It fails with `BlankEntry` if an entry has no letters or digits. |
| `project.add(source)` | Scans a file, and returns its number for a `Cursor`. `identifiers()` lists all that were found. |
| `Vocabulary(project, lexicon)` | Builds the vocabulary. It's a snapshot, so build another after the files change. |
| `vocabulary.hear(phrase, cursor)` | Returns nothing, one identifier or a choice. The cursor is a byte offset, and is optional. |
| `vocabulary.suggest(identifier)` | Returns a phrase, and whether a number has to be picked after it. |

## How a phrase is heard
- Say all of an identifier's words, or some of them in order. Saying them all wins, so "parse" picks
  `parse` even if there's a `parse_header`.
- Case, punctuation and spacing don't matter, and you can spell a word out: "h t t p".
- The lists work inside a word too, so "string length" finds `strlen`. English numbers are built in.
- Identifiers that sound alike always come as a choice, even for a phrase that only matches one of
  them. They sound alike if they have the same letters (`fileName`, `filename`), differ by
  sound-alikes (`rightIndex`, `writeIndex`), or do either once abbreviations are read out (`buf`,
  `buffer`). An abbreviation with several meanings is read out as its first, and heard as any.

NOTES.md has the finer rules.

## The demo
    $ stet build demo/main.stet -o tmp/demo
    $ tmp/demo demo/sample.c
    int                      int
    parseHTTPHeader_v2       parse header
    ...
    $ tmp/demo demo/sample.c --say "right index" --at 100
    1. writeIndex
    2. rightIndex

## Speed
The scanner makes masks of capitals, lowercase letters, digits and underscores for 64 bytes at a
time, and only decodes the blocks that aren't ASCII. Adding files and building use every core, and
the answers don't depend on how many there are. Building also works out nearly all of the
suggestions, so asking for one, or hearing one, is a lookup.

These times are from bench/main.stet, which takes folders of source. It ran on a shared Xeon with
AVX-512, where they vary by half. The project is 7,900 C and C++ headers (114 MB, with 391,000
identifiers), and each list has about 200 entries.

| Cores | Adding the files | Building | Every suggestion | Hearing 400,000 phrases | Peak memory |
|-:|-:|-:|-:|-:|-:|
| 4 | 0.23 s | 0.5 s | 0.04 s | 0.65 s | 143 MB |
| 1 | 0.57 s | 2.6 s | 0.09 s | 0.7 s | 139 MB |

A project of one line takes 0.2 ms to build. Building has a budget, so it leaves very long
identifiers, and large sets of nearly identical ones, until their suggestions are asked for. In a
table of random hex strings, those take 0.1 to 0.2 ms each.

## What's proved
The proofs cover calls that return. That no call panics is only tested.
- An identifier's pieces rejoin to its exact spelling.
- A group of sound-alike identifiers is offered whole, as a choice, or not at all. Putting the right
  identifiers in a group is only tested.
- A choice is numbered from 1, has just the matches, and is in order of distance from the cursor.
  Finding the matches and measuring the distances are only tested.
- Given a block's masks, the scanner leaves out exactly the runs that begin with a digit.

That a suggested phrase leads back to its identifier isn't proved. Each one's words are tried when
it's worked out, and `suggest` would panic rather than return one that failed. That `hear` then
gives the same result for its text is only tested.

## What's tested
- The scanner's identifiers and splits match a plain version's, on short mixes of each kind of
  character around a block's edge, and on random bytes.
- Hearing matches a plain version that tries every spelling, on random projects.
- Whole answers, with their order and distances, and the exact suggestions match a plain vocabulary
  that has no indexes, on real C and on random projects and lists.
- Every identifier gets a phrase that leads back, in those projects, with random lists, for every
  Unicode character, and in a project of 50,000 identifiers.
