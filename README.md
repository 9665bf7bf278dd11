# speakable
A Stet package for programming by voice. It splits a project's identifiers into words, finds a short
phrase for each, and turns a heard phrase back into an identifier or a numbered choice. You can say
"parse header" for `parseHTTPHeader_v2`.

Add it to a program with `stet add PATH/TO/speakable voice/speakable`. **Your program's first
build will be slow.** It can take three minutes, and the next takes about a second.

```stet
import voice/speakable { Cursor, Lexicon, Project, Vocabulary }

fn main() {
  var project = Project()
  file = project.add("parseHTTPHeader_v2(read_buf); parseBody(rightIndex); writeHeader(writeIndex)")
  lexicon = Lexicon(abbreviations: [("buf", "buffer")], sound_alikes: [["right", "write"]])
  var vocabulary = Vocabulary(project, lexicon)

  if vocabulary.suggest("parseHTTPHeader_v2") is some(suggestion) {
    Console.print(suggestion.phrase)  // parse header
  }

  for phrase in ["read buffer", "right index"] {
    match vocabulary.hear(phrase, Cursor { file, offset: 70 }) {
      :nothing => Console.print("no match")
      :one(identifier) => Console.print(identifier)  // read_buf
      :choice(options) => for option in options {
        Console.print("{option.number}. {option.identifier}")  // 1. writeIndex, 2. rightIndex
      }
    }
  }

  change = vocabulary.replace(file, "parseBody(read_buf); parseFooter(rightIndex, writeIndex)")
  Console.print("entered: {change.entered.join(" ")}")  // parseFooter
  Console.print("left: {change.left.join(" ")}")  // parseHTTPHeader_v2 writeHeader
}
```

| Call | What it does |
|-|-|
| `split(identifier)` | Returns its pieces: `parse`, `HTTP`, `Header`, `_`, `v`, `2`. |
| `Scan(source)` | Scans any bytes. `identifiers()` goes through their spans, and `spelling(span)` and `pieces(span)` read one. |
| `Lexicon(abbreviations, sound_alikes)` | Prepares your lists. It fails with `BlankEntry` if an entry has no letters or digits. |
| `project.add(source)` | Scans a file, and returns its number for a `Cursor`. `identifiers()` lists all that were found. |
| `Vocabulary(project, lexicon)` | Builds the vocabulary. `vocabulary.project` always has its current identifiers. |
| `vocabulary.hear(phrase, cursor)` | Returns nothing, one identifier or a choice. The cursor is a byte offset, and is optional. |
| `vocabulary.hear(phrase, cursor, prefer_file: true)` | The same, but for part of a name it prefers those in the cursor's file. |
| `vocabulary.suggest(identifier)` | Returns a phrase, and whether a number has to be picked after it. |
| `vocabulary.add(source)` | Adds a file, which gets the next number. It returns a `Change`, whose `file` is that number. |
| `vocabulary.replace(file, source)` | Replaces all of a file's text, and returns a `Change`. |
| `vocabulary.remove(file)` | Removes a file, and returns a `Change`. The number is never given out again. |

## Keeping it up to date
A `Change` lists the identifiers that `entered` the project and those that `left` it, each in byte
order. `replace` and `remove` fail with `UnknownFile`, and change nothing, if the file was never
added or has been removed.

After any changes, the answers and suggestions are those of a vocabulary that was built afresh. So
an edit can change the suggestion for a name that's in neither list. To load many files at the
start, add them to a `Project`, which is much quicker than adding each to a vocabulary.

## How a phrase is heard
- Say all of an identifier's words, or some of them in order. Saying them all wins, so "parse" picks
  `parse` even if there's a `parse_header`.
- Case and punctuation don't matter, and you can spell a word out: "h t t p".
- Words can be run together, as in "filename" for `file_name`, unless one of them needs a list. So
  "user name" finds `usr_name`, and "username" doesn't.
- The lists work inside an identifier's word too, so "string length" finds `strlen`. English numbers
  are built in.
- Say a number in digits, by name up to 99, or one or two digits at a time. That goes for one in an
  abbreviation's meaning too, however it's listed. So if `b64` is "base64", then "base sixty four"
  and "base six four" both find it.
- Identifiers that sound alike always come as a choice, even for a phrase that only matches one of
  them. They sound alike if they have the same letters (`fileName`, `filename`), differ by
  sound-alikes (`rightIndex`, `writeIndex`), or do either once abbreviations are read out (`buf`,
  `buffer`). They also do if saying all of one finds the other (`copyWrite`, `copyright`).
- An abbreviation with several meanings is heard as any of them. It's read out as its first, and
  only that one makes identifiers sound alike.
- List each plural acronym that you use as an abbreviation, as in `("URLs", "urls")`. Otherwise
  `parseURLs` splits as `parse`, `UR`, `Ls`, and its suggestion can be "ur".

NOTES.md has the finer rules.

## Numbers in a suggestion
A recognizer may write two numbers as one, so a suggestion never puts two side by side by leaving
out the words between them. `matrix2x4` can be "matrix two x four", but not "matrix two four". A
number counts in digits or by name, in the identifier or in an abbreviation's meaning.

**Numbers that are side by side in the identifier are still said so, and if your recognizer joins
them, you may get nothing or another name.** "Mode 24" does find `mode_2_4`. But a joined number
isn't found if:
- one of its parts is written by name or is in a meaning, as in `mode_two_four`
- joining loses a digit, as when "twenty four" for `mode_20_4` arrives as "24"
- it has three or more parts and the phrase leaves words out, as in "mode 124" for `set_mode_1_2_4`

## Preferring the cursor's file
Pass `prefer_file: true` to `hear`, and a phrase that only says parts of names matches just those
that the cursor's file uses, anywhere in its current text. So "parse" gives `parse_header` straight
away if your file has that, and `parse_body` is only in another. If your file has several, you get a
shorter choice, which is numbered and ordered as usual.
- You get the usual answer if the file uses none of the names, or there's no cursor, or its file is
  unknown or removed.
- Saying all of a name's words still wins, whichever file has it, and gets the usual answer.
- **Sound-alikes still come together.** If your file has `rightIndex`, and others have `writeIndex`
  and `leftIndex`, then "index" offers `rightIndex` and then `writeIndex`.
- Suggestions are the same, and so is what you get by saying one.

## The demo
    $ stet build demo/main.stet -o tmp/demo
    $ tmp/demo demo/sample.c
    int                      int
    parseHTTPHeader_v2       parse header
    ...
    $ tmp/demo demo/sample.c --say "right index" --at 100
    1. writeIndex
    2. rightIndex

The cursor is in the first file, and `--prefer-file` turns on the preference for it.

    $ echo 'parse_footer(x)' > tmp/mine.c
    $ tmp/demo tmp/mine.c demo/sample.c --say parse --prefer-file
    parse_footer

## Speed
The scanner makes masks of capitals, lowercase letters, digits and underscores for 64 bytes at a
time, and only decodes the blocks that aren't ASCII. Adding files and building use every core, and
the answers don't depend on how many there are. Building also works out nearly all of the
suggestions, and searches for each once, so asking for one, or hearing one, is a lookup until an
identifier enters or leaves.

These times are from bench/main.stet, which takes folders of source. It ran on a shared Xeon with
AVX-512, where they vary by half. The project is 7,900 C and C++ headers (114 MB, with 391,000
identifiers), and each list has about 200 entries.

| Cores | Adding the files | Building | Every suggestion | Hearing 400,000 phrases | Peak memory |
|-:|-:|-:|-:|-:|-:|
| 4 | 0.2 s | 0.75 s | 0.07 s | 0.8 s | 153 MB |
| 1 | 0.3 s | 2.2 s | 0.07 s | 0.7 s | 149 MB |

Hearing takes about as long with the cursor's file preferred.

A project of one line takes 0.2 ms to build. Building has a budget for suggestions, and leaves very
long identifiers, and any that the budget doesn't reach, until they're asked for. Large sets of
nearly identical names use it up. Among 50,000 random hex digests, a suggestion then takes 0.5 ms.

**Editing.** bench/editing.stet makes 5,000 edits to 856 of the same files. Each round replaces a
file of about 20 KB with one that gains about three names and loses two or three, hears a phrase,
and asks for 50 suggestions.

| Cores | Mean round | Median | Slowest | Rounds over 100 ms |
|-:|-:|-:|-:|-:|
| 4 | 7 ms | 4 ms | 0.95 s | 25 |
| 1 | 10 ms | 4 ms | 2.7 s | 25 |

New names go in a small second index (core/overlay.stet). The slow rounds are those that build the
main one again, which happened about every 400 edits and frees the names that have left, and the
first after each build, which makes tables to find what a new name sounds like. A rebuild briefly
holds both the old index and the new, and the benchmark peaks at 325 MB with a second vocabulary to
compare. Once names have changed, each suggestion is worked out when it's asked for, so asking for
all 391,000 takes about 4 s.

**Encoded data,** such as a notebook's pictures, has names like any other text. These times are for
random base64 on 4 cores.

| Base64 | Identifiers | Building | Every suggestion |
|-:|-:|-:|-:|
| 2 MB | 49,000 | 0.3 s | 1.3 s |
| 4 MB | 98,000 | 0.6 s | 3.4 s |
| 8 MB | 193,000 | 1.3 s | 10 s, or 17 s after a change |
| 16 MB | 385,000 | 2.6 s | 29 s |
| 64 MB | 1,524,000 | 8 s | not measured |

A suggestion takes about 40% longer each time the data doubles. One reason is that a name of only
very short words has to be told from more others.

Source that's made to be slow can still take quadratic time:

| Input | What's slow |
|-|-|
| 60,000 names (2 MB) that were chosen to hash alike | Adding and building take 6 s |
| 16,000 names that each have a different mix of 14 sound-alikes, and their own ending | Building takes 3 s |

## What's proved
`stet prove --list-claims` lists the claims. Those about results cover the calls that return. They
all rest on the libraries that come with Stet, such as its Unicode tables.

**Splitting**
- An identifier's pieces rejoin to its exact spelling.
- For any bytes, `Scan` and `split` find the same identifiers and pieces as a plain version that
  goes a byte at a time (core/plain_scan.stet). `project.add` scans a large file in parts, and that
  it then keeps just those identifiers is only tested.

**Adding files and lists**
- `project.add` numbers the files in order, and never loses or changes an earlier identifier.
- `Lexicon` fails just if an entry has no words. Finding its words is only tested.

**Changing files**
- A change lists exactly the identifiers that entered the project and those that left it, in byte
  order with no repeats. That the project's identifiers are just those in its current texts is only
  tested.
- `replace` and `remove` fail just if the vocabulary doesn't know the file, and then change nothing.
  That a new vocabulary knows each file from `project.add` is only tested.
- `vocabulary.add` gives a file the next number. A file that's known stays known until you remove
  it, and is unknown from then on.
- The rules below hold after any changes too. But it's only tested that a change keeps your lists,
  that the answers and suggestions are then the same as a fresh start's, and that memory stays
  level.

**Hearing.** A phrase's *matches* are the identifiers that the search finds for it, and their
sound-alikes. **That the search finds the right ones is only tested,** and so is telling whether a
phrase says all of a name.
- `hear` offers only the project's identifiers, and each only once.
- Without the preference, it offers every match and nothing else.
- With the preference, it offers just the matches in the cursor's file, and their sound-alikes. It
  offers every match if the file has none, or if the phrase says all of a name. Telling which names
  a file has is only tested.
- A choice has at least two options, is numbered from 1, and is in order of the distances that it
  shows. Measuring those, and the order of ties, are only tested.
- If two identifiers have the same letters, or your list makes them sound alike word for word,
  `hear` offers both or neither, with the preference too. core/plain_sounds.stet has the exact rule.
  These parts are only tested:
  - turning an identifier or a list's entry into words, and reading out abbreviations and numbers
  - finding the pairs that are cut into words differently (`copyWrite`, `copyright`)
  - keeping apart the identifiers that don't sound alike

**Suggesting**
- `suggest` returns none just for an identifier that isn't in the project.
- Pass a suggested phrase to `hear` exactly as it's written, and it offers that identifier, with any
  cursor and with the preference too. You get a choice just when `needs_choice` is true. This
  doesn't cover other ways to write the same speech, such as "sixty four" for "64".
- That rule holds because it's checked on every suggestion: `suggest` panics rather than return a
  phrase that doesn't lead back. That it never has to is only tested, and so is keeping numbers
  apart.
- A suggestion that was worked out during the build is heard just as a search would hear it.

**Bad input**
- Every loop in the package ends. That sets no limit on how long a call takes.
- No index, sum, shift or conversion in the package can fail, whatever the bytes, phrases, lists and
  cursors are.
- `split` and `Scan(source)` never panic, and `hear` can only do so for the first two reasons below.

`stet add` doesn't run the proofs, and still counts 6 guards and 8 loops. `stet prove` leaves
none, and an importer can repeat that with `stet prove deps`.

## What's checked at run time
These are the package's only panics.

| It panics if | In |
|-|-|
| A project, a list or a phrase has about 2^31 different names, uses or words | `Lexicon`, `project.add`, `Vocabulary`, a change, `hear`, `suggest` |
| A word has a control character, which would be a bug here | `Lexicon`, `Vocabulary`, a change, `hear`, `suggest` |
| An index's keys weren't sorted, which would be a bug here | `Lexicon`, `Vocabulary`, a change |
| A file's uses weren't counted, which would be a bug here | `Vocabulary`, a change |
| A phrase doesn't lead back, which would be a bug here | `suggest` |
| You made a span that's out of range, or isn't valid UTF-8 | `spelling`, `pieces` |

## What's tested
- The scanner's identifiers and splits match a second plain version's, on short mixes of each kind
  of character around a block's edge, and on random bytes.
- A file that's scanned in parts has the identifiers and uses that one scan finds.
- Hearing matches a plain version that tries every spelling, on random projects.
- Whole answers, with their order and distances, and the exact suggestions match a plain vocabulary
  that has no indexes. That's on real C, and on random projects, lists, phrases and cursors, some
  with odd letters and control characters. Answers are compared with the preference on and off, here
  and after changes.
- In random projects, the preference brings in no name, drops none that's in the file's text, and
  makes no difference to a suggested phrase. It also narrows a choice of 500,000 names.
- After each of a run of random changes, the report, the identifiers, the answers and the
  suggestions are a fresh vocabulary's, with random lists and odd letters too. bench/editing.stet,
  which is run by hand, compares every identifier of a real project after its edits.
- Memory stays level over 20,000 replacements with new names, and over 20,000 files that come and
  go.
- Every identifier gets a phrase that leads back, in the generated projects, with random lists, for
  every Unicode character, for accented letters with a further mark, and in a project of 50,000
  identifiers.
- Two random ways to write the same speech are offered together, if one of them shows all its words.
- Each number below 2,500, said one or two digits at a time, finds that number and no other.
- A random meaning is heard however its numbers are listed and said.
- No suggestion for a random name brings two numbers together, before or after a change.
- The work of building grows in proportion to encoded data, and that of a suggestion grows by less
  than half from 0.5 MB of base64 to 2 MB. slow/encoded.stet, which is run by hand, times larger
  data, and editing it.
- The work of a suggestion grows no faster than its identifier, for long runs of each kind of word,
  and for padded hex strings after a change. Nor does the work of preparing them grow faster than a
  project of nearly identical names.
- An accented letter sounds the same as one character or as several.
- Megabytes of junk, and phrases of 200,000 words, get an answer.
- slow/importer.sh, which is run by hand, adds the package to a new program and runs the example.
