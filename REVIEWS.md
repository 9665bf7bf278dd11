# Reviews

## 2027-01-08, at da462b1
I read the code, and called the package from a program that isn't committed. I found two bugs.

### Bugs
**1. A number in an abbreviation's expansion can't be said by name, so reading a suggestion aloud
can give another identifier.** The only list is `("b64", "base64")`, and the only file is
`b64_encode base64_encode_url b64_decode`. The suggestion for `b64_encode` is "base 64 encode", with
no choice.

| Phrase | The right answer | What it gave |
|-|-|-|
| "base 64 encode" | `b64_encode` | `b64_encode` |
| "base sixty four encode" | `b64_encode` | **`base64_encode_url`, with no choice** |
| "base sixty four decode" | `b64_decode` | **nothing** |

README.md says that English numbers are built in, and NOTES.md that they're said by name up to 99.
So "base sixty four encode" is how the suggestion is said, and SPEC.md says that it leads back.
Likewise, with `("u16", "unsigned 16")`, `("u32", "unsigned 32")` and the file `read_u16 read_u32`,
"unsigned sixteen" gives `read_u16`, but "unsigned thirty two" gives nothing. If the entry is
`("u32", "unsigned thirty two")`, it's "read unsigned 32" that gives nothing. NOTES.md does say that
an expansion isn't expanded again, but I don't read that as covering numbers, since "sixteen" works.

**2. Asking for every suggestion takes minutes if the project has a few megabytes of base64,** as a
notebook with plots or a page with inline pictures does.

    $ head -c 6000000 /dev/urandom | base64 -w0 > tmp/plots.txt
    $ time tmp/demo tmp/plots.txt | wc -l

| Base64 | Identifiers | Time |
|-:|-:|-:|
| 2 MB | 49,000 | 10 s |
| 4 MB | 97,000 | 45 s |
| 8 MB | 193,000 | 194 s |

It should take seconds: all 246,000 suggestions for Go's source (90 MB) take 0.4 s, or 2.2 s after a
change. Here each takes 1 ms at 8 MB, and that doubles with the size. It's the same with the data in
80 separate strings. NOTES.md allows hostile source to be slow, but this is ordinary data, and
README.md's figure for random hex is 0.1 to 0.2 ms.

### For the owner to decide
These follow the written rules, or fall between them, but could hurt a user. I saw each one.
- **A word in another file's comment beats the preference.** My file has `write_header`, another has
  `// the right one`, and right/write is listed. With my file preferred, "write" gives `right`, with
  no choice.
- **A name that differs only in case keeps the choice.** My file has `parse_header`, and another has
  `PARSE_HEADER`. With my file preferred, "parse" offers both. This is NOTES.md's open question, and
  it needs no list.
- **The recognizer's spacing can pick another name.** With `usr` for "user", "user name" gives
  `usr_name`, and "username" gives `get_username`. Neither is a choice.
- **Two names that sound the same can each come alone.** With sum/some listed, `checksum` and
  `checksome` are each suggested with no choice, and "checksum" gives only the first.
- **Not all words can be run together.** "Parse header" is the suggestion for `parseHTTPHeader_v2`,
  but "parseheader" gives nothing. So does "filenamesize" for `get_file_name_size`.
- **Common ways to say a number give nothing:** "error four oh four" and "error four hundred four"
  for `error404`, and "x one hundred" for `x100`.
- **Listing a plural acronym doesn't help after another acronym.** With `("URLs", "urls")`, "urls"
  doesn't find `HTTPURLs`, and its suggestion is "httpur".
- **A name with a joiner can't be said.** `col·lecció` is two identifiers, and saying it gives
  nothing.

### What held
- 14,400 random changes to 1,800 small projects, with random lists. All 1.3 million reports,
  suggestions and answers agreed with a fresh start, or with a separate script for the reports,
  distances and ties. That includes building again from a changed vocabulary's project.
- The preference brought in no name and dropped none that the file uses, there and for 3,000 phrases
  on the 7,900 headers. It was no slower.
- Greek, Chinese, Cherokee and accented names, names of only underscores, empty phrases, and a
  cursor whose file or offset is 2^56.
- Every suggestion for Go's and Python's libraries, before and after a change, with no panic.
- Two nearly equal hex names of 300 to 400 KB. A suggestion took 0.07 s, or up to 1.5 s if the
  second name came in a change.
- Adding 7,000 headers to a vocabulary one at a time took 44 s, and removing them took 17 s.

## 2027-01-08, at fe2799f
A second review of the same code, which looked where the first didn't. I called the package from a
program that isn't committed, on 4 cores. I found two more bugs, both of time, and no wrong answer.

### Bugs
**1. Building takes minutes if the project has tens of megabytes of base64,** as a folder of
notebooks with plots does. This isn't bug 2 above, since no suggestion is asked for.

    $ head -c 48000000 /dev/urandom | base64 -w0 > tmp/plots.txt
    $ time tmp/demo tmp/plots.txt --say "parse header"

| Base64 | Time |
|-:|-:|
| 8 MB | 2.8 s |
| 16 MB | 11 s |
| 32 MB | 55 s |
| 64 MB | 185 s |

It should take seconds. Adding the 64 MB takes 0.2 s, and README.md builds 114 MB of headers in
0.55 s. It also says that building has a budget, and only names source that's made to be slow.

**Editing stalls too.** With 160 files that each have five pictures of 40 KB (32 MB in all),
building took 54 s. I then kept replacing one file with new pictures. Most changes took 0.1 s, but
the 21st took **40 s**.

**2. After a change, one suggestion takes minutes if two hex strings are padded with zeros,** as two
versions of a ROM image are. Build from the 7,900 headers and a file with the first line below, with
no lists. Then `add` a file with the second, and ask for the second string's suggestion.

    image = "eb3c0d000000…000001"
    image = "eb3c0d000000…000002"

| Zeros between `eb3c0d` and `01` or `02` | Both files there from the start | After the change |
|-:|-:|-:|
| 16,384 | 1 ms | 1.9 s |
| 32,768 | 2 ms | 7.6 s |
| 65,536 | 4 ms | 32 s |
| 131,072 (a 64 KB image) | 13 ms | **126 s** |

The phrase is the same either way, so it should take about as long. Nobody would say it, but a tool
that asks for each name in `change.entered` stalls. README.md says that a suggestion's work grows no
faster than its identifier. It depends on how the strings begin: it was also slow with 300 random
bytes, but quick with `eb3c90`. Padding with `ff` was quick too.

### For the owner to decide
These follow the written rules, or fall between them, but could hurt a user. I saw each one.
- **A suggestion can put two numbers side by side, which a recognizer may write as one.** In
  `matrix2x4 matrix2x3 matrix4x4 matrix3x4 vec2x4`, the first is "matrix two four", but "matrix 24"
  gives nothing. With their digits joined like that, 894 of 40,253 such suggestions on the headers
  didn't lead back. In Go's source, `Zero128` is "zero one two eight", and "0128" gives `u0128`,
  with no choice.
- **An abbreviation's punctuation is dropped without a word.** With `("C++", "c plus plus")`, the
  suggestion for `point_c` beside `point_b` is "point c plus plus".
- **A name after an escape in a string gains its letter.** `"done\nparse_header"` has the identifier
  `nparse_header`, and "parse header" doesn't find it.
- **A Chinese comment joins on to a name in it.** If `调用parse_header函数` is the only use, "parse
  header" gives all of that. `3个read_buf` has no identifier at all.
- **Subscripts are dropped.** `x₁` and `x₂` are both the identifier `x`, and "x one" gives nothing.
- **Case matters in Turkish.** If a recognizer begins with a capital, "İsim" doesn't find `isim`.
  Nor does "SINIF" find `sınıf`.
- **Ordinals and underscores can't be said.** "Second item" doesn't find `get_2nd_item`, "1st name"
  doesn't find `first_name`, and "underscore count" doesn't find `_count`.
- **Generated names make asking for every suggestion slow,** as README.md warns. It took 27 s for
  410,000 register names such as `DMA7_CH3_CTRL_MASK`.

### What held
- 314,000 phrases that were built from known names in the headers and Go's source, with the
  benchmark's lists. They mixed abbreviations' meanings, sound-alikes, spelling out, numbers, case
  and punctuation. Each that said all of a name found it, and none that said part of one gave
  nothing. In those that I sampled, a partial phrase only lost its name to one that it said in full.
  The answers were the same after 40 files were removed and added again.
- Lists of 17,760 pairs, groups of up to 122 sound-alikes, and the NATO alphabet. Building the
  headers took about 1 s, and the mean edit at most 12 ms.
- With the benchmark's lists, the largest choice that a suggestion gave on the headers had 24 names.
- Adding the headers twice and removing one copy, 2,220 edits of a keystroke each, and renaming
  20,000 generated names at once.
- Building from hex dumps of a program, at five line widths, and from a 99 MB binary.
- The demo with a link, a folder, a missing file, a byte order mark, a phrase that isn't UTF-8, and
  its own output as input.
- slow/importer.sh passes.
