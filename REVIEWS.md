# Reviews

## 2027-01-08, at da462b1
I read the code, and called the package from a program that isn't committed. I found two bugs.

### Bugs
**1. A number in an abbreviation's expansion can't be said by name, so reading a suggestion aloud
can give another identifier.** The only list is `("b64", "base64")`, and the only file is
`b64_encode base64_encode_url b64_decode`. The suggestion for `b64_encode` is "base 64 encode", with
no choice.

| Phrase | The right answer | What it gave |
|-|-|-|
| "base 64 encode" | `b64_encode` | `b64_encode` |
| "base sixty four encode" | `b64_encode` | **`base64_encode_url`, with no choice** |
| "base sixty four decode" | `b64_decode` | **nothing** |

README.md says that English numbers are built in, and NOTES.md that they're said by name up to 99.
So "base sixty four encode" is how the suggestion is said, and SPEC.md says that it leads back.
Likewise, with `("u16", "unsigned 16")`, `("u32", "unsigned 32")` and the file `read_u16 read_u32`,
"unsigned sixteen" gives `read_u16`, but "unsigned thirty two" gives nothing. If the entry is
`("u32", "unsigned thirty two")`, it's "read unsigned 32" that gives nothing. NOTES.md does say that
an expansion isn't expanded again, but I don't read that as covering numbers, since "sixteen" works.

**2. Asking for every suggestion takes minutes if the project has a few megabytes of base64,** as a
notebook with plots or a page with inline pictures does.

    $ head -c 6000000 /dev/urandom | base64 -w0 > tmp/plots.txt
    $ time tmp/demo tmp/plots.txt | wc -l

| Base64 | Identifiers | Time |
|-:|-:|-:|
| 2 MB | 49,000 | 10 s |
| 4 MB | 97,000 | 45 s |
| 8 MB | 193,000 | 194 s |

It should take seconds: all 246,000 suggestions for Go's source (90 MB) take 0.4 s, or 2.2 s after a
change. Here each takes 1 ms at 8 MB, and that doubles with the size. It's the same with the data in
80 separate strings. NOTES.md allows hostile source to be slow, but this is ordinary data, and
README.md's figure for random hex is 0.1 to 0.2 ms.

### For the owner to decide
These follow the written rules, or fall between them, but could hurt a user. I saw each one.
- **A word in another file's comment beats the preference.** My file has `write_header`, another has
  `// the right one`, and right/write is listed. With my file preferred, "write" gives `right`, with
  no choice.
- **A name that differs only in case keeps the choice.** My file has `parse_header`, and another has
  `PARSE_HEADER`. With my file preferred, "parse" offers both. This is NOTES.md's open question, and
  it needs no list.
- **The recognizer's spacing can pick another name.** With `usr` for "user", "user name" gives
  `usr_name`, and "username" gives `get_username`. Neither is a choice.
- **Two names that sound the same can each come alone.** With sum/some listed, `checksum` and
  `checksome` are each suggested with no choice, and "checksum" gives only the first.
- **Not all words can be run together.** "Parse header" is the suggestion for `parseHTTPHeader_v2`,
  but "parseheader" gives nothing. So does "filenamesize" for `get_file_name_size`.
- **Common ways to say a number give nothing:** "error four oh four" and "error four hundred four"
  for `error404`, and "x one hundred" for `x100`.
- **Listing a plural acronym doesn't help after another acronym.** With `("URLs", "urls")`, "urls"
  doesn't find `HTTPURLs`, and its suggestion is "httpur".
- **A name with a joiner can't be said.** `col·lecció` is two identifiers, and saying it gives
  nothing.

### What held
- 14,400 random changes to 1,800 small projects, with random lists. All 1.3 million reports,
  suggestions and answers agreed with a fresh start, or with a separate script for the reports,
  distances and ties. That includes building again from a changed vocabulary's project.
- The preference brought in no name and dropped none that the file uses, there and for 3,000 phrases
  on the 7,900 headers. It was no slower.
- Greek, Chinese, Cherokee and accented names, names of only underscores, empty phrases, and a
  cursor whose file or offset is 2^56.
- Every suggestion for Go's and Python's libraries, before and after a change, with no panic.
- Two nearly equal hex names of 300 to 400 KB. A suggestion took 0.07 s, or up to 1.5 s if the
  second name came in a change.
- Adding 7,000 headers to a vocabulary one at a time took 44 s, and removing them took 17 s.
