# Notes

## Rules that must always hold
They hold for a new vocabulary, and after every change to one, whether or not I prefer my file.

1. An identifier's pieces rejoin to its exact spelling.
2. The fast scanner finds the same identifiers and word breaks as a plain one.
3. If two identifiers sound alike, I'm never handed one of them without being offered the other.
4. A suggested phrase leads back to its own identifier: alone, or in a choice that it warned me of.
5. A choice is numbered from 1, has each match once, and puts those nearest my cursor first.
6. I'm never given an identifier that isn't in my project, or that has nothing to do with what I
   said.
7. No source, phrase, list or cursor makes a call panic or run forever, short of about 2^31 names,
   uses or words.
8. However I got to my current files, I get the same answers and suggestions as from a fresh start
   with the same lists, in which each removed file is empty.
9. A change reports exactly the identifiers that came and went, and one that fails changes nothing.
10. Preferring my file never brings in a name that I wouldn't be offered without it, and never drops
    one that my file uses. Unless I ask for it, it has no effect.
11. A phrase finds an abbreviation however I say the numbers in its meaning.
12. No suggestion brings together two numbers that are apart in its identifier.

## Other rules
- Preferring my file narrows a phrase that only says parts of names to those of them that the
  cursor's file uses, anywhere in its current text, and their sound-alikes. It changes nothing if
  the phrase says all of any name, if the file uses none of them, or if there's no such file.
- A name that's only offered as a sound-alike counts as found. If my file has `filename`, and
  others have `file_name` and `file_size`, then "file" narrows to `filename` and `file_name`.
- A file's number is never given out again, even by a vocabulary that's built from a changed one's
  project. A removed file can't be replaced or removed, and a cursor in it is in an unknown file.
- An identifier leaves when its last use in any file goes. A change lists those that entered and
  those that left in byte order, with no repeats.
- After a change, the project lists just its current identifiers, each once, in no set order.
- Memory follows the project's current size, however many names and files have come and gone.
- Comments, strings and keywords are scanned like any other text. A caller who knows the language
  can blank them out first.
- Only spelling and the supplied lists make names sound alike. Nothing guesses at pronunciation, so
  `right` and `write` only sound alike if a list says so.
- Nothing guesses where a word could be cut. So "username" doesn't find `usr_name`, and may give
  `get_username` instead. `checksum` sounds like `check_some`, but not like `checksome`.
- The same letters always sound alike. So `d1` ("d one") comes in a choice with `done`, and `v1_23`
  with `v12_3`.
- An abbreviation doesn't sound like its later meanings. If `dir` is "directory" and then
  "direction", "directory" gives `dir` without `direction`.
- A plural acronym isn't one word unless it's listed. `parseURLs` splits as `parse`, `UR`, `Ls`, so
  its suggestion can be "ur". "Urls" finds it anyway.
- A joiner, such as the Catalan `·` or the Persian zero-width non-joiner, cuts an identifier in two.
- Hostile source may be slow.
- A run of letters, digits and underscores that begins with 0 to 9 is a number, not an identifier.
- Letters of any script count. A combining mark belongs to the letter before it, and a run of
  letters that have no case is one word.
- An accented letter sounds the same as one character or as several. So `İ` is an `i` with a dot
  above, and doesn't sound like a plain `i`.
- `ß` sounds like `ss`, and a suggestion spells it that way. Likewise, `ﬁ` is `fi`.
- `$`, `-`, other punctuation and invalid UTF-8 separate identifiers.
- Numbers are said in English: up to 99 by name, and otherwise a digit at a time. "Forty four"
  can be `44` or `40_4`, but not `404`.
- An identifier that's all underscores is said as "underscore".
- Another abbreviation inside a meaning isn't expanded.
- In a meaning, "thirty two" is the one number 32, and "thirty 2" is two numbers. A suggestion says
  a meaning as it's listed, as in "base 64 encode".
- An abbreviation of several pieces is one word. Once `utf8` is listed, "utf" doesn't find
  `read_utf8`.
- In a choice, identifiers that the cursor's file doesn't use come last. Ties go to the one that's
  used most, and then by spelling. With no cursor, or one in an unknown file, they all tie.
- Sounding alike carries over: if A sounds like B and B like C, all three are offered together.
- In a phrase that leaves words out, one heard word can stand for at most two of the identifier's.
  In one that says them all, it can stand for any number.
- A suggestion keeps the identifier's rarest easy word. It drops numbers first, then spelled-out
  words, and then common ones. It's short, but not always the shortest.
- An identifier of more than 32 words is said in full, unless its best 32 pick it out. A number of
  more than 32 digits is only said if the whole identifier is. It's also said in full if leaving out
  those words or that number is what would bring two numbers together.
- For rule 12, a number is what's said as digits or as a name up to 99. "Hundred" isn't one, and nor
  is "to", even if it's listed with "two".
