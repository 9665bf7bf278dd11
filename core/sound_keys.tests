import ./lexicon { Lexicon }
import ./texts { Texts }

fn wording_of(identifiers: [Str]) -> Wording {
  var texts = Texts()
  for identifier in identifiers { texts.push(identifier) }
  Wording(texts, Lexicon([("buf", "buffer")], [["right", "write"], ["a lot", "allot"]]))
}

// Returns the first member of each group that shares a key with `outsider`.
fn sharing(outsider: Str) -> List<Text> {
  inside: [Str] = ["fileName", "FILE_NAME", "right_side", "buf_size", "bufferEnd", "a_lot", "x2"]
  index = Index(wording_of(inside))
  owners = SoundKeys(index).sharing_with(index, wording_of(["other", outsider]))
  Set.of(owners).map(id => copy inside[id])
}

test sharing {
  "filename"   => ["fileName"]
  "writeSide"  => ["right_side"]
  "buffersize" => ["buf_size"]
  "bufEnd"     => ["bufferEnd"]
  "allot"      => ["a_lot"]
  "xTwo"       => ["x2"]
  "file"       => []
  "left_side"  => []
}
