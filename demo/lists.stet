// A few abbreviations and sound-alikes to start from. A real tool would read the user's own.

pub const abbreviations: List<(Text, Text)> = [
  ("buf", "buffer"),
  ("cfg", "config"),
  ("ctx", "context"),
  ("dir", "directory"),
  ("dir", "direction"),
  ("eof", "end of file"),
  ("err", "error"),
  ("i18n", "internationalization"),
  ("idx", "index"),
  ("len", "length"),
  ("msg", "message"),
  ("ptr", "pointer"),
  ("src", "source"),
  ("str", "string"),
]

pub const sound_alikes: List<List<Text>> = [
  ["byte", "bite"],
  ["cache", "cash"],
  ["four", "for"],
  ["right", "write"],
  ["root", "route"],
  ["sum", "some"],
  ["sync", "sink"],
  ["two", "to", "too"],
  ["wait", "weight"],
]
