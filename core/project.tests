fn project_of(files: [Text]) -> Project {
  var project = Project()
  for number, file in files { expect project.add(file) == number }
  project.index_files()
  project
}

fn Project.distance(self, id: Id, cursor: Cursor, edit place: Size) -> Size? {
  (try @uses_in(cursor.file)).distance(id, @spelling(id).size, cursor.offset, edit place)
}

test "each identifier is kept once, however many files use it" {
  project = project_of(["b = a + b", "", "c(a, B)"])
  expect project.identifiers() == ["b", "a", "c", "B"]
  expect project.use_counts == [2, 2, 1, 1]
  expect project.find("d") is none
}

test "identifiers in neighboring files aren't joined" {
  expect project_of(["left", "right"]).identifiers() == ["left", "right"]
}

fn distance_to_name(file: Size, offset: Size) -> Size? {
  project = project_of(["name", "  name      name  ", "", "other", "name"])
  var place: Size = 0
  project.distance(0, Cursor { file, offset }, edit place)
}

test distance_to_name {
  1, 0    => 2
  1, 2    => 0
  1, 6    => 0
  1, 8    => 2
  1, 11   => 1
  1, 18   => 2
  1, 1000 => 984
  2, 0    => none
  3, 5    => none
  5, 0    => none
}

test "a cursor can be anywhere" (file: Size, offset: Size) {
  expect (distance_to_name(file, offset) is not none) == (file is 0 | 1 | 4)
}

test "a file that's scanned in parts and rounds has the uses that one scan finds" {
  size = each(least_shared_size, 5 * part_size, round_size + 100)
  var source = ""
  while source.size < size {
    n = source.size
    source.add("name{n % 701} 1{"x".repeat(n % 50)}+{"é".repeat(n % 23)}—v{n % 9}\u{301}")
    if n % 97 == 0 { source.add("long".repeat(part_size / 2)) }
  }

  project = project_of(["name3", source])
  var plain = Map<Text, Int>.of_pairs([("name3", 1)]), place: Size = 0
  for span in Scan(source).identifiers() {
    name = source[span.start..span.end]
    plain.increment(name)
    expect project.distance(
      try project.find(name),
      Cursor { file: 1, offset: span.end },
      edit place,
    ) == 0
  }

  expect project.identifiers().map(name => copy name) == plain.keys()
  expect project.use_counts == plain.values()
}

test "a file isn't cut into parts inside an identifier, whatever that's made of" {
  for fill in List.filled_by(128, byte => "{Char(u8(byte))}") + ["É", "请", "𐐨", "\u{301}"] {
    source = "x{fill.repeat(least_shared_size)}y"
    scan = Scan(source)
    expect project_of([source]).identifiers() == scan.identifiers().map(span => scan.spelling(span))
  }
}

fn Project.spelled(self, turnover: Turnover) -> (List<Text>, List<Text>) {
  (turnover.entered.map(id => copy @spelling(id)), turnover.left.map(id => copy @spelling(id)))
}

test "an identifier leaves with its last use, and can come back" {
  var project = project_of(["a b b", "b c"])
  expect project.spelled(project.replace(0, "c d")) == (["d"], ["a"])
  expect project.spelled(project.remove(1)) == ([], ["b"])
  expect project.identifiers() == ["c", "d"] and project.size() == 2 and project.find("a") is none
  expect project.uses_in(1) is none

  expect project.spelled(project.replace(0, "d a")) == (["a"], ["c"])
  expect project.add("b") == 2
  expect project.identifiers() == ["a", "b", "d"]
}

test "the names that are left keep their uses when the others are dropped" {
  var project = project_of(["a b c", "d  b d", "e"]), place: Size = 0
  _ = project.remove(0)
  project.drop_unused()
  expect project.identifiers() == ["b", "d", "e"] and project.use_counts == [1, 2, 1]
  expect project.distance(0, Cursor { file: 1, offset: 0 }, edit place) == 3
  expect project.spelled(project.remove(1)) == ([], ["b", "d"])
}
