fn project_of(files: [Text]) -> Project {
  var project = Project()
  for number, file in files { expect project.add(file) == number }
  project
}

test "each identifier is kept once, however many files use it" {
  project = project_of(["b = a + b", "", "c(a, B)"])
  expect project.identifiers() == ["b", "a", "c", "B"]
  expect project.use_count(try project.find("a")) == 2
  expect project.find("d") is none
}

test "identifiers in neighboring files aren't joined" {
  expect project_of(["left", "right"]).identifiers() == ["left", "right"]
}

fn distance_to_name(file: Size, offset: Size) -> Size? {
  project = project_of(["name", "  name      name  ", "", "other", "name"])
  project.distance(0, Cursor { file, offset })
}

test distance_to_name {
  1, 0    => 2
  1, 2    => 0
  1, 6    => 0
  1, 8    => 2
  1, 11   => 1
  1, 18   => 2
  1, 1000 => 984
  2, 0    => none
  3, 5    => none
  5, 0    => none
}

test "a cursor can be anywhere" (file: Size, offset: Size) {
  expect (distance_to_name(file, offset) is not none) == (file is 0 | 1 | 4)
}
