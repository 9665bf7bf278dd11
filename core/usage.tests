fn described(files: [Text], cursor: Cursor?) -> List<(Text, Size?)> {
  var project = Project()
  for file in files { project.add(file) }
  project.index_files()
  Usage(project)
    .describe(project, List<Id>.filled_by(project.size(), id => id), cursor)
    .map(found => (copy found.identifier, found.distance))
}

test "identifiers go by number of uses, and then by spelling" {
  expect described(["rare_b rare_a usual", "twice usual twice usual"], none).map(found => found.0)
    == ["usual", "twice", "rare_a", "rare_b"]
}

test "a distance is found in each of many files" {
  count = each(31, 32, 33, 64, 100)
  files = List.filled_by(count, file => "  name{file.zero_pad(3)}")
  for file in 0..=count {
    expect described(files, Cursor { file, offset: 0 }).map(found => found.1)
      == List<Size?>.filled_by(count, id => if id == file { 2 } else { none })
  }
}

test "the order and the distances follow files that are added later, however many" {
  var project = Project()
  project.add("b b a")
  project.index_files()
  var usage = Usage(project)
  for count in 1..70 {
    file = project.add_empty()
    _ = project.replace(file, "  a")
    usage.update(project, file)
    described = usage.describe(project, [0, 1], Cursor { file, offset: 0 })
    expect (count, described.map(found => found.distance)) == (count, [2, none])
  }
}

test "a file's own names are told from its neighbors', however many files there are" {
  count = each(31, 32, 33, 64, 100)
  var project = Project()
  for file in 0..count { project.add("name{file}") }
  project.index_files()
  var usage = Usage(project)
  for _ in 0..40 {
    file = project.add_empty()
    _ = project.replace(file, "name{file}")
    usage.update(project, file)
  }

  ids = List<Id>.filled_by(project.size(), id => id)
  for file in 0..=ids.size {
    expect usage.used_in(project, ids, file) == ids.filter(id => id == file)
  }
}
