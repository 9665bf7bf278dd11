// Keeps a vocabulary up to date as its files are added, replaced and removed.

part of vocabulary

// What a change to a file did to the project's identifiers. Each list is in byte order.
pub data Change { file: Size, entered: List<Text>, left: List<Text> }

// The file was never added, or has been removed.
pub data UnknownFile { file: Size }

UnknownFile is Shown {
  fn text(self) -> Text { "there's no file {@file}" }
}

// Whether a change lists just the identifiers that came and went, in order and with none twice.
spec fn Change.is_between(self, before: Project, after: Project) -> Bool {
  lists_those_in(@entered, after, but_not: before) and lists_those_in(@left, before, but_not: after)
}

spec fn lists_those_in(names: [Text], project: Project, but_not: Project) -> Bool {
  (every i in 1..names.size { names[i - 1] < names[i] }) and every name: [u8] {
    names.any(each => each == name)
      == (project.has_identifier(name) and not but_not.has_identifier(name))
  }
}

// Adds a file, which gets the next number.
pub fn Vocabulary.add(edit self, source: [u8]) -> ignorable Change {
  claim result.is_between(old @project, @project)
  claim result.file == old @project.file_count and @project.file_count == result.file + 1
  claim every other: Size {
    @project.has_file(other) == (other == result.file or (old @project).has_file(other))
  }

  file = @project.add_empty()
  @change(file, source)
}

// Replaces all of a file's text.
pub fn Vocabulary.replace(edit self, file: Size, source: [u8]) -> ignorable Change
    fails UnknownFile {
  claim fails == not (old @project).has_file(file)
  claim if fails { identical(self, old self) }
  claim if succeeds {
    result.file == file and result.is_between(old @project, @project)
  }

  claim @project.file_count == old @project.file_count
  claim every other: Size { @project.has_file(other) == (old @project).has_file(other) }

  if not @project.has_file(file) { fail UnknownFile { file } }
  @change(file, source)
}

// Removes a file. Its number is never given out again.
pub fn Vocabulary.remove(edit self, file: Size) -> ignorable Change fails UnknownFile {
  claim fails == not (old @project).has_file(file)
  claim if fails { identical(self, old self) }
  claim if succeeds {
    result.file == file and result.is_between(old @project, @project)
  }

  claim @project.file_count == old @project.file_count
  claim every other: Size {
    @project.has_file(other) == (other != file and (old @project).has_file(other))
  }

  if not @project.has_file(file) { fail UnknownFile { file } }
  @change(file, none)
}

// Gives a file a new text, or removes it if there's none.
fn Vocabulary.change(edit self, file: Size, source: [u8]?) -> Change {
  proved require @project.has_file(file)
  claim result.file == file and result.is_between(old @project, @project)
  claim @project.file_count == old @project.file_count
  claim every other: Size {
    @project.has_file(other)
      == ((old @project).has_file(other) and (other != file or source is not none))
  }

  spec before = @project
  turnover = if source is some(text) { @project.replace(file, text) } else { @project.remove(file) }
  change = change_of(file, turnover, @project, proof_only(before))

  if not (turnover.entered.is_empty() and turnover.left.is_empty()) {
    if should_rebuild(@overlay, @project, turnover) {
      self = Vocabulary(replace(edit @project, Project()), @index.dictionary.wording.lexicon)
      return change
    }

    var overlay = @overlay.take() else Overlay(@index)
    overlay.update(@index, @project, turnover)
    @overlay = overlay
  }

  @usage.update(@project, file)
  change
}

fn change_of(
  file: Size,
  turnover: Turnover,
  project: Project,
  before: ProofOnly<Project>,
) -> Change {
  proved require project.follows(before, turnover)
  claim result.file == file and result.is_between(before, project)

  proof every_name_follows(before, project, turnover)
  Change {
    file,
    entered: in_byte_order(project, turnover.entered),
    left: in_byte_order(project, turnover.left),
  }
}

proof fn every_name_follows(before: Project, after: Project, turnover: Turnover) {
  require after.follows(before, turnover)
  claim every name: [u8] {
    (any id in turnover.entered { after.spellings().text(id) == name })
      == (after.has_identifier(name) and not before.has_identifier(name))
  }

  claim every name: [u8] {
    (any id in turnover.left { after.spellings().text(id) == name })
      == (before.has_identifier(name) and not after.has_identifier(name))
  }
}

fn in_byte_order(project: Project, ids: Set<Id>) -> List<Text> {
  proved require every id in ids { id < project.id_count() }
  claim every i in 1..result.size { result[i - 1] < result[i] }
  claim every name: [u8] {
    result.any(each => each == name) == any id in ids { project.spellings().text(id) == name }
  }

  var names = ids.keys().map(id => copy project.spelling(id))
  prove names.all_distinct(name => name)
  names.sort()
  names
}
