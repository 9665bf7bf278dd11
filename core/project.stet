// Collects the identifiers of a project's files, and where each one is used.

import ./scanner { Scan }

// A place between two bytes of a file. `file` is the number that `Project.add` returned.
pub data Cursor { file: Size, offset: Size }

// An identifier's number, in order of first use.
pub type Id = Size

// The files are laid end to end, so one position stands for a file and an offset in it.
pub type Project {
  // Where each use of each identifier starts, in order.
  uses: Map<Text, List<Size>> = Map(),
  // Where each file starts, and then where the last one ends.
  bounds: List<Size> = [0],
}

pub fn Project.new() -> Project { Project {} }

// Scans a file, and returns its number. They count from 0. The source itself isn't kept.
pub fn Project.add(edit self, source: [u8]) -> ignorable Size {
  file = @bounds.size - 1
  start = @bounds[file]
  scan = Scan(source)
  for span in scan.identifiers() {
    @uses.get_or_insert(scan.spelling(span), []).push(start + span.start)
  }

  @bounds.push(start + source.size)
  file
}

// The number of different identifiers.
pub fn Project.size(self) -> Size { @uses.size }

// Returns each identifier once, in order of first use.
pub fn Project.identifiers(self) -> List<Str> { List.filled_by(@size(), id => @spelling(id)) }

internal fn Project.find(self, identifier: Str) -> Id? { @uses.position(identifier) }
internal fn Project.spelling(self, id: Id) -> Str { @uses.key_at(id) }
internal fn Project.use_count(self, id: Id) -> Size { @uses.value_at(id).size }

// Returns the number of bytes between the cursor and the identifier's nearest use in the cursor's
// file, which is 0 if they touch. Returns none if that file doesn't use it.
internal fn Project.distance(self, id: Id, cursor: Cursor) -> Size? {
  file_start = try @bounds.get(cursor.file)
  file_end = try @bounds.get(cursor.file + 1)
  starts = @uses.value_at(id)
  first_after = starts.partition_point(at => at < file_end and at - file_start <= cursor.offset)

  var nearest: Size? = none
  for at in starts[max(first_after - 1, 0)..min(first_after + 1, starts.size)] {
    if file_start <= at < file_end {
      distance = gap(cursor.offset, at - file_start, @spelling(id).size)
      nearest = min(distance, nearest else distance)
    }
  }

  nearest
}

fn gap(offset: Size, start: Size, size: Size) -> Size {
  if offset < start { start - offset } else { max(offset - start - size, 0) }
}
