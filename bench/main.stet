// Times the package on every file below the folders that it's given.

import io
import speakable { Project, Scan }

fn read_folders() -> List<List<u8>> {
  var files = List<List<u8>>()
  for folder in Env.args() {
    for entry in io.walk("{folder}", _ => true) {
      if entry.stat.kind is :file { files.push(io.read(entry.path)) }
    }
  }

  files
}

// Runs some work, and prints what it says that it did and how long it took.
fn time(work: fn() -> Text) {
  start = Clock.monotonic()
  summary = work()
  Console.print("{(Clock.monotonic() - start).float_seconds().to_fixed(3)} s  {summary}")
}

fn main() {
  files = read_folders()
  Console.print("{files.size} files, {files.sum(file => file.size).with_commas()} bytes")
  time(() => {
    count = files.sum(file => Scan(file).identifiers().count())
    "scanned, and found {count.with_commas()} uses of identifiers"
  })

  var project = Project()
  time(() => {
    for file in files { project.add(file) }
    "scanned into a project of {project.size().with_commas()} different identifiers"
  })
}
