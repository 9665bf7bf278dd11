// Splits a project's identifiers into words, and finds a short spoken phrase for each one.

pub module

// Callers pass any bytes, phrases, lists and cursors. These two lines cover all of core/.
must only panic explicitly
must terminate

import ./core/answer
import ./core/lexicon
import ./core/plain_scan
import ./core/project
import ./core/scanner
import ./core/vocabulary

pub type Scan = scanner.Scan
pub type Span = scanner.Span
pub type Identifiers = scanner.Identifiers

pub type Lexicon = lexicon.Lexicon
pub type BlankEntry = lexicon.BlankEntry

pub type Project = project.Project
pub type Cursor = project.Cursor

pub type Vocabulary = vocabulary.Vocabulary
pub type Answer = answer.Answer
pub type Option = answer.Option
pub type Suggestion = vocabulary.Suggestion
pub type Change = vocabulary.Change
pub type UnknownFile = vocabulary.UnknownFile

// Cuts an identifier into words, numbers and runs of underscores, which rejoin to its spelling.
pub fn split(identifier: Str) -> List<Str> {
  claim result.join("") == identifier
  claim result.map(piece => piece.bytes) == plain_scan.pieces(identifier, 0, identifier.size)
  claim never panics

  scanner.split(identifier)
}
