// A program that uses the package. It lists a phrase for each identifier in some files, or answers
// one phrase as a voice tool would.

import cli
import io
import speakable { Answer, Cursor, Lexicon, Project, Vocabulary }
import unicode
import ./lists

// Lists a spoken phrase for each identifier in some files.
data Arguments {
  say: Text?,         // look up this phrase instead
  at: Size = 0,       // the cursor, in bytes from the start of the first file
  prefer_file: Bool,  // for part of a name, prefer those in the first file
  files: Files,
}

type Files = List<cli.File> where it.size > 0

Arguments is cli.Cli { say as "--say PHRASE", at as "--at OFFSET", files as "FILE" }

fn print_phrases(vocabulary: Vocabulary) {
  for identifier in vocabulary.project.identifiers() {
    suggestion = vocabulary.suggest(identifier) else panic("it came from the project")
    note = if suggestion.needs_choice { " (then pick a number)" } else { "" }
    Console.print("{unicode.pad_end(identifier, 24)} {suggestion.phrase}{note}")
  }
}

fn print_answer(answer: Answer) {
  match answer {
    :nothing => Console.print("(no match)")
    :one(identifier) => Console.print(identifier)
    :choice(options) => for option in options {
      Console.print("{option.number}. {option.identifier}")
    }
  }
}

fn main() -> u8 {
  arguments = cli.read<Arguments>("demo") catch e { return cli.report(e) }
  var project = Project()
  for file in arguments.files { project.add(io.read(file.path())) }
  vocabulary = Vocabulary(project, Lexicon(lists.abbreviations, lists.sound_alikes))

  if arguments.say is some(phrase) {
    cursor = Cursor { file: 0, offset: arguments.at }
    print_answer(vocabulary.hear(phrase, cursor, arguments.prefer_file))
  } else {
    print_phrases(vocabulary)
  }

  0
}
