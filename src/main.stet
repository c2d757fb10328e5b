// recipe-check --dictionary FILE [--answers FILE] [--trace | --ask] [RECIPE...]
//
// Prints the notes on each submission. Exits with 1 if any has a problem, and with 2 if anything
// couldn't be read. With --ask it prints a sheet for --answers instead, and problems don't count.
import cli
import io
import printf
import system
import ./answers { Answers }
import ./check { Report }
import ./dictionary { Dictionary }
import ./line { Quote }
import ./notes { Note }
import ./sheet { Sheet }
import ./trace

// Checks that every ingredient of a recipe reaches the dish, once.
data Options {
  dictionary: cli.File,           // the ingredient aliases, actions and portion words
  answers: cli.File?,             // what the wordings that get questions mean, as WORDING = ANSWER
  ask: Bool,                      // print a sheet of those wordings to fill in, in place of notes
  trace: Bool,                    // also print where each step moves each ingredient
  recipes: List<cli.FileOrDash>,  // the submissions, or standard input if there are none
} where not (ask and trace), "--ask can't be used with --trace"

Options is cli.Cli { dictionary as "-d --dictionary", recipes as "RECIPE" }

// A run exits with the highest code of any of its submissions.
table Status   | code: u8 {
  passed       | 0
  has_problems | 1
  failed       | 2
}

data Failure { message: Text }

fn read_text(path: Path?, name: Str) -> Text {
  bytes = io.reader_or_stdin(path).read_all() catch e { fail Failure { message: "{e.unquoted()}" } }
  bytes.into_text() else fail Failure { message: "{name}: the text isn't UTF-8" }
}

fn read_dictionary(file: cli.File) -> Dictionary {
  text = read_text(file.path(), file.text())
  dictionary.parse(text) catch e {
    fail Failure { message: "{file.text()}:{e.line_number}: {e.message}" }
  }
}

fn read_answers(given: cli.File?) -> Answers {
  file = given else return Answers.new()
  text = read_text(file.path(), file.text())
  answers.parse(text) catch e {
    fail Failure { message: "{file.text()}:{e.line_number}: {e.message}" }
  }
}

// The text quotes the submission, which mustn't be able to control the editor's terminal.
fn print_at(name: Str, quote: Quote, text: Str) {
  Console.print(printf.replace_control_chars("{name}:{quote.line}:{quote.written_column}: {text}"))
}

data Submission { path: Path?, name: Text }

fn submissions(files: [cli.FileOrDash]) -> List<Submission> {
  if files.is_empty() { return [Submission { path: none, name: "-" }] }
  files.map(file => Submission { path: file.path(), name: file.text() })
}

fn read_report(supplied: Dictionary, answered: Answers, submission: Submission) -> Report {
  text = read_text(submission.path, submission.name)
  check.check(supplied, text, answered, submission.name) catch e {
    fail Failure { message: "{submission.name}: {e.message}" }
  }
}

fn check_file(
  supplied: Dictionary,
  answered: Answers,
  submission: Submission,
  shows_trace: Bool,
) -> Status {
  // The report's notes are printed, and only a problem among them fails the check.
  claim if succeeds {
    any check.check(_, _, _, _) returned report {
      print_notes(found: report.notes) called
        and (result == :has_problems) == any note in report.notes { note.severity == :problem }
    }
  }

  found = read_report(supplied, answered, submission)
  if shows_trace {
    for (quote, text) in trace.describe(found.kitchen) { print_at(submission.name, quote, text) }
  }

  print_notes(submission.name, found.notes)
  if found.notes.any(note => note.severity == :problem) { :has_problems } else { :passed }
}

fn print_notes(name: Str, found: [Note]) {
  // Each note is printed, at its own place.
  claim every note in found { print_at(quote: note.quote) called }
  claim print_at.calls.size == found.size

  for note in found {
    print_at(name, note.quote, "{note.severity.name}: {note.message} [{note.kind.code}]")
  }
}

fn report(failure: Failure) -> u8 {
  io.report(Status.failed.code, "recipe-check: {system.unquoted_line(failure.message)}")
}

fn main() -> u8 {
  options = cli.read<Options>("recipe-check") catch e { return cli.report(e) }
  supplied = read_dictionary(options.dictionary) catch e { return report(e) }
  answered = read_answers(options.answers) catch e { return report(e) }

  // One submission that can't be read doesn't hold up the others.
  var code: u8 = 0, asked = Sheet.new()
  for submission in submissions(options.recipes) {
    {
      if options.ask {
        asked.add(submission.name, read_report(supplied, answered, submission))
      } else {
        code = max(code, check_file(supplied, answered, submission, options.trace).code)
      }
    } catch e {
      code = report(e)
    }
  }

  for row in asked.rows() { Console.print(row) }
  code
}
