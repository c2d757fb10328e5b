// What the other tests share.
import ./answers
import ./check
import ./dictionary as dictionaries { Dictionary }
import ./recipe
import ./words { Token, Vocabulary }

pub const dictionary_file: [u8] = embed "../dictionary.txt"

pub fn dictionary() -> Dictionary {
  text = dictionary_file.utf8() else panic("dictionary.txt is UTF-8")
  dictionaries.parse(text) catch e { panic("dictionary.txt:{e.line_number}: {e.message}") }
}

// Returns a submission with these ingredients and steps, each list separated by slashes with
// spaces. The first ingredient is on line 2.
pub fn submission(listed: Str, steps: Str) -> Text {
  "材料\n{listed.replace(" / ", "\n")}\n作り方\n{steps.replace(" / ", "\n")}\n"
}

// Returns each note as the command prints it, without the file's name.
pub fn printed(
  supplied: Dictionary,
  listed: Str,
  steps: Str,
  answers_file: Str = "",
) -> List<Text> {
  answered = answers.parse(answers_file) catch e { panic("{e.message}") }
  report = check.check(supplied, submission(listed, steps), answered) catch e {
    panic("{e.message}")
  }

  report.notes.map(note => {
    place = "{note.quote.line}:{note.quote.written_column}"
    "{place}: {note.severity.name}: {note.message} [{note.kind.code}]"
  })
}

// Returns the sentences of a submission's first step.
pub fn sentences(listed: Str, steps: Str) -> List<List<Token>> {
  supplied = dictionary()
  read = recipe.read(supplied, submission(listed, steps)) catch e { panic("{e.message}") }
  Vocabulary.new(supplied, read.ingredients).sentences(supplied, read.steps[0])
}

// Returns each note's severity and the ingredients that it's about, as in "question 水、塩".
pub fn verdicts(supplied: Dictionary, listed: Str, steps: Str) -> Text {
  report = check.check(supplied, submission(listed, steps)) catch e { panic("{e.message}") }
  report.notes.map(note => "{note.severity.name} {report.kitchen.names(note.items)}").join(", ")
}
