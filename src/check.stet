// Checks one submission.
import ./audit
import ./cook/cook
import ./dictionary { Dictionary }
import ./notes { Note }
import ./recipe

pub fn check(dictionary: Dictionary, submission: Str) -> List<Note> {
  outcome = cook.follow(dictionary, recipe.read(dictionary, submission))
  notes.judge(outcome.findings + audit.forgotten(outcome.kitchen), outcome.gaps)
}
