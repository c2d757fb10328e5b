// Checks one submission.
import ./audit
import ./cook/cook
import ./dictionary { Dictionary }
import ./kitchen { Kitchen }
import ./notes { Note }
import ./recipe

pub data Report { notes: List<Note>, kitchen: Kitchen }

pub fn check(dictionary: Dictionary, submission: Str) -> Report {
  outcome = cook.follow(dictionary, recipe.read(dictionary, submission))
  findings = outcome.findings + audit.forgotten(outcome.kitchen)
  Report { notes: notes.judge(findings, outcome.gaps), kitchen: outcome.kitchen }
}
