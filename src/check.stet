// Checks one submission.
import ./answers { Answers }
import ./audit
import ./cook/cook { Outcome }
import ./dictionary { Dictionary }
import ./ingredients { Ingredient }
import ./kitchen { Kitchen }
import ./notes { Finding, Note, Wording }
import ./recipe { Recipe }
import ./rewording
import ./stock { Place }

pub data Report {
  notes: List<Note>,
  kitchen: Kitchen,
  listed: List<Ingredient>,  // as they're written, before any is separated into its parts
  wordings: List<Wording>,   // what the questions quote for an editor to answer
}

spec fn is_about_wording(note: Note) -> Bool { note.kind is :unclear | :not_listed }

spec fn Report.fits(self, note: Note, place: Place) -> Bool {
  audit.fits(@kitchen, note.kind, note.quote, note.items, place)
}

// Each leftover has a note at its place, unless a sentence that gets a question names it.
spec fn Report.misses_nothing(self) -> Bool {
  every item in 0..@kitchen.items.size {
    every place: Place {
      if @kitchen.is_leftover(item, place) {
        any note in @notes {
          note.items.has(item) and (@fits(note, place) or is_about_wording(note))
        }
      }
    }
  }
}

// If all of the wording was followed, that note is a problem, unless it rests on a guess.
spec fn Report.is_firm(self) -> Bool {
  (any note in @notes { is_about_wording(note) }) or every item in 0..@kitchen.items.size {
    every place: Place {
      if @kitchen.is_leftover(item, place) {
        any note in @notes {
          note.items.has(item)
            and @fits(note, place)
            and (note.severity == :problem or audit.is_in_doubt(@kitchen, note.items, place))
        }
      }
    }
  }
}

// Only leftovers are called forgotten, so nothing that's discarded or served is. Wording that can't
// be followed is never a problem.
spec fn Report.is_fair(self) -> Bool {
  every note in @notes {
    (not note.kind.is_forgetting() or any place: Place { @fits(note, place) })
      and not (is_about_wording(note) and note.severity == :problem)
  }
}

// The submission's name says which of the answers are its own.
pub fn check(
  dictionary: Dictionary,
  submission: Str,
  answers: Answers = Answers.new(),
  name: Str = "-",
) -> Report {
  claim if succeeds {
    result.misses_nothing() and result.is_firm() and result.is_fair()
  }

  written = recipe.read(dictionary, submission)
  report_on(follow_with_answers(dictionary, written, answers, name), written.ingredients)
}

fn follow_with_answers(
  dictionary: Dictionary,
  written: Recipe,
  answers: Answers,
  name: Str,
) -> Outcome {
  // Answers change nothing if all of the wording can be followed without them.
  claim if cook.follow(dictionary, written).gaps.is_empty() or answers.is_empty() {
    identical(result, cook.follow(dictionary, written))
  }

  outcome = cook.follow(dictionary, written)
  if outcome.gaps.is_empty() or answers.is_empty() { return outcome }
  questions = outcome.gaps.map(gap => gap.quote)
  cook.follow(dictionary, rewording.reword(dictionary, written, questions, answers, name))
}

fn report_on(take outcome: Outcome, listed: [Ingredient]) -> Report {
  claim identical(result.kitchen, (old outcome).kitchen)
  claim result.misses_nothing()
  claim result.is_firm()
  claim result.is_fair()

  misuses: List<Finding> = outcome.findings.map(misuse => misuse)
  findings = misuses + audit.forgotten(outcome.kitchen)
  report = Report {
    notes: notes.judge(findings, outcome.gaps),
    kitchen: outcome.kitchen,
    listed,
    wordings: outcome.gaps.flat_map(gap => gap.wordings),
  }

  prove (old outcome).gaps.is_empty() or any note in report.notes { is_about_wording(note) }
  report
}
