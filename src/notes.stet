// Decides what an editor is told, and whether it's stated as a problem or asked as a question.
import ./line { Quote }

pub table Kind    | code: Str {
  never_added     | "never-added"
  partly_added    | "partly-added"
  used_twice      | "used-twice"
  undefined_group | "undefined-group"
  set_aside       | "set-aside"
  not_in_dish     | "not-in-dish"
  not_listed      | "not-listed"
  unclear         | "unclear"
}

// Something that's wrong, if the steps mean what we took them to.
pub data Finding {
  kind: Kind,
  quote: Quote,
  message: Text,
  items: List<Int> = [],
  is_guess: Bool = false,      // it rests on one reading of wording that has several
  is_untouched: Bool = false,  // it's about ingredients that no step that we followed has handled
}

// What can be seen to be wrong before the last step is over.
pub type Misuse = Finding where it.kind is :used_twice | :undefined_group

pub type GapKind = Kind where it is :unclear | :not_listed

// A piece of one line for an editor to answer. Its quote has just its words, and its spelling has
// the spaces and brackets between them too.
pub data Wording { quote: Quote, spelling: Text }

// Wording that we couldn't follow.
pub data Gap {
  kind: GapKind = :unclear,
  quote: Quote,
  message: Text,
  items: List<Int> = [],         // the ingredients that it names
  is_contained: Bool = false,    // only a verb is unknown, so it can't name any others
  wordings: List<Wording> = [],  // what it quotes for an editor to answer
}

pub type Severity = problem | question
pub data Note { severity: Severity, kind: Kind, quote: Quote, message: Text, items: List<Int> }

// Whether the finding might go away if we could follow the wording.
fn could_explain(gap: Gap, finding: Finding) -> Bool {
  match finding.kind {
    :undefined_group => false
    :used_twice => gap.quote.precedes(finding.quote)
    else => not gap.is_contained
      or not finding.is_untouched
      or finding.items.any(item => gap.items.has(item))
  }
}

// If the unclear wording names all that seems forgotten, its own question is enough.
fn is_covered(finding: Finding, gaps: [Gap]) -> Bool {
  finding.kind is :never_added | :partly_added | :set_aside | :not_in_dish
    and not finding.items.is_empty()
    and finding.items.all(item => gaps.any(gap => gap.items.has(item)))
}

fn note_on(finding: Finding, gaps: [Gap]) -> Note {
  claim result.tells(finding)
  claim (result.severity == :problem) == is_certain(finding, gaps)
  claim (result.severity == :problem)
    == (not finding.is_guess and every gap in gaps { not could_explain(gap, finding) })

  var note = Note {
    severity: :question,
    kind: finding.kind,
    quote: finding.quote,
    message: finding.message,
    items: finding.items,
  }

  if gaps.first_where(gap => could_explain(gap, finding)) is some(gap) {
    note.message.add(", or does the wording on line {gap.quote.line} explain it?")
  } else if finding.is_guess {
    note.message.add(", or do the steps mean something else?")
  } else {
    note.severity = :problem
  }

  note
}

pub spec fn Kind.is_forgetting(self) -> Bool {
  self is :never_added | :partly_added | :set_aside | :not_in_dish
}

// Whether the note has the finding's kind, place and ingredients, and begins with its words.
pub spec fn Note.tells(self, finding: Finding) -> Bool {
  @kind == finding.kind
    and @quote == finding.quote
    and @items == finding.items
    and finding.message.bytes.is_prefix_of(@message.bytes)
}

pub spec fn Note.asks(self, gap: Gap) -> Bool {
  @severity == :question
    and @kind == gap.kind
    and @quote == gap.quote
    and @message == gap.message
    and @items == gap.items
}

// Whether a sentence that gets a question names this ingredient.
pub spec fn is_asked_about(item: Int, gaps: [Gap]) -> Bool {
  any gap in gaps { gap.items.has(item) }
}

// Whether a finding stands whatever the unclear wording means.
spec fn is_certain(finding: Finding, gaps: [Gap]) -> Bool {
  not finding.is_guess and every gap in gaps {
    match finding.kind {
      :undefined_group => true
      :used_twice => gap.quote.line > finding.quote.line
        or (gap.quote.line == finding.quote.line and gap.quote.column >= finding.quote.column)
      else => gap.is_contained
        and finding.is_untouched
        and every item in finding.items { not gap.items.has(item) }
    }
  }
}

// Returns the notes in the order of their places.
pub fn judge(findings: [Finding], gaps: [Gap]) -> List<Note> {
  // Wording that can't be followed gets a question.
  claim every gap in gaps {
    any note in result { note.asks(gap) }
  }

  // If it could mean anything, nothing is flatly called forgotten, and nor is anything that comes
  // after it flatly called a second use.
  claim every note in result {
    every gap in gaps {
      if note.severity == :problem and not gap.is_contained {
        note.kind == :undefined_group
          or (note.kind == :used_twice and not gap.quote.precedes(note.quote))
      }
    }
  }

  // If all of the wording was followed, every finding is reported, and a sure one is a problem.
  claim if gaps.is_empty() {
    every finding in findings {
      any note in result {
        note.tells(finding) and (note.severity == :problem) == not finding.is_guess
      }
    }
  }

  // Whatever is unclear, a finding is only left out if it's about forgotten food, and the sentences
  // that get questions name all of that food.
  claim every finding in findings {
    if not finding.kind.is_forgetting()
        or finding.items.is_empty()
        or any item in finding.items { not is_asked_about(item, gaps) } {
      any note in result { note.tells(finding) }
    }
  }

  // An undefined group, a second use before any unclear wording, and a food that no step mentions
  // when only verbs are unknown, are all still problems.
  claim every finding in findings {
    if is_certain(finding, gaps) {
      any note in result { note.tells(finding) and note.severity == :problem }
    }
  }

  // No note is made up, and nothing else is a problem.
  claim every note in result {
    (any gap in gaps { note.asks(gap) }) or any finding in findings {
      note.tells(finding) and (note.severity == :problem) == is_certain(finding, gaps)
    }
  }

  claim every at in 1..result.size { not result[at].quote.precedes(result[at - 1].quote) }

  var notes = gaps.map(gap => Note {
    severity: :question,
    kind: gap.kind,
    quote: gap.quote,
    message: gap.message,
    items: gap.items,
  })

  for finding in findings {
    if not is_covered(finding, gaps) { notes.push(note_on(finding, gaps)) }
  }

  notes.sort_by(note => note.quote.position())
  notes
}
