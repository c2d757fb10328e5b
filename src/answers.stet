// An editor's answers to the checker's questions, which say what a wording is to be read as.
import printf
import unicode
import ./line { Line, Reading, Replacement }

// Its keys are the wordings, in their standard spelling, with control characters as a sheet has
// them.
type Section = Map<Text, Reading>

pub type Answers {
  for_all: Section = Map(),
  by_heading: Map<Text, Section> = Map(),
  sizes: List<Int> = [],  // of the wordings, in characters, with the largest first
}

pub fn Answers.new() -> Answers { Answers {} }

pub fn Answers.is_empty(self) -> Bool { @sizes.is_empty() }

pub data Error { line_number: Int, message: Text }

// What's wrong with one line, before its number is added.
data Mistake { message: Text }

pub fn parse(text: Str) -> Answers {
  var answers = Answers.new(), heading: Text? = none
  for index, row in line.rows(text) {
    if read_heading(row) is some(name) {
      heading = name
      continue
    }

    answers.add_entry(heading, row.cut('#').0) catch mistake {
      fail Error { line_number: index + 1, message: mistake.message }
    }
  }

  answers.sizes.sort_by(size => -size)
  answers
}

// A file's name may have a # or brackets in it, and a wording may start with one, as [3] does.
fn read_heading(row: Str) -> Text? {
  (start, after) = (try unicode.trim(row).strip_prefix("[")).cut(']')
  rest = "]{(try after).cut('#').0}"
  if rest.has('=') { return none }
  "{unicode.trim("{start}{try unicode.trim(rest).strip_suffix("]")}")}"
}

// Returns what's between the brackets of a submission's heading. That's the name that its notes
// have, unless it wouldn't be read back.
pub fn heading_for(name: Str) -> Text {
  shown = "{unicode.trim(printf.replace_control_chars(name))}"
  if read_heading("[{shown}]") == shown { shown } else { shown.replace("]", "\u{fffd}") }
}

fn Answers.add_entry(edit self, heading: Text?, entry: Str) {
  if line.normalize(entry).is_blank() { return }
  (before, some(after)) = entry.cut_text(if entry.has('=') { "=" } else { "＝" })
    else fail Mistake { message: "expected WORDING = ANSWER" }

  written = trimmed(before) else fail Mistake { message: "expected a wording before the =" }
  reply = trimmed(after) else fail Mistake { message: "expected an answer after the =" }
  if line.normalize(reply).starts_with("?") { return }

  wording = printf.replace_control_chars(line.normalize(written))
  answer: Reading = if line.normalize(reply) == "-" { :filler } else { :wording(reply) }
  @sizes.push_unique(wording.char_count())
  edit section = if heading is some(name) {
    @by_heading.get_or_insert(name, Map())
  } else {
    @for_all
  }

  if not are_alike(section.get_or_insert(wording, answer), answer) {
    fail Mistake { message: "{written} already has another answer" }
  }
}

// Leaves out just what a step has as spaces, so that nothing that a question quotes is empty.
fn trimmed(side: Str) -> Text? {
  source = Line.new(1, side)
  first = try source.chars.find_where(c => c != ' ')
  last = try source.chars.find_last_where(c => c != ' ')
  source.quote(first, last + 1).text
}

fn are_alike(first: Reading, second: Reading) -> Bool {
  match (first, second) {
    (:wording(one), :wording(other)) => line.normalize(one) == line.normalize(other)
    else => first == second
  }
}

// Returns the answer to the longest wording that starts at `start` and is over by `limit`, for the
// submission that has this heading.
pub fn Answers.longest_at(
  self,
  heading: Str,
  source: Line,
  start: Int,
  limit: Int,
) -> Replacement? {
  if not source.is_boundary(start) { return none }
  for size in @sizes {
    end = start + size
    if end > limit or not source.is_boundary(end) { continue }
    wording = printf.replace_control_chars(source.text(start, end))
    if @by_heading.get(heading) is some(own) and own.get(wording) is some(reading) {
      return Replacement { start, end, reading }
    }

    if @for_all.get(wording) is some(reading) { return Replacement { start, end, reading } }
  }

  none
}
