import ./check { Report }
import ./samples { printed }
import ./trace

const listed = "豚肉 / 豆もやし / 醤油 大さじ2 / カレールー"

// Returns the steps as they're read, with a dash for each filler that an answer has made.
fn read_as(steps: Str, answers_file: Str) -> Text {
  supplied = samples.full_dictionary
  submission = samples.submission(listed, steps)
  questions = check.check(supplied, submission).notes
    .filter(note => note.kind is :unclear | :not_listed)
    .map(note => note.quote)
  written = recipe.read(supplied, submission)
  reword(supplied, written, questions, answers.parse(answers_file), "-").steps
    .flat_map(step => step.passages.map(passage => line.text_of(passage.source.chars)))
    .join(" / ")
    .replace("{line.filler}", "-")
}

test "only a sentence that gets a question is reworded" {
  expect read_as("豚肉を焼く。謎と豚肉を焼く!豚肉を盛る / 豚肉を切る", "豚肉 = 肉")
    == "豚肉を焼く。謎と肉を焼く!豚肉を盛る / 豚肉を切る"
  expect read_as("鶏肉と豚肉を焼く。豚肉を盛る", "豚肉 = 肉") == "鶏肉と肉を焼く。豚肉を盛る"
  expect read_as("豚肉に☆をかける", "☆ = 醤油") == "豚肉に☆をかける"
}

test "all of such a sentence is reworded, on each of its lines" {
  expect read_as("1. 豚肉を切る。豚肉と / 謎を焼き、 / 豚肉を盛る / 豚肉を切る", "豚肉 = 肉")
    == "1. 豚肉を切る。肉と / 謎を焼き、 / 肉を盛る / 豚肉を切る"
  expect read_as("(謎) を焼く", "(謎) を = 豚肉を") == "豚肉を焼く"
}

test "a sentence ends with its line if each line is a step" {
  expect read_as("醤油を加え、 / 謎を盛る。", "醤油 = 塩\n謎 = 豚肉")
    == "醤油を加え、 / 豚肉を盛る。"
}

test "a wording doesn't reach into a step's number or another sentence" {
  expect read_as("1 謎と1を焼く。謎を盛る", "1 = 豚肉\n焼く。謎 = 煮る")
    == "1 謎と豚肉を焼く。謎を盛る"
}

test "wordings are taken from left to right, and never from an answer" {
  expect read_as("甲乙丙丁を焼く", "甲 = A\n甲乙 = 丙\n乙丙丁 = B\n丙 = 丁\n丁 = -")
    == "丙丁-を焼く"
}

test "a wording isn't found inside a longer word" {
  (wording, word) = each(
    ("カレー", "カレールー"),
    ("ルー", "カレールー"),
    ("もやし", "豆もやし"),
    ("さじ", "大さじ1"),
    ("加え", "加えて"),
    ("味", "調味料"),
    ("レ", "(タレ)"),
    ("1", "①"),
  )
  expect read_as("謎{wording}、{word}", "{wording} = -") == "謎-、{line.normalize(word)}"
}

test "a wording may be a word, or a part of what only looks like one" {
  expect read_as("謎のカレールーを煮る", "カレールー = 豚肉") == "謎の豚肉を煮る"
  expect read_as("謎の油を切り落とす", "油 = 脂") == "謎の脂を切り落とす"
  expect read_as("ハンバーグを焼く", "バー = -") == "ハン-グを焼く"
}

test "a long listed name doesn't slow the search for longer words" {
  found = printed("謎".repeat(300), "奥".repeat(1000), answers_file: "奥 = -")
  expect found == ["2:1: problem: {"謎".repeat(300)} is never added [never-added]"]
}

fn notes_on(steps: Str, answers_file: Str) -> List<Text> {
  printed("豚肉 / 醤油 大さじ2", steps, :full, answers_file)
}

test "a filler is a word of its own, whatever it or its neighbors spell" {
  expect notes_on(
    "豚肉を焼き、{each("鍋肌から", "ごま油で", "玉")}醤油をかける",
    "鍋肌 = -\nごま油 = -\n玉 = -",
  ) == []
  expect notes_on("豚肉を焼き、謎2分醤油をかける", "謎2分 = -") == []
  expect notes_on("豚肉を焼き、鍋肌沿いに醤油をかける", "鍋肌 = -")
    == ["5:7: question: what does 鍋肌沿い mean? [unclear]"]
}

test "an answer at the start of a line isn't a step's number" {
  expect notes_on("1. 豚肉を焼く / 2. 醤油をかける / 謎を盛る", "謎 = ③").last()
    == "7:1: question: there's no step 3 before this, so what is meant? [unclear]"
}

test "each note in an answer is at its wording, in the answer's order" {
  expect notes_on("豚肉を焼き、例のをかける。醤油をかける", "例の = 醤油をかける。☆と◎") == [
    "5:7: problem: no ingredient is marked ☆ [undefined-group]",
    "5:7: problem: no ingredient is marked ◎ [undefined-group]",
    "5:14: problem: 醤油 is used again, but none is left after step 1 [used-twice]",
  ]
}

test "an answer's unclear wording can only explain a second use that comes after it" {
  twice = "醤油 is used again, but none is left after step 1"
  expect notes_on("豚肉に醤油をかける。例の", "例の = 醤油をかける。謎。醤油をかける") == [
    "5:11: problem: {twice} [used-twice]",
    "5:11: question: what does 謎 mean? [unclear]",
    "5:11: question: {twice}, or does the wording on line 5 explain it? [used-twice]",
  ]
}

// A piece of a sentence, and what the answers below make of it. 弱火 stands in for a filler.
table Piece | written: Str | answered: Str {
  pork      | "豚肉"       | "豚肉"
  sprouts   | "豆もやし"   | "豆もやし"
  sauce     | "醤油"       | "醤油の半量"
  unlisted  | "鶏肉"       | "豚肉"
  step      | "ﾊﾝﾊﾞｰｸﾞ"    | "①"
  group     | "甲"         | "☆と鶏肉"
  steps     | "例の"       | "醤油をかける。丙。豆もやしを焼き、醤油"
  filler    | "鍋肌"       | "弱火"
  unknown   | "謎"         | "謎"
}

const model_answers = """
  醤油 = 醤油の半量
  鶏肉 = 豚肉
  ハンバーグ = ①
  甲 = ☆と鶏肉
  例の = 醤油をかける。丙。豆もやしを焼き、醤油
  鍋肌 = -
  もやし = 謎
  謎 = ? 豚肉
  """

table Ending | text: Str {
  joined     | "と"
  cooked     | "を焼き、"
  wrapped    | "を加え、\n"
  added      | "を加える。"
  set_aside  | "を取り出す。"
  served     | "を盛る。\n"
}

type Place = (Int, Int)

// A submission that's being written, with the place that each of its characters stands for.
type Draft { text: Text = "", places: Map<Place, Place> = Map(), next: Place = (1, 1) }

// Unless it's an answer, each character stands for the next one that was written.
fn Draft.add(edit self, text: Str, start: Place, is_answer: Bool = false) {
  for at, c in text.char_list() {
    @places[@next] = if is_answer { start } else { (start.0, start.1 + at) }
    @next = if c == '\n' { (@next.0 + 1, 1) } else { (@next.0, @next.1 + 1) }
    @text.push_char(c)
  }
}

fn lines_of(report: Report, place: fn(Quote) -> Place) -> List<Text> {
  notes = report.notes.map(note => (note.quote, "{note.severity} {note.message} {note.kind}"))
  (trace.describe(report.kitchen) + notes).map(
    ((quote, text)) => "{place(quote)}: {text.replace("鍋肌", "弱火")}"
  )
}

test "the notes and the trace are those of a submission that's reworded by hand" (
  clauses: List<(Piece, Ending)>,
) {
  supplied = samples.full_dictionary

  // The steps have numbers, since a sentence can't go on in the next line if each line is a step.
  top = samples.submission(listed, "1. 豚肉を切る。 / 2. 鍋を熱する。")
  var written = Draft {}, by_hand = Draft {}
  for row in top.lines() {
    by_hand.add("{row}\n", written.next)
    written.add("{row}\n", written.next)
  }

  // Each clause has the place of its piece, and that of its ending.
  var sentences = List<List<(Piece, Place, Ending, Place)>>(), is_open = false
  for (piece, ending) in clauses {
    if not is_open { sentences.push([]) }
    start = written.next
    written.add(piece.written, start)
    sentences[sentences.size - 1].push((piece, start, ending, written.next))
    written.add(ending.text, written.next)
    is_open = not ending.text.contains("。")
  }

  questions =
    check.check(supplied, written.text).notes.filter(note => note.kind is :unclear | :not_listed)
  for at, sentence in sentences {
    end = sentences.get(at + 1).map(next => next[0].1) else written.next
    is_asked = questions.any(note => sentence[0].1 <= note.quote.position() < end)
    for (piece, start, ending, ending_start) in sentence {
      is_answer = is_asked and piece.answered != piece.written
      by_hand.add(if is_answer { piece.answered } else { piece.written }, start, is_answer)
      by_hand.add(ending.text, ending_start)
    }
  }

  answered = check.check(supplied, written.text, answers.parse(model_answers))
  expect lines_of(answered, quote => (quote.line, quote.written_column))
    == lines_of(check.check(supplied, by_hand.text), quote => by_hand.places[quote.position()])
}

// A long answer to a wording that's repeated as often makes a line of millions of characters.
type Short = Text where it.size <= 100

test "any answer can be read in place of any part of a questioned sentence" (
  before: Text,
  wording: Short,
  answer: Short,
  after: Text,
) {
  answered = answers.parse("{wording} = {each(answer, "-")}") catch _ { return }
  submission = samples.submission(listed, "1. 謎{before}{wording}{after}")
  rows = line.rows(submission)
  for note in check.check(samples.full_dictionary, submission, answered).notes {
    expect 1 <= note.quote.written_column <= rows[note.quote.line - 1].char_count()
  }
}
