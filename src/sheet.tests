import ./recipe
import ./rewording
import ./samples { printed }

// Returns the sheet for these submissions, each of which has a name, a list and steps.
fn sheet_for(run: [(Str, Str, Str)], answers_file: Str = "") -> List<Text> {
  supplied = samples.full_dictionary
  var sheet = Sheet.new()
  for (name, listed, steps) in run {
    submission = samples.submission(listed, steps)
    sheet.add(name, check.check(supplied, submission, answers.parse(answers_file), name))
  }

  sheet.rows()
}

test "each wording comes once, by its first place" {
  steps = "なすを鶏肉にのせる / 奥に寄せ、 / 手前に置く / ﾓﾂを焼く / モツ、奥を焼く"
  expect sheet_for([("a", "塩", steps)])
    == ["[a]", "なす = ? # a:4", "鶏肉 = ? # a:4", "奥 = ? # a:5", "手前 = ? # a:6", "ﾓﾂ = ? # a:7"]
}

test "other questions, and wordings that would spoil their line, are left out" {
  steps = each("それを焼く", "タレをかける", "③を焼く", "塩を", "謎=謎を焼く", "謎#に塩をふる")
  expect printed("塩", steps).any(note => note.ends_with("[unclear]"))
  expect sheet_for([("a", "塩", steps)]) == []
}

test "a name is suggested if it's the only one with the wording's characters in order" {
  (listed, wording, answer) = each(
    ("豚ﾛｰｽ薄切り肉 / 塩", "豚肉", "? 豚ﾛｰｽ薄切り肉"),
    ("豆もやし", "ﾓﾔｼ", "? 豆もやし"),
    ("ミニアスパラ", "あすぱら", "? ミニアスパラ"),
    ("ｱｽﾊﾟﾗ 1本 / ★アスパラ 1本", "アパ", "? ｱｽﾊﾟﾗ"),
    ("アスパラ / ミニアスパラ", "アパ", "?"),
    ("アスパラ", "パア", "?"),
    ("アスパラ", "アア", "?"),
    ("醤油", "ショウユ", "?"),
    ("【香味だれ】 / 塩 少々", "香だ", "?"),
  )
  expect sheet_for([("a", listed, "{wording}を焼く")])[1].starts_with("{wording} = {answer} # a:")
}

test "a food that the steps separate is suggested as it's listed" {
  expect sheet_for([("a", "タマゴ", "卵黄を混ぜる。タゴを焼く")])
    == ["[a]", "タゴ = ? タマゴ # a:4"]
}

test "shared wordings count only the submissions that have no suggestion" {
  run = [
    ("a", "牛モツ", "モツを焼く"),
    ("b", "塩", "乙を焼く / 甲を焼く / ﾓﾂを焼く / 丙を焼く"),
    ("c", "塩", "丙を焼く / モツを焼く / 甲を焼く / 乙を焼く"),
    ("d", "塩", "丙を焼く / 丁を焼く"),
    ("d", "塩", "丙を焼く / 丁を焼く"),
  ]
  expect sheet_for(run) == [
    "丙 = ? # 3 submissions, first b:7",
    "乙 = ? # 2 submissions, first b:4",
    "甲 = ? # 2 submissions, first b:5",
    "ﾓﾂ = ? # 2 submissions, first b:6",
    "[a]",
    "モツ = ? 牛モツ # a:4",
    "[d]",
    "丁 = ? # d:5",
  ]
}

test "what's unknown in an answer is asked about" {
  expect sheet_for([("a", "塩", "甲を焼く")], "甲 = 丙と乙") == ["[a]", "丙と乙 = ? # a:4"]
  expect sheet_for([("a", "塩", "甲を焼く")], "甲 = 丙、乙")
    == ["[a]", "丙 = ? # a:4", "乙 = ? # a:4"]
}

test "a sheet can't send escapes to the terminal" {
  expect sheet_for([("a\nb", "塩", "謎\u{1b}を焼く")])
    == ["[a\u{fffd}b]", "謎\u{fffd} = ? # a\u{fffd}b:4"]
}

test "a wording is spelled as it's written, one line at a time" {
  (steps, rows) = each(
    ("塩をソテー(強め)する", "ソテー(強め)する = ? # a:4"),
    ("ｵﾆｵﾝ　【薄め】 スライス を焼く", "ｵﾆｵﾝ　【薄め】 スライス = ? # a:4"),
    ("(甲)(乙)を焼く", "甲)(乙 = ? # a:4"),
    ("甲♪塩を焼く", "甲♪塩 = ? # a:4"),
    ("甲\t乙\u{200e}丙を焼く", "甲 乙丙 = ? # a:4"),
    ("170℃℃で焼く", "170℃℃ = ? # a:4"),
    ("1. 甲 乙と / 　丙 丁を焼く", "甲 乙と = ? # a:4 / 丙 丁 = ? # a:5"),
    ("甲 乙を焼く / 甲乙を焼く / 甲　乙を焼く", "甲 乙 = ? # a:4 / 甲乙 = ? # a:5"),
  )
  expect sheet_for([("a", "塩", steps)])[1..].join(" / ") == rows
}

test "a question and a suggestion still go by the words alone" {
  expect printed("塩", "塩をソテー(強め)する")
    == ["4:3: question: what does ソテー強めする mean? [unclear]"]
  expect sheet_for([("a", "オニオンスライス", "オニオン スライスを焼く")])
    == ["[a]", "オニオン スライス = ? オニオンスライス # a:4"]
}

test "a wording that's partly in an answer is spelled as the author wrote it" {
  expect sheet_for([("a", "塩", "丁 ｺﾞ甲を焼く、ｺﾞ甲(乙")], "ゴ甲 = 丙、丙丙")
    == ["[a]", "丁 ｺﾞ甲 = ? # a:4", "丙丙 = ? # a:4", "丙 = ? # a:4", "ｺﾞ甲(乙 = ? # a:4"]
}

const spaced_pieces = [
  "謎",
  "ｿﾃｰ",
  "強め",
  "鶏肉",
  "と",
  "の",
  "する",
  "を焼く。",
  "を加え、",
  "\n",
  " ",
  "\u{3000}",
  "\t",
  "(",
  "】",
  "[1]",
  "♪",
  "印",
  "㌔",
  "℃",
  "\u{1b}",
  "\u{200b}",
  "\u{200e}",
  "\u{2028}",
]

type Pieces = List<u8> where it.size <= 60

test "each line of a sheet rewords its own line of the submission" (numbers: Pieces) {
  steps = numbers.map(number => spaced_pieces[Int(number) % spaced_pieces.size]).join("")
  submission = samples.submission("塩", "1. 塩を切る。 / 2. {steps}")
  supplied = samples.full_dictionary
  written = recipe.read(supplied, submission)
  report = check.check(supplied, submission)
  questions =
    report.notes.filter(note => note.kind is :unclear | :not_listed).map(note => note.quote)
  var sheet = Sheet.new()
  sheet.add("a", report)
  for row in sheet.rows().filter(row => row != "[a]") {
    answered = answers.parse(row.replace(" = ?", " = 鵺"))
    rewritten = rewording.reword(supplied, written, questions, answered, "a").steps
      .flat_map(step => step.passages)
      .filter(passage => passage.source.chars.has('鵺'))
    expect (row, rewritten.any(passage => row.ends_with(":{passage.source.number}"))) == (row, true)
  }
}

const odd_pieces = [
  "謎",
  "奥",
  "鶏肉",
  "を焼く。",
  "、",
  "\n",
  " ",
  "=",
  "＝",
  "#",
  "＃",
  "[",
  "]",
  "[1]",
  "-",
  "?",
  "\u{1b}",
  "\u{85}",
  "\u{1680}",
  "\u{2028}",
  "\u{200b}",
  "\u{feff}",
  "゛",
  "ﾞ",
  "…",
  "㌔",
]

fn odd_text(numbers: [u8]) -> Text {
  numbers.map(number => odd_pieces[Int(number) % odd_pieces.size]).join("")
}

// A listed name of thousands of characters takes seconds to look for in the steps.
type Name = List<u8> where it.size <= 50

test "an unedited sheet is a file of no answers" (run: List<(List<u8>, Name, List<u8>)>) {
  supplied = samples.full_dictionary
  var sheet = Sheet.new()
  for (name, food, steps) in run {
    submission = samples.submission("塩 / 謎{odd_text(food)}", "1. {odd_text(steps)}")
    sheet.add(odd_text(name), check.check(supplied, submission))
  }

  expect answers.parse(sheet.rows().join("\n")).is_empty()
}
