import ./samples

// Returns the sheet for these submissions, each of which has a name, a list and steps.
fn sheet_for(run: [(Str, Str, Str)], answers_file: Str = "") -> List<Text> {
  supplied = samples.dictionary()
  var sheet = Sheet.new()
  for (name, listed, steps) in run {
    submission = samples.submission(listed, steps)
    sheet.add(name, check.check(supplied, submission, answers.parse(answers_file), name))
  }

  sheet.rows()
}

test "each wording comes once, by its first place" {
  steps = "なすを鶏肉にのせる / 奥に寄せ、 / 手前に置く / ﾓﾂを焼く / モツ、奥を焼く"
  expect sheet_for([("a", "塩", steps)])
    == ["[a]", "なす = ? # a:4", "鶏肉 = ? # a:4", "奥 = ? # a:5", "手前 = ? # a:6", "ﾓﾂ = ? # a:7"]
}

test "other questions, and wordings that would spoil their line, are left out" {
  steps = each("それを焼く", "タレをかける", "③を焼く", "塩を", "謎=謎を焼く", "謎#に塩をふる")
  expect samples.printed(samples.dictionary(), "塩", steps).any(note => note.ends_with("[unclear]"))
  expect sheet_for([("a", "塩", steps)]) == []
}

test "a name is suggested if it's the only one with the wording's characters in order" {
  (listed, wording, answer) = each(
    ("豚ﾛｰｽ薄切り肉 / 塩", "豚肉", "? 豚ﾛｰｽ薄切り肉"),
    ("豆もやし", "ﾓﾔｼ", "? 豆もやし"),
    ("ミニアスパラ", "あすぱら", "? ミニアスパラ"),
    ("ｱｽﾊﾟﾗ 1本 / ★アスパラ 1本", "アパ", "? ｱｽﾊﾟﾗ"),
    ("アスパラ / ミニアスパラ", "アパ", "?"),
    ("アスパラ", "パア", "?"),
    ("アスパラ", "アア", "?"),
    ("醤油", "ショウユ", "?"),
    ("【香味だれ】 / 塩 少々", "香だ", "?"),
  )
  expect sheet_for([("a", listed, "{wording}を焼く")])[1].starts_with("{wording} = {answer} # a:")
}

test "a food that the steps separate is suggested as it's listed" {
  expect sheet_for([("a", "タマゴ", "卵黄を混ぜる。タゴを焼く")])
    == ["[a]", "タゴ = ? タマゴ # a:4"]
}

test "shared wordings count only the submissions that have no suggestion" {
  run = [
    ("a", "牛モツ", "モツを焼く"),
    ("b", "塩", "乙を焼く / 甲を焼く / ﾓﾂを焼く / 丙を焼く"),
    ("c", "塩", "丙を焼く / モツを焼く / 甲を焼く / 乙を焼く"),
    ("d", "塩", "丙を焼く / 丁を焼く"),
    ("d", "塩", "丙を焼く / 丁を焼く"),
  ]
  expect sheet_for(run) == [
    "丙 = ? # 3 submissions, first b:7",
    "乙 = ? # 2 submissions, first b:4",
    "甲 = ? # 2 submissions, first b:5",
    "ﾓﾂ = ? # 2 submissions, first b:6",
    "[a]",
    "モツ = ? 牛モツ # a:4",
    "[d]",
    "丁 = ? # d:5",
  ]
}

test "what's unknown in an answer is asked about" {
  expect sheet_for([("a", "塩", "甲を焼く")], "甲 = 丙と乙") == ["[a]", "丙と乙 = ? # a:4"]
  expect sheet_for([("a", "塩", "甲を焼く")], "甲 = 丙、乙")
    == ["[a]", "丙 = ? # a:4", "乙 = ? # a:4"]
}

test "a sheet can't send escapes to the terminal" {
  expect sheet_for([("a\nb", "塩", "謎\u{1b}を焼く")])
    == ["[a\u{fffd}b]", "謎\u{fffd} = ? # a\u{fffd}b:4"]
}

const odd_pieces = [
  "謎",
  "奥",
  "鶏肉",
  "を焼く。",
  "、",
  "\n",
  " ",
  "=",
  "＝",
  "#",
  "＃",
  "[",
  "]",
  "[1]",
  "-",
  "?",
  "\u{1b}",
  "\u{85}",
  "\u{1680}",
  "\u{2028}",
  "\u{200b}",
  "\u{feff}",
  "゛",
  "ﾞ",
  "…",
  "㌔",
]

fn odd_text(numbers: [u8]) -> Text {
  numbers.map(number => odd_pieces[Int(number) % odd_pieces.size]).join("")
}

// A listed name of thousands of characters takes seconds to look for in the steps.
type Name = List<u8> where it.size <= 50

test "an unedited sheet is a file of no answers" (run: List<(List<u8>, Name, List<u8>)>) {
  supplied = samples.dictionary()
  var sheet = Sheet.new()
  for (name, food, steps) in run {
    submission = samples.submission("塩 / 謎{odd_text(food)}", "1. {odd_text(steps)}")
    sheet.add(odd_text(name), check.check(supplied, submission))
  }

  expect answers.parse(sheet.rows().join("\n")).is_empty()
}
