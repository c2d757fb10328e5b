// Returns the answer that a text starts with, in the submission of this name.
fn answer_to(file: Str, text: Str, name: Str = "a.txt") -> Reading? {
  source = Line.new(1, text)
  parse(file).longest_at(heading_for(name), source, 0, source.chars.size)?.reading
}

test "blank lines, spaces and comments are left out" {
  file = each(
    "鍋肌=ﾌﾗｲﾊﾟﾝ",
    "\u{feff}# a = b\r\n\r\n \t鍋肌 = ﾌﾗｲﾊﾟﾝ # or = 鍋\r\n",
    "　\r　鍋肌　＝　ﾌﾗｲﾊﾟﾝ　",
  )
  expect answer_to(file, "鍋肌から") == :wording("ﾌﾗｲﾊﾟﾝ")
}

test "a lone dash is a filler, and a question mark is no answer yet" {
  expect answer_to("奥 = {each("-", "－")}", "奥") == :filler
  expect answer_to("奥 = -に", "奥") == :wording("-に")
  expect answer_to("奥 = {each("?", "？", "? 鍋", "?鍋")}", "奥") is none
  expect answer_to("奥 = ?\n奥 = 鍋\n奥 = ? 皿\n[a.txt]\n奥 = ?", "奥") == :wording("鍋")
}

test "the longest wording wins, and then the submission's own answer" {
  file = "カレー = ①\nカレーの鍋 = 鍋\n[a.txt]\nカレー = ②\n[b.txt]\nカレーの = ③の"
  expect answer_to(file, "カレーの鍋に") == :wording("鍋")
  expect answer_to(file, "カレーの皿に") == :wording("②")
  expect answer_to(file, "カレーの皿に", name: "b.txt") == :wording("③の")
  expect answer_to(file, "カレーの皿に", name: "A.txt") == :wording("①")
}

test "a wording matches in any width, but letter for letter and only whole characters" {
  expect answer_to("ﾀﾞﾚ = ★", "ダレ") == :wording("★")
  expect answer_to("ダレ = ★", "ﾀﾞﾚ") == :wording("★")
  expect answer_to("ダレ = ★", each("だれ", "ダ レ", "タレ")) is none
  expect answer_to("ﾀ = ★", "ﾀﾞ") is none
  expect answer_to("キ = ★", "㌔") is none
}

test "a heading has the name that the notes do" {
  name = each("-", "レシピ/ａ b.txt", "no#1.txt", "a=b.txt", "a[1].txt")
  expect answer_to(" [{name}] # see [b.txt]\n奥 = -", "奥", name) == :filler
  expect answer_to("[{name}]\n奥 = -", "奥", name: "b.txt") is none
  expect answer_to("[a\u{fffd}b]\n奥 = -", "奥", name: "a\nb") == :filler
  expect answer_to("[3] = [2]", "[3]") == :wording("[2]")
}

table NamePiece | text: Str {
  letter        | "a"
  open          | "["
  close         | "]"
  hash          | "#"
  equals        | "="
  space         | " "
  line_break    | "\n"
}

test "any name's heading is read back" (pieces: List<NamePiece>) {
  name = pieces.map(piece => piece.text).join("")
  expect answer_to("奥 = 鍋\n[{heading_for(name)}]\n奥 = -", "奥", name) == :filler
}

test "a mistake is reported with its line" {
  (row, message) = each(
    ("鍋肌", "expected WORDING = ANSWER"),
    ("鍋肌 # = -", "expected WORDING = ANSWER"),
    ("[b.txt", "expected WORDING = ANSWER"),
    ("[b.txt] 鍋肌", "expected WORDING = ANSWER"),
    (" = ?", "expected a wording before the ="),
    ("\u{200b} = 鍋", "expected a wording before the ="),
    ("鍋肌 =　# 鍋", "expected an answer after the ="),
    ("ﾀﾚ = -", "ﾀﾚ already has another answer"),
  )
  expect parse("タレ = ★\n\n{row}") fails Error { line_number: 3, message }
}

test "an answer may be repeated, and may differ only in another section" {
  expect answer_to("謎 = ﾀﾚ\n謎 = タレ\n[b.txt]\n謎 = ★", "謎") == :wording("ﾀﾚ")
  expect parse("[a]\n謎 = ★\n[b]\n謎 = ☆\n[a]\n謎 = ☆") fails Error { line_number: 6, .. }
}
