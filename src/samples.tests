// What the other tests share.
import ./answers
import ./check { Report }
import ./dictionary { Dictionary }
import ./line { Quote }
import ./notes { Note }
import ./recipe
import ./trace
import ./words { Token, Vocabulary }

pub const dictionary_file: [u8] = embed "../dictionary.txt"

pub const full_dictionary = parsed(dictionary_file.utf8_lossy())

// A site's own dictionary may be this small, so no rule may depend on dictionary.txt.
const small_dictionary = parsed(few_words)

fn parsed(text: Str) -> Dictionary {
  dictionary.parse(text) catch e { panic("line {e.line_number}: {e.message}") }
}

// Returns a submission with these ingredients and steps, each list separated by slashes with
// spaces. The first ingredient is on line 2.
pub fn submission(listed: Str, steps: Str) -> Text {
  "材料\n{listed.replace(" / ", "\n")}\n作り方\n{steps.replace(" / ", "\n")}\n"
}

// Which dictionary a submission is checked with. With `both`, they have to give the same notes.
pub type Words = full | small | both

pub fn checked(listed: Str, steps: Str, words: Words = :full, answers_file: Str = "") -> Report {
  answered = answers.parse(answers_file) catch e { panic("{e.message}") }
  supplied = if words == :full { full_dictionary } else { small_dictionary }
  report = check.check(supplied, submission(listed, steps), answered) catch e {
    panic("{e.message}")
  }

  if words == :both {
    expect report.notes.map(as_printed) == printed(listed, steps, :full, answers_file)
  }

  report
}

fn at_place(quote: Quote, text: Str) -> Text { "{quote.line}:{quote.written_column}: {text}" }

fn without_place(note: Note) -> Text { "{note.severity.name}: {note.message} [{note.kind.code}]" }

fn as_printed(note: Note) -> Text { at_place(note.quote, without_place(note)) }

// Returns each note as the command prints it, without the file's name.
pub fn printed(
  listed: Str,
  steps: Str,
  words: Words = :full,
  answers_file: Str = "",
) -> List<Text> {
  checked(listed, steps, words, answers_file).notes.map(as_printed)
}

// Like `printed`, but without the lines and columns, for comparing two wordings of a recipe.
pub fn unplaced(listed: Str, steps: Str, words: Words = :full) -> List<Text> {
  checked(listed, steps, words).notes.map(without_place)
}

// Returns each note's line, severity and code, as in "3 problem never-added".
pub fn outline(listed: Str, steps: Str, words: Words = :full) -> List<Text> {
  checked(listed, steps, words).notes
    .map(note => "{note.quote.line} {note.severity.name} {note.kind.code}")
}

// Returns the notes' messages. Those of questions, and no others, end with a question mark.
pub fn messages(listed: Str, steps: Str) -> List<Text> {
  found = checked(listed, steps).notes
  for note in found {
    expect note.message.ends_with("?") == (note.severity == :question)
  }

  found.map(note => note.message)
}

// Returns each note's severity and the ingredients that it's about, as in "question 水、塩".
pub fn verdicts(listed: Str, steps: Str) -> Text {
  report = checked(listed, steps)
  report.notes.map(note => "{note.severity.name} {report.kitchen.names(note.items)}").join(", ")
}

// Returns each line of the trace, without the file's name.
pub fn traced(listed: Str, steps: Str, words: Words = :full) -> List<Text> {
  trace.describe(checked(listed, steps, words).kitchen)
    .map(((quote, text)) => at_place(quote, text))
}

// Returns the sentences of a submission's first step.
pub fn sentences(listed: Str, steps: Str) -> List<List<Token>> {
  supplied = full_dictionary
  read = recipe.read(supplied, submission(listed, steps)) catch e { panic("{e.message}") }
  Vocabulary.new(supplied, read.ingredients).sentences(supplied, read.steps[0])
}

pub const few_words = """
  [foods]
  豚肉
  ひき肉
  ぶり
  卵
  卵黄
  卵白
  玉ねぎ
  小ねぎ
  にんじん
  じゃがいも
  キャベツ
  バナナ
  パスタ
  食パン
  [seasonings]
  しょうゆ 醤油
  みりん
  酒
  酢
  砂糖
  塩
  バター
  牛乳
  パン粉
  片栗粉
  薄力粉
  ごま油
  ごま
  [staples]
  水 湯
  [families]
  野菜: 玉ねぎ にんじん じゃがいも キャベツ
  [parts]
  卵: 卵黄 卵白
  [mixtures]
  タレ
  ソース
  卵液
  下味
  トッピング
  衣
  [liquids]
  水気
  [pans]
  フライパン
  鍋
  [bowls]
  ボウル
  バット
  保存容器
  型
  [dishes]
  皿
  器
  [actions]
  prepare: 切る 輪切り つぶす 取る おく 水にさらす 解凍
  put: 入れる 移す 流す 浸す
  add: 加える 戻す 味を調える
  top: かける のせる 添える まぶす ふる つける 絡める 下味をつける
  mix: 混ぜる 和える こねる
  beat: 溶く 溶かす 泡立てる
  cook: 焼く 炒める 煮る 煮詰める 熱する ゆでる 塩ゆで
  make: 作る
  set_aside: 取り出す
  drain: 湯を切る 水気を切る
  discard: 捨てる 切り落とす
  store: 保存する 冷凍する
  serve: 盛る
  [portions]
  1/2: 半量 半分
  rest: 残り 残った 余った
  a_little: 少々
  [units]
  ml
  小さじ: 5 ml
  大さじ: 15 ml
  g
  個
  本
  枚
  切れ
  [other_units]
  cm
  [fillers]
  いったん 強火 手早く 仕上げ 冷蔵庫 火 色 上 下 先
  """
