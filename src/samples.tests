// What the other tests share.
import ./answers
import ./check
import ./dictionary { Dictionary }
import ./recipe
import ./words { Token, Vocabulary }

pub const dictionary_file: [u8] = embed "../dictionary.txt"

pub const full_dictionary = parsed(dictionary_file.utf8_lossy())

// A site's own dictionary may be this small, so no rule may depend on dictionary.txt.
pub const small_dictionary = parsed(few_words)

fn parsed(text: Str) -> Dictionary {
  dictionary.parse(text) catch e { panic("line {e.line_number}: {e.message}") }
}

// Returns a submission with these ingredients and steps, each list separated by slashes with
// spaces. The first ingredient is on line 2.
pub fn submission(listed: Str, steps: Str) -> Text {
  "材料\n{listed.replace(" / ", "\n")}\n作り方\n{steps.replace(" / ", "\n")}\n"
}

// Returns each note as the command prints it, without the file's name.
pub fn printed(
  supplied: Dictionary,
  listed: Str,
  steps: Str,
  answers_file: Str = "",
) -> List<Text> {
  answered = answers.parse(answers_file) catch e { panic("{e.message}") }
  report = check.check(supplied, submission(listed, steps), answered) catch e {
    panic("{e.message}")
  }

  report.notes.map(note => {
    place = "{note.quote.line}:{note.quote.written_column}"
    "{place}: {note.severity.name}: {note.message} [{note.kind.code}]"
  })
}

// Returns the sentences of a submission's first step.
pub fn sentences(listed: Str, steps: Str) -> List<List<Token>> {
  supplied = full_dictionary
  read = recipe.read(supplied, submission(listed, steps)) catch e { panic("{e.message}") }
  Vocabulary.new(supplied, read.ingredients).sentences(supplied, read.steps[0])
}

// Returns each note's severity and the ingredients that it's about, as in "question 水、塩".
pub fn verdicts(supplied: Dictionary, listed: Str, steps: Str) -> Text {
  report = check.check(supplied, submission(listed, steps)) catch e { panic("{e.message}") }
  report.notes.map(note => "{note.severity.name} {report.kitchen.names(note.items)}").join(", ")
}

pub const few_words = """
  [foods]
  豚肉
  ひき肉
  ぶり
  卵
  卵黄
  卵白
  玉ねぎ
  小ねぎ
  にんじん
  じゃがいも
  キャベツ
  バナナ
  パスタ
  食パン
  [seasonings]
  しょうゆ 醤油
  みりん
  酒
  酢
  砂糖
  塩
  バター
  牛乳
  パン粉
  片栗粉
  薄力粉
  ごま油
  ごま
  [staples]
  水 湯
  [families]
  野菜: 玉ねぎ にんじん じゃがいも キャベツ
  [parts]
  卵: 卵黄 卵白
  [mixtures]
  タレ
  ソース
  卵液
  下味
  トッピング
  衣
  [liquids]
  水気
  [pans]
  フライパン
  鍋
  [bowls]
  ボウル
  バット
  保存容器
  型
  [dishes]
  皿
  器
  [actions]
  prepare: 切る 輪切り つぶす 取る おく 水にさらす 解凍
  put: 入れる 移す 流す 浸す
  add: 加える 戻す 味を調える
  top: かける のせる 添える まぶす ふる つける 絡める 下味をつける
  mix: 混ぜる 和える こねる
  beat: 溶く 溶かす 泡立てる
  cook: 焼く 炒める 煮る 煮詰める 熱する ゆでる 塩ゆで
  make: 作る
  set_aside: 取り出す
  drain: 湯を切る 水気を切る
  discard: 捨てる 切り落とす
  store: 保存する 冷凍する
  serve: 盛る
  [portions]
  1/2: 半量 半分
  rest: 残り 残った 余った
  a_little: 少々
  [units]
  ml
  小さじ: 5 ml
  大さじ: 15 ml
  g
  個
  本
  枚
  切れ
  [other_units]
  cm
  [fillers]
  いったん 強火 手早く 仕上げ 冷蔵庫 火 色 上 下 先
  """
