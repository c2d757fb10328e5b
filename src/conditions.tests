// A condition is passed over without a question, but an unknown word before it isn't.
import ./samples { checked, printed }
import ./sheet { Sheet }

const listed = "豚肉 200g / 玉ねぎ 1個 / 塩"

const unknown_verbs = [
  "ソテーして", "ソテーし", "いためて", "いれて", "ぶち入れて", "ぶち入れ", "いためておき",
  "ぶちこんで", "ころがして", "湯がいて", "あぶりながして",
]

const conditions = [
  "火が通ったら", "色が変わったら", "全体に火が通れば", "豚肉の色が変わったら", "焼き色がついたら",
  "とろみがついたら", "粘りが出たら", "芯まで火が通ったら", "香りがしたら", "色がこんがりしたら",
]

fn sheet_rows(steps: Str) -> List<Text> {
  var asked = Sheet.new()
  asked.add("-", checked(listed, steps))
  asked.rows()
}

test "an unknown verb before a condition is asked about as it is before a 、, and can be answered" {
  set_time_limit(120s)
  verb = unknown_verbs[each(0..unknown_verbs.size)]
  for food in ["玉ねぎを", "玉ねぎも", "玉ねぎ1個も", "野菜もさっと", "玉ねぎをフライパンで"] {
    for condition in conditions {
      steps = "フライパンで豚肉を炒める。 / {food}{verb}@{condition}器に盛る。"
      joined = steps.replace("@", "")
      found = printed(listed, joined)
      expect (joined, found) == (joined, printed(listed, steps.replace("@", "、")))
      expect found.any(note => note.ends_with("[unclear]"))

      rows = sheet_rows(joined)
      expect rows.size == 2 and rows == sheet_rows(steps.replace("@", "、"))
      expect (joined, printed(listed, joined, answers_file: "{verb} = 加えて"))
        == (joined, ["4:1: problem: 塩 is never added [never-added]"])
    }
  }
}

test "a word that isn't a verb gets its question too, if the condition starts after it" {
  expect printed("玉ねぎ", "玉ねぎをいため火が通ったら盛る。")
    == ["4:5: question: what does いため mean? [unclear]"]
}

test "a food isn't lost with an unknown verb before まで" {
  expect printed("玉ねぎ", "玉ねぎもソテーして火が通るまで混ぜる。")
    == ["4:5: question: what does ソテーして mean? [unclear]"]
}

test "a condition's own unknown words get no question" {
  step = each(
    "玉ねぎを加え、玉ねぎに火が通ったら",
    "玉ねぎを加えて粗熱が取れたら",
    "玉ねぎを加えて少しして色が変わったら",
    "玉ねぎを粗熱が取れたら加え、",
    "玉ねぎをてりが出たら加え、",
    "玉ねぎを完全に火が通ったら加え、",
    "玉ねぎを表面がかたくなって色が変わったら加え、",
    "玉ねぎを豚肉が白くなって脂が出たら加え、",
    "玉ねぎを甘みが出るまで炒め、",
    "玉ねぎをきれいな焼き色がつくまで炒め、",
    "玉ねぎを加え、玉ねぎも芯に火が通ったら",
  )
  expect printed(listed, "豚肉を塩で炒める。{step}器に盛る。") == []
}

test "an unknown verb before a condition gets a question" {
  expect printed(
    "豚肉 200g / 玉ねぎ 1個",
    "1. 豚肉を炒める。 / 2. 玉ねぎもソテーして火が通ったら器に盛る。",
    :small,
  ) == ["6:8: question: what does ソテーして mean? [unclear]"]
  expect printed(
    "豚肉 200g / 玉ねぎ 1個",
    "1. 豚肉を炒める。 / 2. 玉ねぎをいためて色が変わったら器に盛る。",
    :small,
  ) == ["6:8: question: what does いためて mean? [unclear]"]
  expect printed(
    "豚肉 200g / 玉ねぎ 1個",
    "1. 豚肉を炒める。 / 2. 豚肉の色が変わったら玉ねぎを加え、玉ねぎに火が通ったら器に盛る。",
    :small,
  ) == []
}

test "a question leaves out a condition that's in the middle of its wording, but the sheet has it" {
  steps = "豚肉を切る。豚肉を輪切りに余ったら謎を切り、"
  expect printed("豚肉", steps) == ["4:10: question: what does 輪切り謎 mean? [unclear]"]
  expect sheet_rows(steps) == ["[-]", "輪切りに余ったら謎 = ? # -:6"]
}
