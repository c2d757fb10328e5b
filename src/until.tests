// Foods that a step names only to say how long it cooks them.
import ./samples { printed, verdicts }

// `@` is what's described.
table Until | text: Str {
  plain     | "@がしんなりするまで炒める。"
  color     | "@の色が変わるまで焼く。"
  through   | "@に火が通るまで、弱火で5分煮る。"
  covered   | "@が柔らかくなるまで蓋をして蒸す。"
  stirred   | "@が透き通るまで混ぜながら炒める。"
  named_pan | "@がしんなりするまでフライパンで炒める。"
}

table Subject | text: Str {
  one         | "なす"
  two         | "なすとピーマン"
  family      | "野菜"
  group       | "★"
}

const stir_fry = "豚肉 / ★なす / ★ピーマン / バター / 酒"

test "in a pan with no food, describing foods gives the notes that cooking them does" {
  set_time_limit(120s)
  (until, subject) = (each(Until.all).text, each(Subject.all).text)
  verb = if until.contains("混ぜながら") { "炒めて混ぜる" } else { "炒める" }
  starts = [
    "フライパンにバターを熱し、",
    "フライパンにバターを熱する。 / ",
    "なすを切る。 / フライパンにバターを熱し、",
    "フライパンで豚肉を焼いて取り出す。 / バターを熱し、",
    "鍋で豚肉を煮る。 / フライパンにバターを熱し、",
    "豚肉を切る。 / フライパンにバターを熱し、",
    "豚肉に酒をふる。 / フライパンにバターを熱し、",
  ]
  for start in starts {
    for end in ["", "豚肉と酒を加える。", "ピーマンを加える。"] {
      steps = "{start}{until.replace("@", subject)} / {end}器に盛る。"
      direct = "{start}{subject}を{verb}。 / {end}器に盛る。"
      expect (steps, verdicts(stir_fry, steps)) == (steps, verdicts(stir_fry, direct))
    }
  }
}

test "in a pan with a food, nothing goes in, and just what's described is only a question" {
  start = each("フライパンで豚肉を焼く。 / ", "フライパンに豚肉を入れ、")
  steps = "{start}{each(Until.all).text.replace("@", each("なす", "野菜"))}"
  expect verdicts("豚肉 / なす / 酒", steps) == "question なす, problem 酒"
  expect verdicts("豚肉 / なす / 酒", "{steps} / なすと酒を加える。") == ""
}

test "nothing goes in if the verb has a food of its own, or some has been added" {
  steps = each(
    "豚肉をなすがしんなりするまで炒める。",
    "耐熱皿に豚肉を入れる。 / なすが柔らかくなるまで加熱する。",
    "ボウルに豚肉を入れる。 / フライパンで豚肉となすに火が通るまで炒める。",
  )
  expect verdicts("豚肉 / なす", steps) == "question なす"
  expect verdicts("なす", "皿になすの半量を盛る。 / 鍋でなすが柔らかくなるまで煮る。")
    == "problem なす"
}

test "other descriptions neither add nor excuse anything" {
  step = each(
    "なすがしんなりしたら炒める。",
    "なすが焦げないように炒める。",
    "なすがしんなりするまで混ぜる。",
    "なすが冷めるまでおき、焼く。",
  )
  expect verdicts("バター / なす", "鍋にバターを熱し、{step}") == "problem なす"
  expect verdicts("豚肉 / サラダ油 / ごま油", "油で豚肉を焼き、油が回るまで炒める。")
    == "problem ごま油"
}

test "what was cut along with a described food is cooked too, unless it's for later" {
  until = "なすがしんなりするまで炒める。"
  steps = each(
    "なすと豚肉を切る。 / バターを熱し、{until}",
    "なすと豚肉を切る。 / バターを熱し、{until} / 豚肉を加える。",
    "豚肉にバターを塗る。 / {until} / 豚肉を加える。",
    "豚肉にバターを塗る。 / {until} / 1を加える。",
    "バターで豚肉を焼いて皿に移し、{until} / 豚肉を戻す。",
    "豚肉となすを切る。 / 鍋でバターが溶けるまで炒める。",
    "バターで豚肉を焼いて取り出し、{until} / 豚肉を戻す。",
    "バターを溶かし、豚肉、{until}",
    "なすの半量を取っておく。 / 豚肉を切る。 / バターで{until} / 豚肉と1を加える。",
    "豚肉となすを切る。 / 鍋でバターが溶けるまで熱する。 / 豚肉となすを加える。",
  )
  expect verdicts("豚肉 / なす / バター", "{steps} / 器に盛る。") == ""
}

test "the fat that comes out of a food isn't the oil that's listed" {
  start = "豚肉を切る。 / フライパンで油が出るまで焼く。"
  expect verdicts("豚肉 / ごま油", "{start} / ごま油を加える。") == ""
  expect verdicts("豚肉 / ごま油", start) == "problem ごま油"
  expect verdicts("豚肉", start) == ""
}

test "what's described in a sentence that can't be followed is no problem" {
  expect verdicts("豚肉 / なす", "豚肉をソテーし、なすがしんなりするまで炒める。")
    == "question なす, question 豚肉"
}

test "a sauce that's mixed just before can still be forgotten" {
  steps = "ボウルで★を混ぜる。 / フライパンでなすがしんなりするまで炒める。 / 器に盛る。"
  expect verdicts("なす / ★酒 / ★塩", steps) == "problem 酒、塩"
}

test "what's cooked until it's done goes in, unless the pan has a food" {
  expect printed(
    "玉ねぎ 1個 / 豚肉 200g / じゃがいも 2個 / バター 10g",
    "1. 鍋にバターを熱し、玉ねぎが透き通るまで炒める。 / 2. 豚肉と水を加え、じゃがいもが柔らかくなるまで煮る。 / 3. 器に盛る。",
    :small,
  )
    == [
      "4:1: question: じゃがいも is never added, or do the steps mean something else? [never-added]",
    ]
}
