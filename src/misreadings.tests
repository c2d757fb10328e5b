// Whole submissions that were once misread, with the small dictionary that they came with.
import ./samples { printed }

test "what's stored whole and never added is reported" {
  expect printed(
    "豚肉 200g / ★しょうゆ 大さじ2 / ★みりん 大さじ2",
    "1. ボウルで★を混ぜてタレを作り、冷蔵庫で保存する。 / 2. フライパンで豚肉を炒める。 / 3. 器に盛る。",
    :small,
  )
    == [
      "6:16: problem: the mixture of しょうゆ、みりん from step 1 never reaches the dish [not-in-dish]",
    ]
  expect printed(
    "豚肉 200g / 玉ねぎ 1個",
    "1. 豚肉は使うまで冷蔵庫で保存する。 / 2. フライパンで玉ねぎを炒める。 / 3. 器に盛る。",
    :small,
  ) == ["2:1: problem: 豚肉 is never added [never-added]"]
  expect printed(
    "豚肉 200g / 玉ねぎ 1個",
    "1. 豚肉を冷凍する。 / 2. 豚肉を解凍して切る。 / 3. フライパンで玉ねぎを炒め、器に盛る。",
    :small,
  ) == ["2:1: problem: 豚肉 is prepared in step 2 but never added [never-added]"]
}

test "a leftover, a dish and what's taken out again may be stored" {
  expect printed(
    "豚肉 200g / ★しょうゆ 大さじ2 / ★みりん 大さじ2",
    "1. ボウルで★を混ぜてタレを作り、冷蔵庫で保存する。 / 2. フライパンで豚肉を炒め、タレを加える。 / 3. 器に盛る。",
    :small,
  ) == []
  expect printed(
    "豚肉 200g / ★しょうゆ 大さじ2 / ★みりん 大さじ2",
    "1. フライパンで豚肉を炒め、★を加える。 / 2. 保存容器に入れて冷蔵庫で保存する。",
    :small,
  ) == []
  expect printed(
    "★しょうゆ 大さじ2 / ★みりん 大さじ2",
    "1. ボウルで★を混ぜてタレを作り、冷蔵庫で保存する。",
    :small,
  ) == []
  expect printed("バナナ 2本", "1. バナナは切って冷凍する。", :small) == []
  expect printed(
    "豚肉 200g / 玉ねぎ 1個",
    "1. 玉ねぎの半量は冷凍する。 / 2. フライパンで豚肉と残りの玉ねぎを炒め、器に盛る。",
    :small,
  ) == []
}

test "①の野菜 and 野菜を戻す mean just the vegetables that were handled" {
  expect printed(
    "豚肉 200g / 玉ねぎ 1個 / にんじん 1本 / キャベツ 2枚",
    "1. 玉ねぎとにんじんを切る。 / 2. フライパンで豚肉を炒め、①の野菜を加える。 / 3. 器に盛る。",
    :small,
  ) == ["5:1: problem: キャベツ is never added [never-added]"]
  expect printed(
    "豚肉 200g / 玉ねぎ 1個 / にんじん 1本 / キャベツ 2枚",
    "1. フライパンで玉ねぎとにんじんを炒めて取り出す。 / 2. 豚肉を炒め、①の野菜を戻す。 / 3. 器に盛り、キャベツを添える。",
    :small,
  ) == []
  expect printed(
    "豚肉 200g / 玉ねぎ 1個 / にんじん 1本 / キャベツ 2枚",
    "1. フライパンで玉ねぎとにんじんを炒めて取り出す。 / 2. 豚肉を炒め、炒めた野菜を戻す。 / 3. 器に盛り、キャベツを添える。",
    :small,
  ) == []
  expect printed(
    "豚肉 200g / 玉ねぎ 1個 / にんじん 1本 / キャベツ 2枚",
    "1. フライパンで玉ねぎとにんじんを炒めて取り出す。 / 2. 豚肉を炒め、野菜を戻す。 / 3. 器に盛り、キャベツを添える。",
    :small,
  ) == []
  expect printed(
    "豚肉 200g / 玉ねぎ 1個 / 【ソース】 / 玉ねぎ 1/4個 / しょうゆ 大さじ1",
    "1. フライパンで玉ねぎを炒めて取り出す。 / 2. 豚肉を焼き、①の玉ねぎを戻す。 / 3. ソースを加え、器に盛る。",
    :small,
  ) == []
}

test "brackets that only say which food is meant add nothing more" {
  expect printed(
    "卵黄 2個 / 砂糖(A) 20g / 卵白 2個 / 砂糖(B) 40g",
    "1. ボウルに卵黄と砂糖(A)を入れて混ぜる。 / 2. 別のボウルで卵白と砂糖(B)を泡立てる。 / 3. ①に②を加え、型に流して焼く。",
    :small,
  ) == []
  expect printed(
    "卵黄 2個 / 砂糖(A) 20g / 卵白 2個 / 砂糖(B) 40g",
    "1. ボウルに卵黄を入れて混ぜる。 / 2. 別のボウルで卵白と砂糖(B)を泡立てる。 / 3. ①に②を加え、型に流して焼く。",
    :small,
  ) == ["3:1: problem: 砂糖 is never added [never-added]"]
  expect printed(
    "豚肉 200g / ★しょうゆ 大さじ2 / ★みりん 大さじ2",
    "1. フライパンで豚肉を炒める。 / 2. ★の調味料(しょうゆ、みりん)を加える。 / 3. 器に盛る。",
    :small,
  ) == []
  expect printed(
    "豚肉 200g / 玉ねぎ 1個",
    "1. 玉ねぎを切る。 / 2. フライパンで豚肉を炒め、玉ねぎ(①)を加える。 / 3. 器に盛る。",
    :small,
  ) == []
}

test "an unknown verb before a condition gets a question" {
  expect printed(
    "豚肉 200g / 玉ねぎ 1個",
    "1. 豚肉を炒める。 / 2. 玉ねぎもソテーして火が通ったら器に盛る。",
    :small,
  ) == ["6:8: question: what does ソテーして mean? [unclear]"]
  expect printed(
    "豚肉 200g / 玉ねぎ 1個",
    "1. 豚肉を炒める。 / 2. 玉ねぎをいためて色が変わったら器に盛る。",
    :small,
  ) == ["6:8: question: what does いためて mean? [unclear]"]
  expect printed(
    "豚肉 200g / 玉ねぎ 1個",
    "1. 豚肉を炒める。 / 2. 豚肉の色が変わったら玉ねぎを加え、玉ねぎに火が通ったら器に盛る。",
    :small,
  ) == []
}

test "trimming a food cuts it, and discards none of it" {
  expect printed(
    "豚肉 200g / にんじん 1本",
    "1. にんじんは上下を切り落とす。 / 2. フライパンで豚肉とにんじんを焼き、器に盛る。",
    :small,
  ) == []
  expect printed(
    "豚肉 200g / にんじん 1本",
    "1. にんじんは1cm切り落とす。 / 2. フライパンで豚肉とにんじんを焼き、器に盛る。",
    :small,
  ) == []
  expect printed(
    "豚肉 200g / にんじん 1本",
    "1. にんじんの先を切り落とす。 / 2. フライパンで豚肉を焼き、器に盛る。",
    :small,
  ) == ["3:1: problem: にんじん is prepared in step 1 but never added [never-added]"]
  expect printed(
    "豚肉 200g / にんじん 1本",
    "1. にんじんの半量を切り落とす。 / 2. フライパンで豚肉と残りのにんじんを焼き、器に盛る。",
    :small,
  ) == []
}
