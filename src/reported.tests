// Whole submissions from bug reports, with the small dictionary that they came with.
import ./samples { printed }

test "the steps below a tip are read" {
  steps = "フライパンで豚肉を炒める。 / ポイント：強火で手早く / 醤油を加える。 / 器に盛る。"
  expect printed("豚肉 200g / 醤油 大さじ1", steps, :small) == []
}

test "an amount chooses between two entries with one name" {
  expect printed(
    "砂糖 30g / バター 10g / 卵 2個 / 牛乳 200ml / 砂糖 50g",
    "1. ボウルに卵と牛乳と砂糖50gを入れて混ぜる。 / 2. フライパンにバターと砂糖30gを入れて熱する。 / 3. ①を加えて焼き、器に盛る。",
    :small,
  ) == []
}

test "野菜 may mean a vegetable that the dictionary lacks" {
  expect printed(
    "豚肉 200g / キャベツ 2枚 / ズッキーニ 1本 / 醤油 大さじ1 / みりん 大さじ1",
    "フライパンで豚肉を炒める。 / ポイント：強火で手早く / 野菜と醤油を加える。 / 器に盛る。",
    :small,
  )
    == [
      "4:1: question: ズッキーニ is never added, or do the steps mean something else? [never-added]",
      "6:1: problem: みりん is never added [never-added]",
    ]
}

test "a food that the dictionary lacks may come after an amount in the list" {
  expect printed(
    "豚肉 200g、ナンプラー 小さじ1 / 大さじ1 コチュジャン",
    "1. フライパンで豚肉を焼き、コチュジャンを加える。 / 2. 器に盛る。",
    :small,
  )
    == [
      "2:9: question: ナンプラー is never added, or do the steps mean something else? [never-added]",
    ]
}

test "what's cooked until it's done goes in, unless the pan has a food" {
  expect printed(
    "玉ねぎ 1個 / 豚肉 200g / じゃがいも 2個 / バター 10g",
    "1. 鍋にバターを熱し、玉ねぎが透き通るまで炒める。 / 2. 豚肉と水を加え、じゃがいもが柔らかくなるまで煮る。 / 3. 器に盛る。",
    :small,
  )
    == [
      "4:1: question: じゃがいも is never added, or do the steps mean something else? [never-added]",
    ]
}

test "pork that's moved to a plate and forgotten gets a question" {
  expect printed(
    "豚肉 200g / 玉ねぎ 1個 / 醤油 大さじ1",
    "1. フライパンで豚肉を焼き、いったん皿に移す。 / 2. 玉ねぎを炒め、醤油を加える。 / 3. 器に盛る。",
    :small,
  )
    == [
      "6:22: question: 豚肉 is set aside in step 1 and never reaches the dish, or do the steps mean something else? [set-aside]",
    ]
}

test "a sauce is poured on the pork that was taken out onto a plate" {
  expect printed(
    "豚肉 200g / 醤油 大さじ1 / みりん 大さじ1",
    "1. フライパンで豚肉を焼き、皿に取る。 / 2. フライパンで醤油とみりんを煮詰め、かける。",
    :small,
  ) == []
}

test "implied water and salt get no note once they're poured off" {
  expect printed(
    "パスタ 100g / 水 1000ml / 塩 10g / バター 10g / 醤油 小さじ1",
    "1. パスタを塩ゆでする。 / 2. 湯を切り、バターを和える。 / 3. 器に盛る。",
    :small,
  ) == ["6:1: problem: 醤油 is never added [never-added]"]
}

test "implied water gets a question if the food is only dried" {
  expect printed(
    "じゃがいも 2個 / 豚肉 200g / 水 400ml / 醤油 大さじ2",
    "1. じゃがいもを水にさらし、水気を切る。 / 2. 鍋で豚肉とじゃがいもを炒め、醤油を加えて煮る。 / 3. 器に盛る。",
    :small,
  ) == ["4:1: question: 水 is never added, or do the steps mean something else? [never-added]"]
}
