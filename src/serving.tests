// What's only resting on a plate, or is only finished as a sauce, hasn't reached the dish.
import ./samples { printed, verdicts }

test "meat that's taken out onto a plate, and a finished sauce, can still be forgotten" {
  expect printed("豚肉 / ねぎ", "豚肉を焼いていったん皿に取る。 / ねぎを炒める。 / 器に盛る。").size
    == 1
  expect printed("豚肉 / ★酒 / ★塩", "★を混ぜたらタレの完成。 / 豚肉を焼いて皿に盛る。").size == 1
}

test "a mixture that's called finished on the way is noted unless it's used" {
  finish = each("タレの完成", "タレの出来上がり", "タレは完成です")
  start = "{each("★を混ぜたら", "小鍋で★を煮詰めて")}{finish}。 / 豚肉を焼く。"
  expect printed("豚肉 / ★酒 / ★塩", "{start} / タレをかける。") == []
  [note] = printed("豚肉 / ★酒 / ★塩", "{start}{each("", "皿に盛る。")}") else panic("one note")
  expect note.contains("the mixture of 酒、塩") and note.contains("never reaches the dish")
}

test "what's finished last, or is laid on the plate for the dish, gets no note" {
  steps = each(
    "豚肉を焼いて皿に盛る。 / 鍋でキャベツを煮たらスープの完成。",
    "皿にキャベツを敷いておく。 / 豚肉を焼いて皿に盛る。",
    "豚肉を焼いて皿に取る。 / キャベツを添える。",
    "豚肉を焼いて皿に取る。 / キャベツを炒め、1にのせる。",
    "豚肉とキャベツを焼いて皿に取る。",
  )
  expect printed("豚肉 / キャベツ", steps) == []
}

test "a second dish that may be served as it is gets a question at most" {
  start = each(
    "鍋でキャベツを煮たらスープの完成。",
    "キャベツを炒めて皿に取る。",
    "器にキャベツを入れて混ぜておく。",
  )
  found = printed("豚肉 / キャベツ", "{start} / 別のフライパンで豚肉を焼き、別の皿に盛る。")
  expect found.filter(note => note.contains(": problem: ")) == []
  dip = printed("豚肉 / ★酒 / ★塩", "豚肉を焼いて皿に盛る。 / 小鍋で★を煮詰めて器に取る。")
  expect dip.filter(note => note.contains(": problem: ")) == []
}

test "a plate that's left while something else is served gets one note, whatever its verb" {
  dish = each("皿", "丼")
  rest = each("ねぎを炒めて器に盛る。", "ねぎを炒める。 / 別の皿に移す。", "お椀にねぎを入れる。")
  [taken, moved] = ["取る", each("移す", "のせる", "乗せておく")].map(
    verb => printed("豚肉 / ねぎ", "豚肉を焼いて{dish}に{verb}。 / {rest}")
  ) else panic("two")
  expect moved == taken
  expect moved is [note] and note.contains(": question: 豚肉 is set aside in step 1")
}

test "a plate gets no note if it's served last, or anything goes onto it or comes off it" {
  steps = each(
    "ねぎを器に盛る。 / @",
    "@ / ねぎを炒めて皿に盛る。",
    "@ / ねぎの半量を添える。 / 残りを器に盛る。",
    "@ / ねぎを炒め、豚肉を戻す。 / 器に盛る。",
    "@ / ねぎを炒め、豚肉の半量を戻す。 / 器に盛る。",
    "@完成。 / ねぎを器に盛る。",
    "皿にねぎの半量を敷く。 / @ / 残りのねぎを器に盛る。",
  )
  moving = "豚肉を焼いて皿に{each("移す", "のせる")}。"
  expect printed("豚肉 / ねぎ", steps.replace("@", moving)) == []
}

// The rice is served too, so that nothing passes by being taken for the dish.
test "a topping with no noun is served with all that's on the plate" {
  start = each(
    "フライパンで豚肉となすを焼き、皿に@。",
    "フライパンで豚肉を焼き、皿に@。 / なすを焼き、皿に@。",
    "豚肉となすを焼く。 / なすを皿に取る。 / 豚肉も皿に@。",
  ).replace("@", each("取る", "移しておく", "取り出す", "移す"))
  for topping in ["★を煮詰め、", "鍋に★を入れて", "ボウルで★を混ぜる。 / 上に", "★は刻んで"] {
    for (listed, verb) in [
      ("★酒 / ★塩", "かける"),
      ("★ねぎ", "のせる"),
      ("★ねぎ / ★塩", "添える"),
    ] {
      steps = "{start} / {topping}{verb}。 / ご飯を器に盛る。"
      expect (steps, printed("豚肉 / なす / ご飯 / {listed}", steps)) == (steps, List<Text>())
    }
  }
}

test "a plate is still asked about if the topping goes somewhere else" {
  rest = each(
    "ご飯を器に盛る。 / 酒を煮詰め、かける。",
    "ご飯を炒める。 / 鍋で酒を煮詰め、かける。 / 器に盛る。",
    "鍋にご飯と酒を入れ、とろ火にかける。 / 器に盛る。",
    "ご飯を炒め、酒を加えて絡める。 / 器に盛る。",
  )
  expect verdicts("豚肉 / ご飯 / 酒", "フライパンで豚肉を焼き、皿に取る。 / {rest}")
    == "question 豚肉"
  expect verdicts(
    "豚肉 / なす / 酒",
    "豚肉を焼き、皿に取る。 / なすを焼き、別の皿に取る。 / 酒を煮詰め、かける。",
  ) == "question 豚肉"
}

test "pork that's moved to a plate and forgotten gets a question" {
  expect printed(
    "豚肉 200g / 玉ねぎ 1個 / 醤油 大さじ1",
    "1. フライパンで豚肉を焼き、いったん皿に移す。 / 2. 玉ねぎを炒め、醤油を加える。 / 3. 器に盛る。",
    :small,
  )
    == [
      "6:22: question: 豚肉 is set aside in step 1 and never reaches the dish, or do the steps mean something else? [set-aside]",
    ]
}

test "a sauce is poured on the pork that was taken out onto a plate" {
  expect printed(
    "豚肉 200g / 醤油 大さじ1 / みりん 大さじ1",
    "1. フライパンで豚肉を焼き、皿に取る。 / 2. フライパンで醤油とみりんを煮詰め、かける。",
    :small,
  ) == []
}
