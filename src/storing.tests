// A leftover that's stored for another day isn't forgotten, and nothing else goes with it.
import ./samples { printed, traced, verdicts }

const pork = "豚肉 200g / ★しょうゆ 大さじ2 / ★みりん 大さじ2"
const with_onion = "豚肉 200g / 玉ねぎ 1個"
const half_sauce = "ボウルで★を混ぜてタレを作る。 / フライパンで豚肉を焼き、タレの半量を加える。"
const half_onion = "フライパンで豚肉と玉ねぎの半量を炒める。"

// Returns what each line of the trace says is stored.
fn stored_by(listed: Str, steps: Str) -> List<Text> {
  var stored = List<Text>()
  for row in traced(listed, steps) {
    move = row.strip_suffix(" -> stored") else continue
    foods = move.cut_last(':').1 else panic("a row has its step")
    stored.push(foods.trim())
  }

  stored
}

test "the rest of a sauce can be stored" {
  steps = "{half_sauce} / 器に盛る。 / 残りのタレは冷蔵庫で保存する。"
  expect printed(pork, steps) == []
  expect traced(pork, steps) == [
    "6:7: step 1: しょうゆ, みりん -> ボウル #1",
    "7:10: step 2: 豚肉 -> フライパン #2",
    "7:19: step 2: 1/2 of しょうゆ, 1/2 of みりん -> フライパン #2",
    "8:3: step 3: 豚肉, 1/2 of しょうゆ, 1/2 of みりん -> 器 #3 (the dish)",
    "9:11: step 4: 1/2 of しょうゆ, 1/2 of みりん -> stored",
  ]
}

test "what's left after a portion is stored still has to be added" {
  expect printed(with_onion, "{half_onion}玉ねぎの1/4は冷凍する。 / 器に盛る。")
    == ["3:1: problem: 1/4 of 玉ねぎ is left after step 1 and never added [partly-added]"]
  expect printed(with_onion, "{half_onion}玉ねぎの3/4は冷凍する。")
    == ["5:21: problem: this takes 3/4 of 玉ねぎ, but only 1/2 is left [used-twice]"]
}

test "storing has the notes and the trace that discarding has" {
  verb = each("保存する", "冷凍保存します", "冷蔵保存してください", "冷凍できる", "保存できます")
  (listed, steps) = each(
    (with_onion, "{half_onion} / 器に盛る。 / 残りの玉ねぎは冷凍庫で2週間@。"),
    (with_onion, "{half_onion}残りは3日間@。 / 器に盛る。"),
    (with_onion, "玉ねぎの1/4は@。 / フライパンで豚肉と残りの玉ねぎを炒める。 / 器に盛る。"),
    (pork, "フライパンで豚肉を焼き、★の半量を加える。 / 残りの★は@。 / 器に盛る。"),
    (pork, "{half_sauce}残りは@。 / 器に盛る。"),
    (pork, "{half_sauce} / ボウルの中身は@。 / 器に盛る。"),
    (pork, "{half_sauce} / ①は@。 / 器に盛る。"),
    (pork, "鍋で豚肉と★を煮る。 / 煮汁は@。 / 器に盛る。"),
    (pork, "豚肉に★の半量をかける。 / 残った漬け汁は@。 / 豚肉を焼く。"),
    ("パスタ / 水 1l", "鍋でパスタをゆでて取り出す。 / ゆで汁は@。 / パスタを皿に盛る。"),
    (pork, "豚肉を★で焼く。 / 残りの☆は@。"),
    (
      "{pork} / 玉ねぎ",
      "{half_sauce}玉ねぎの半量を加える。 / 残りの玉ねぎと残りのタレは@。 / 器に盛る。",
    ),
  )
  stored = steps.replace("@", verb)
  discarded = steps.replace("@", "捨てる")
  expect printed(listed, stored) == printed(listed, discarded)
  expect traced(listed, stored)
    == traced(listed, discarded).map(row => row.replace("discarded", "stored"))
  expect steps.contains("☆") or printed(listed, stored) == []
}

test "storing a scrap leaves its food to be added" {
  expect printed("豚肉 / レモン", "豚肉を焼く。 / レモンの皮は冷凍する。")
    == ["3:1: problem: レモン is never added [never-added]"]
}

test "a verb that doesn't store leaves the rest forgotten" {
  expect printed(with_onion, "{half_onion} / 残りは冷凍しないで切る。")
    == ["3:1: problem: 1/2 of 玉ねぎ is left after step 1 and never added [partly-added]"]
}

test "storing is only a tip if nothing is left over" {
  steps = each(
    "ボウルで★を混ぜてタレを作る。 / フライパンで豚肉を焼き、タレを加える。",
    "ボウルで★を混ぜる。 / フライパンで豚肉を焼き、①を加えて混ぜる。",
    "ボウルで★を混ぜてタレを作る。 / 鍋にタレを入れ、豚肉を加えて煮る。",
    "{half_sauce}残りを加える。",
  ) + each("", " / 器に盛る。")
  for noun in ["残りのタレ", "残ったタレ", "残り", "残りの★", "残りの豚肉", "残ったみりん"] {
    expect printed(pork, "{steps} / {noun}は保存する。") == []
    expect traced(pork, "{steps} / {noun}は保存する。") == traced(pork, steps)
  }
}

test "a tip doesn't excuse what no step has used" {
  (listed, steps, tip) = each(
    (with_onion, "豚肉を焼く。", "残りの玉ねぎは冷凍する"),
    (with_onion, "豚肉を焼く。", "残った材料は冷凍する"),
    (with_onion, "玉ねぎは冷凍する。豚肉を切る。", "余った材料は保存できます"),
    (with_onion, "豚肉を焼く。", "残った豚肉と玉ねぎは冷凍する"),
    (with_onion, "豚肉を焼く。", "残りは冷凍する"),
    (with_onion, "豚肉を焼く。", "玉ねぎは冷凍しておく"),
    (with_onion, "玉ねぎを焼いて取り出す。 / 豚肉を焼く。", "残りの玉ねぎは冷凍する"),
    (pork, "豚肉を焼く。", "残りの★は保存する"),
    (pork, "ボウルで★を混ぜる。 / 鍋で豚肉を焼く。", "余った★は保存できます"),
    (
      "豚肉 / 【タレ】 / 酒 / みりん",
      "タレを混ぜる。 / 鍋で豚肉を焼く。",
      "余ったタレは保存できます",
    ),
    (pork, "ボウルで★を混ぜてタレを作る。 / 鍋で豚肉を焼く。", "残りのタレは保存する"),
    (pork, "ボウルで★を混ぜる。 / 鍋で豚肉を焼く。", "残りのタレは保存する"),
    (
      "{pork} / 砂糖",
      "ボウルで★と砂糖の半量を混ぜてタレを作る。 / 鍋で豚肉を焼き、タレを加える。",
      "残りのタレは保存する",
    ),
  )
  without = steps + each("", " / 器に盛る。")
  expect verdicts(listed, without).starts_with("problem")
  expect printed(listed, "{without} / {tip}。") == printed(listed, without)
}

test "a leftover is found wherever it's waiting" {
  (listed, steps) = each(
    (pork, "ボウルで★を混ぜる。 / 鍋で豚肉を焼き、①の半量を加えて混ぜる。 / 残りのタレは@"),
    (pork, "鍋で豚肉を焼き、★の半量を加える。 / 残りのタレは@"),
    (pork, "ボウルで★を混ぜてタレを作る。残ったタレは@ / 鍋で豚肉を焼き、タレの半量を加える。"),
    (pork, "鍋で豚肉と★を煮る。 / 半量を器に盛る。 / 残りは@"),
    (with_onion, "玉ねぎの半量を取っておく。 / 豚肉と玉ねぎを炒めて器に盛る。 / 残りの玉ねぎは@"),
    ("ご飯 / 卵 1個", "ご飯に卵黄をのせる。 / 残った卵白は@"),
  )
  stored = steps.replace("@", "保存する。")
  expect printed(listed, stored) == []
  expect traced(listed, stored).count(row => row.ends_with("-> stored")) == 1
}

test "the white of a listed yolk may be stored, but another unlisted food is asked about" {
  expect printed("ご飯 / 卵黄", "ご飯に卵黄をのせる。残った卵白は冷凍する。") == []
  expect printed("ご飯 / 卵黄", "ご飯に卵黄をのせる。残った豚肉は冷凍する。")[0]
    .ends_with("[not-listed]")
}

test "each way to name a leftover stores it, if there is one, and hides no forgotten food" {
  noun = each(
    "余ったタレは",
    "余ったら",
    "余れば、",
    "残ったら",
    "タレが余ったら",
    "タレが残ったら",
    "タレは余ったら",
    "もし余ったらタレは",
    "★が少し余ったら",
    "余ったものは",
    "残りのタレが冷めたら",
  )
  listed = "{pork} / 玉ねぎ 1個"
  for verb in ["保存する", "保存できます", "冷凍保存できる", "冷蔵保存できます"] {
    steps = "{half_sauce} / 器に盛る。 / {noun}冷蔵庫で1週間{verb}。"
    used_up = steps.replace("の半量", "")
    expect printed(listed, steps) == ["5:1: problem: 玉ねぎ is never added [never-added]"]
    expect printed(listed, used_up) == printed(listed, steps)
    expect traced(listed, steps)[4].ends_with("step 4: 1/2 of しょうゆ, 1/2 of みりん -> stored")
    expect not traced(listed, used_up).any(row => row.contains("stored"))
  }
}

test "できる is only followed where it stores" {
  (sentence, question) = each(
    ("豚肉は加熱できます。", "4:7: question: what does きます mean? [unclear]"),
    ("豚肉は冷凍できません。", "4:4: question: what does 冷凍できません mean? [unclear]"),
    (
      "豚肉を保存できる容器に入れる。",
      "4:4: question: what does the sentence mean around 保存できる? [unclear]",
    ),
    ("余ったら瓶で保存できます。豚肉を焼く。", "4:5: question: what does 瓶 mean? [unclear]"),
  )
  expect printed("豚肉", sentence) == [question]
}

test "the steps go on with what isn't stored" {
  (listed, steps) = each(
    (with_onion, "{half_onion}残りの玉ねぎを刻んで@。 / 器に盛る。"),
    (with_onion, "{half_onion}取り出す。 / 残りの玉ねぎは@。"),
    (with_onion, "{half_onion}残りは@。 / 玉ねぎを取り出す。 / 玉ねぎを戻す。 / 器に盛る。"),
    (with_onion, "{half_onion}残りは@。 / ①を器に盛る。"),
    (with_onion, "{half_onion}残りは@。 / 玉ねぎを加える。"),
    (with_onion, "ボウルで豚肉と玉ねぎを混ぜる。半量は@。 / タネを焼く。"),
    (pork, "鍋で豚肉と★を煮る。 / 半量は@。 / 残りの豚肉を器に盛る。"),
  )
  stored = steps.replace("@", each("冷凍する", "冷凍して保存する"))
  discarded = steps.replace("@", "捨てる")
  expect printed(listed, stored) == printed(listed, discarded)
  expect traced(listed, stored)
    == traced(listed, discarded).map(row => row.replace("discarded", "stored"))
}

test "the other half is stored, and not the one that's in hand" {
  steps = each(
    "玉ねぎの半量を切り、残りは冷凍する。 / フライパンで豚肉と玉ねぎを炒める。",
    "玉ねぎの半量を切る。残りの玉ねぎを刻んで冷凍する。 / フライパンで豚肉と玉ねぎを炒める。",
    "フライパンで豚肉と玉ねぎの半量を炒め、半量は冷凍する。",
    "玉ねぎは半分に切り、残りの半分は冷凍する。 / フライパンで豚肉と玉ねぎを炒める。",
    "{half_onion}残りは冷凍する。2週間保存できます。",
  )
  expect printed(with_onion, steps) == []
  expect stored_by(with_onion, steps) == ["1/2 of 玉ねぎ"]
}

test "what's stored may be used later" {
  (listed, steps) = each(
    (pork, "ボウルで★を混ぜてタレを作り、冷蔵庫で保存する。 / 鍋で豚肉を焼き、タレを加える。"),
    (pork, "ボウルで★を混ぜ、冷蔵庫で保存しておく。 / 鍋で豚肉を焼き、①を加える。"),
    (pork, "ボウルで豚肉と★を混ぜ、冷凍する。 / 解凍して焼く。"),
    (pork, "鍋で豚肉と★を煮る。3日間保存できます。"),
    (pork, "{half_sauce}残りは保存する。 / 残りのタレをかける。"),
    (with_onion, "{half_onion}残りは冷凍する。 / 冷凍した玉ねぎを加える。"),
    (with_onion, "{half_onion}残りは冷凍する。 / 残りの玉ねぎを加える。"),
  )
  served = "{steps} / 器に盛る。"
  expect printed(listed, served) == []
  dish = traced(listed, served).last() else panic("something is served")
  expect dish.ends_with("(the dish)") and not dish.contains(" of ")
  expect dish.count(", ") == listed.count(" / ")
}

test "a dish that's stored whole is still the dish, so a food that it lacks is noted" {
  expect printed(with_onion, "玉ねぎを焼いて取り出す。 / 鍋で豚肉を煮る。 / 冷蔵庫で保存する。")
    == ["5:8: problem: 玉ねぎ is set aside in step 1 and never reaches the dish [set-aside]"]
}

test "what's stored whole and forgotten has the note that it has after 保存しておく" {
  (listed, steps) = each(
    (with_onion, "玉ねぎは@。 / フライパンで豚肉を焼く。"),
    (with_onion, "フライパンで豚肉を焼く。 / 玉ねぎは@。"),
    (with_onion, "フライパンで豚肉を焼く。 / 玉ねぎは切って@。"),
    (with_onion, "玉ねぎは保存袋に入れて@。 / 玉ねぎを解凍して切る。 / 豚肉を焼く。"),
    (with_onion, "玉ねぎを炒めて@。 / 豚肉を焼く。"),
    (with_onion, "玉ねぎを焼いて取り出し、@。 / 豚肉を焼く。"),
    ("{with_onion} / なす", "野菜は@。 / 豚肉となすを焼く。"),
    ("{with_onion} / なす", "豚肉の半量と玉ねぎは@。 / 残りの豚肉となすを焼く。"),
    ("豚肉 / 卵 / 卵黄", "卵白は@。卵黄は@。 / 豚肉を焼く。"),
    (pork, "★は@。 / 豚肉を焼く。"),
    (pork, "しょうゆは@。★は@。 / 豚肉を焼く。"),
    (pork, "フライパンで豚肉を焼く。 / ボウルで★を混ぜて@。"),
    (pork, "小鍋で★を煮詰めてタレを作り、@。 / フライパンで豚肉を焼く。"),
    ("{pork} / なす", "ボウルでなすと★を混ぜて@。 / ①を解凍する。 / 鍋で豚肉を煮る。"),
  )
  for ending in ["", " / 器に盛る。", " / 豚肉を温めて保存する。"] {
    in_advance = printed(listed, steps.replace("@", "保存しておく") + ending)
    expect in_advance != []
    for verb in ["保存する", "保存できます"] {
      expect (ending, printed(listed, steps.replace("@", verb) + ending)) == (ending, in_advance)
    }
  }
}

test "a recipe that serves nothing may end by storing what it has made, and nothing else" {
  (listed, steps, noted) = each(
    ("バナナ", "バナナを冷凍する。", ""),
    ("バナナ", "バナナは切って冷凍する。一晩置く。皮は捨てる。", ""),
    ("バナナ / いちご", "バナナを切って冷凍する。 / いちごを切って冷凍する。", ""),
    (pork, "鍋で豚肉を煮る。 / ボウルで★を混ぜる。 / ①は冷凍し、②は冷蔵庫で保存する。", ""),
    ("バナナ", "バナナを冷凍する。 / 解凍する。", "problem バナナ"),
    ("バナナ / 豚肉", "豚肉は冷凍する。 / バナナは切って冷凍する。", "problem 豚肉"),
    (pork, "豚肉は冷凍する。 / ボウルで★を混ぜて保存する。", "problem 豚肉"),
    (with_onion, "鍋で豚肉を煮て保存する。 / 玉ねぎは冷凍する。", "problem 玉ねぎ"),
  )
  expect verdicts(listed, steps) == noted
}

test "storing some of a group doesn't make a leftover of a member that's all stored" {
  steps =
    "豚肉を焼く。 / 塩の1/6は保存できます。 / ★の1/6は保存できます。 / 残りの塩は保存できます。"
  expect verdicts("豚肉 / ★酒 / ★塩", steps) == "problem 酒, problem 塩"
}

test "a dish that ends in the fridge has leftovers too" {
  stored_dish = "フライパンで豚肉と玉ねぎの半量を炒めて保存する。"
  (listed, steps) = each(
    (with_onion, "{stored_dish} / 余った玉ねぎは冷凍できます。"),
    (with_onion, "余った玉ねぎは冷凍できます。 / {stored_dish}"),
    ("{with_onion} / なす", "{stored_dish} / 残りの野菜は冷凍する。"),
    (
      pork,
      "ボウルで★を混ぜてタレを作る。余ったら保存できます。 / 鍋で豚肉を焼き、タレの半量を加えて保存する。",
    ),
  )
  expect printed(listed, steps) == []
}

test "a tip doesn't excuse the rest of what has only been stored" {
  steps = "玉ねぎの半量は冷凍する。 / 豚肉を焼く。 / 余った玉ねぎは保存できます。"
  expect printed(with_onion, steps) == ["3:1: problem: 玉ねぎ is never added [never-added]"]
}

test "boxing a leftover doesn't excuse what's in the container already" {
  steps = "鍋で豚肉と★の半量を煮る。 / 保存袋になすを入れる。残りの★を保存袋に入れて冷凍する。 / 豚肉を盛る。"
  expect verdicts("{pork} / なす", steps) == "problem しょうゆ、みりん、なす"
}

test "a sound recipe gets no note for storing something whole" {
  (listed, steps) = each(
    (with_onion, "豚肉は使うまで冷蔵庫で保存する。 / フライパンで全ての材料を炒める。"),
    (with_onion, "フライパンで玉ねぎを炒める。冷凍できます。 / フライパンに豚肉を入れて炒める。"),
    (pork, "ボウルで★を混ぜてタレを作り、保存する。 / 鍋で豚肉を焼き、タレの半量を加える。"),
    (pork, "保存袋に豚肉と★を入れて冷凍する。 / 豚肉を解凍して焼く。"),
    ("ご飯 / 卵", "卵白は冷凍する。 / ご飯に卵黄をのせる。"),
  )
  expect printed(listed, "{steps} / 器に盛る。") == []
}

const packings = [
  "保存容器に入れて", "保存容器に入れる。冷蔵庫で", "器に移し、ラップをして", "皿に取って",
  "冷凍庫に入れて", "ラップでしっかり包んで", "小分けにして", "刻んでラップに包み、保存袋に入れて",
  "捨てずに", "保存容器で",
]

test "how a leftover is packed makes no difference" {
  packing = packings[each(0..packings.size)]
  (listed, start, noun, leftover) = each(
    (pork, half_sauce, "余ったタレは", "1/2 of しょうゆ, 1/2 of みりん"),
    (pork, half_sauce, "ボウルに残ったタレは", "1/2 of しょうゆ, 1/2 of みりん"),
    (pork, half_sauce, "余ったら", "1/2 of しょうゆ, 1/2 of みりん"),
    (with_onion, half_onion, "残りの玉ねぎを", "1/2 of 玉ねぎ"),
  )
  for end in ["@", "@ / 器に盛る。", "器に盛る。 / @"] {
    steps = "{start} / {end.replace("@", "{noun}{packing}保存できます。")}"
    expect (printed(listed, steps), stored_by(listed, steps)) == ([], ["{leftover}"])

    used_up = steps.replace("の半量", "")
    expect (printed(listed, used_up), stored_by(listed, used_up)) == ([], [])
  }
}

test "the trace shows the container, as it does before discarding" {
  steps = "{half_sauce} / 器に盛る。 / 残りは保存容器に入れて冷蔵庫で保存する。"
  expect traced(pork, steps)[4..] == [
    "9:9: step 4: 1/2 of しょうゆ, 1/2 of みりん -> 耐熱容器 #4",
    "9:16: step 4: 1/2 of しょうゆ, 1/2 of みりん -> stored",
  ]
}

test "a portion that's handled before it's stored is all that's stored" {
  steps = each(
    "{half_onion} / 残りの玉ねぎは皮をむいて冷凍する。",
    "{half_onion} / 残りの玉ねぎは炒めて冷凍する。",
    "{half_onion} / 余ったら、ゆでて水気を切り、冷凍する。",
    "玉ねぎの半量を取り分けて冷凍する。 / フライパンで豚肉と玉ねぎを炒める。",
  )
  expect (printed(with_onion, steps), stored_by(with_onion, steps)) == ([], ["1/2 of 玉ねぎ"])
}

test "what goes into a dish before it's stored is still added" {
  steps = each(
    "鍋で豚肉を煮る。★を入れて保存する。",
    "鍋で豚肉と★の半量を煮る。残りの★を鍋に入れて保存する。",
    "鍋で豚肉と★の半量を煮る。残りの★をかけて保存する。",
    "保存袋に豚肉を入れる。保存袋に残りの材料を入れて冷凍する。",
    "保存袋に豚肉と★を入れて冷凍する。",
  )
  expect (printed(pork, steps), stored_by(pork, steps)) == ([], ["豚肉, しょうゆ, みりん"])
}

test "a second use is still noted in a mixture that's stored" {
  expect printed(pork, "鍋で★を煮て捨てる。 / 保存袋に豚肉とみりんを入れて冷凍する。")
    == ["7:8: problem: みりん is used again, but none is left after step 1 [used-twice]"]
}

test "naming a leftover doesn't change how the earlier steps are read" {
  (listed, steps, tip) = each(
    (
      "豚肉 / バター / ★酒 / ★塩",
      "バターを溶かす。豚肉を焼き、★を加える。",
      "余ったタレは保存できます。",
    ),
    (
      "鶏肉 / 玉ねぎ / 醤油",
      "ボウルに鶏肉と玉ねぎの半量と醤油を入れて漬ける。 / フライパンで鶏肉を焼く。",
      "残りの玉ねぎはラップに包んで冷凍する。",
    ),
  )
  expect printed(listed, "{steps} / 器に盛る。 / {tip}") == []
}

test "leftovers that are boxed together aren't taken for the dish" {
  steps = "{half_onion}卵黄を加える。 / 余った玉ねぎと卵白は保存容器に入れて冷凍する。"
  expect printed("{with_onion} / 卵", steps) == []
}

test "an early tip doesn't store what a later step mixes and forgets" {
  steps = "豚肉を切る。残りを保存する。玉ねぎを切り、ラップに包んで豚肉少々を盛る。豚肉を玉ねぎの半量を溶かし、。"
  expect stored_by(with_onion, steps) == []
  expect printed(
    with_onion,
    "余った玉ねぎは冷凍できます。 / 玉ねぎの半量を焼いて取り出す。 / 鍋で豚肉と玉ねぎを煮て器に盛る。",
  )
    == [
      "6:11: problem: 1/2 of 玉ねぎ is set aside in step 2 and never reaches the dish [set-aside]",
    ]
}

test "what's stored whole and never added is reported" {
  expect printed(
    "豚肉 200g / ★しょうゆ 大さじ2 / ★みりん 大さじ2",
    "1. ボウルで★を混ぜてタレを作り、冷蔵庫で保存する。 / 2. フライパンで豚肉を炒める。 / 3. 器に盛る。",
    :small,
  )
    == [
      "6:16: problem: the mixture of しょうゆ、みりん from step 1 never reaches the dish [not-in-dish]",
    ]
  expect printed(
    "豚肉 200g / 玉ねぎ 1個",
    "1. 豚肉は使うまで冷蔵庫で保存する。 / 2. フライパンで玉ねぎを炒める。 / 3. 器に盛る。",
    :small,
  ) == ["2:1: problem: 豚肉 is never added [never-added]"]
  expect printed(
    "豚肉 200g / 玉ねぎ 1個",
    "1. 豚肉を冷凍する。 / 2. 豚肉を解凍して切る。 / 3. フライパンで玉ねぎを炒め、器に盛る。",
    :small,
  ) == ["2:1: problem: 豚肉 is prepared in step 2 but never added [never-added]"]
}

test "a leftover, a dish and what's taken out again may be stored" {
  expect printed(
    "豚肉 200g / ★しょうゆ 大さじ2 / ★みりん 大さじ2",
    "1. ボウルで★を混ぜてタレを作り、冷蔵庫で保存する。 / 2. フライパンで豚肉を炒め、タレを加える。 / 3. 器に盛る。",
    :small,
  ) == []
  expect printed(
    "豚肉 200g / ★しょうゆ 大さじ2 / ★みりん 大さじ2",
    "1. フライパンで豚肉を炒め、★を加える。 / 2. 保存容器に入れて冷蔵庫で保存する。",
    :small,
  ) == []
  expect printed(
    "★しょうゆ 大さじ2 / ★みりん 大さじ2",
    "1. ボウルで★を混ぜてタレを作り、冷蔵庫で保存する。",
    :small,
  ) == []
  expect printed("バナナ 2本", "1. バナナは切って冷凍する。", :small) == []
  expect printed(
    "豚肉 200g / 玉ねぎ 1個",
    "1. 玉ねぎの半量は冷凍する。 / 2. フライパンで豚肉と残りの玉ねぎを炒め、器に盛る。",
    :small,
  ) == []
}

test "the white of an egg whose yolk is used is forgotten, unless it's stored" {
  expect printed(
    "卵 2個 / 砂糖 20g",
    "1. ボウルで卵黄と砂糖を混ぜる。 / 2. 型に流して焼く。",
    :small,
  ) == ["2:1: problem: 卵の卵白 is never added [never-added]"]
  expect printed(
    "卵 2個 / 砂糖 20g",
    "1. ボウルで卵黄と砂糖を混ぜる。 / 2. 型に流して焼く。 / 3. 残った卵白は冷凍する。",
    :small,
  ) == []
}

test "余ったら takes just the rest, whether that's discarded or stored" {
  (verb, place) = each(("捨てる", "discarded"), ("保存する", "stored"))
  steps = "1. フライパンで豚肉を焼き、★の1/3を加える。 / 2. 器に盛る。 / 3. ★が余ったら{verb}。"
  expect printed(pork, steps, :small) == []
  expect traced(pork, steps, :small) == [
    "6:13: step 1: 豚肉 -> フライパン #1",
    "6:22: step 1: 1/3 of しょうゆ, 1/3 of みりん -> フライパン #1",
    "7:6: step 2: 豚肉, 1/3 of しょうゆ, 1/3 of みりん -> 器 #2 (the dish)",
    "8:10: step 3: 2/3 of しょうゆ, 2/3 of みりん -> {place}",
  ]
}

test "a sauce that's stored whole gets a question if the next food is cooked in its pan" {
  expect printed(
    "豚肉 200g / ★しょうゆ 大さじ2 / ★みりん 大さじ2",
    "1. フライパンで★を煮詰め、冷蔵庫で保存する。 / 2. フライパンで豚肉を焼く。 / 3. 器に盛る。",
    :small,
  )
    == [
      "6:12: question: the mixture of しょうゆ、みりん from step 1 never reaches the dish, or do the steps mean something else? [not-in-dish]",
    ]
}

test "a food that's all stored in two portions is never added" {
  expect printed(
    "豚肉 200g / 玉ねぎ 1個",
    "1. 玉ねぎの半量は冷蔵庫で保存し、残りは冷凍する。 / 2. フライパンで豚肉を焼き、器に盛る。",
    :small,
  ) == ["3:1: problem: 玉ねぎ is never added [never-added]"]
}
