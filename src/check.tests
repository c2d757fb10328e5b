import ./samples { checked, messages }

const salad = "トマト 1個 / 砂糖 大さじ3 / ★酢 大さじ1 / ★塩 少々"

test "a recipe that uses everything once gets no notes" {
  expect messages(salad, "トマトを切り、ボウルに入れる。 / 砂糖と★を加える。 / 皿に盛る。") == []
}

test "an ingredient that's never added is reported where it's listed" {
  expect checked(salad, "ボウルにトマトと★を入れる").notes
      .map(note => (note.quote.line, note.kind.code))
    == [(3, "never-added")]
  expect messages(salad, "トマトを切る / ボウルに砂糖と塩を入れる")
    == ["トマト is prepared in step 1 but never added", "酢 is never added"]
  expect messages(salad, "トマトに砂糖をふる") == ["★ (酢、塩) is never added"]
}

test "using a group uses each of its members" {
  expect messages(salad, "トマトに砂糖と★をかける / 酢を加える")
    == ["酢 is used again, but none is left after step 1"]
  expect messages(salad, "トマトに砂糖と塩をふる / ★を加える")
    == ["★ (塩) is used again, but none is left after step 1, or do the steps mean something else?"]
  expect messages(salad, "トマトに砂糖と酢をふる / ★を加える")
    == ["★ (酢) is used again, but none is left after step 1"]
  expect messages(salad, "トマトに砂糖と塩をふる / 残りの★を加える") == []
  expect messages(salad, "トマトに砂糖と塩以外の★をかける") == ["塩 is never added"]
}

test "a group that the list doesn't have is reported where it's used" {
  found = checked(salad, "トマトに砂糖と★、☆をかける").notes
  expect found.map(note => note.message) == ["no ingredient is marked ☆ (the list has ★)"]
  expect found[0].quote.line == 7 and found[0].quote.column == 10
}

test "portions are exact, and the rest is whatever remains" {
  start = "トマトに★と砂糖1/3をかける"
  expect messages(salad, start) == ["2/3 of 砂糖 is left after step 1 and never added"]
  expect messages(
    salad,
    "{start} / {each("残りの砂糖", "残り", "砂糖", "砂糖の2/3", "砂糖大さじ2", "砂糖小さじ6")}を加える",
  ) == []
  expect messages(salad, "{start} / 残りの砂糖の半量を加える")
    == ["1/3 of 砂糖 is left after step 2 and never added"]
  expect messages(salad, "{start} / 砂糖の3/4を加える")
    == ["this takes 3/4 of 砂糖, but only 2/3 is left"]
  expect messages(salad, "{start} / 残りの砂糖を加える / 残りの砂糖を加える")
    == ["砂糖 is used again, but none is left after step 2"]
}

test "a note names the step that used something, and not the one that served it" {
  expect messages(salad, "トマトに砂糖の1/3と★をかける / 皿に盛る / 酢をかける") == [
    "2/3 of 砂糖 is left after step 1 and never added",
    "酢 is used again, but none is left after step 1",
  ]
}

test "a fraction that may be of two things yields a question at most" {
  expect messages(
    salad,
    "トマトに{each("★と砂糖の半量", "半量の砂糖と★")}をかける / 砂糖と★を加える",
  )
    == [
      "★ (酢、塩) is used again, but none is left after step 1, or do the steps mean something else?",
    ]
}

test "a step can't take more than is listed" {
  expect messages(salad, "トマトに★と砂糖大さじ4をかける")
    == ["this takes 4/3 of 砂糖, which is more than there is"]
}

test "a group that runs short gets one note" {
  expect messages(salad, "トマトに砂糖と★の半量をかける / ★の2/3を加える")
    == ["this takes 2/3 of 酢、塩, but only 1/2 is left"]
}

test "残りの半分 is all that's left, if that's a half" {
  expect messages(salad, "トマトに★と砂糖の半分をかける / 残りの半分を加える") == []
}

test "an amount that isn't exact yields a question at most" {
  expect messages(salad, "トマトに★と砂糖少々をかける")
    == ["some of 砂糖 is left after step 1 and never added, or do the steps mean something else?"]
  expect messages(salad, "トマトに★と砂糖少々をかける / 残りの砂糖をふる") == []
  expect messages("トマト / 塩 適量 / 水 100ml", "トマトに塩と水をかける / 塩と水を加える") == []
}

test "a mixture goes by the name of its food, or of all its seasonings" {
  expect messages(salad, "トマトに砂糖をふる / ボウルに★を入れる / 皿にトマトを盛り、★をかける")
    == []
  expect messages(salad, "トマトに砂糖をふる / ボウルに★を入れる / 皿にトマトを盛る")
    == ["the mixture of 酢、塩 from step 2 never reaches the dish"]
  expect messages(
    salad,
    "トマトに砂糖をふる / ボウルに★を入れる / 皿にトマトを盛り、★の1/3をかける",
  ) == ["2/3 of the mixture of 酢、塩 from step 2 never reaches the dish"]
  expect messages(
    salad,
    "トマトに砂糖をふる / ボウルに★と砂糖を入れる / 皿にトマトを盛り、★をかける",
  ) == ["砂糖 is used again, but none is left after step 1"]
}

test "材料 means all that hasn't been used" {
  expect messages(salad, "ボウルに{each("全ての材料", "材料すべて", "トマトと調味料")}を入れる")
    == []
  expect messages(salad, "ボウルに砂糖以外の材料を入れる") == ["砂糖 is never added"]
}

test "a name that isn't listed gets a question" {
  expect messages("トマト", "トマトに水とみりんをかける")
    == ["みりん isn't in the ingredient list: is it missing, or listed by another name?"]
  expect messages("トマト", "トマトに塩(分量外)をふる") == []
}

const stir_fry = "豚肉 200g / 玉ねぎ 1個 / サラダ油 大さじ1 / A しょうゆ 大さじ1 / A 砂糖 小さじ1"

test "mixing and cooking follow the usual wordings" {
  steps = each(
    "フライパンに油を熱し、豚肉と玉ねぎを炒める。 / Aを加えて混ぜ、皿に盛る。",
    "Aを混ぜておく。 / 油で豚肉を焼き、玉ねぎも炒める。 / Aを回し入れて完成。",
    "豚肉にAをもみ込む。 / フライパンに油をひき、両面を焼く。 / 玉ねぎを加えて煮る。",
    "玉ねぎは薄切り。豚肉も切る。油を熱したフライパンに入れる。 / Aを混ぜて加える。",
    "フライパンに油を熱しておく。 / 豚肉と玉ねぎを炒める。 / Aで味を調える。",
    "油で豚肉を炒める。 / Aを入れる。玉ねぎを刻む。器に盛り、玉ねぎを散らす。",
  )
  expect messages(stir_fry, steps) == []
}

test "a mixture that never reaches the dish is reported where it was last handled" {
  found =
    checked(stir_fry, "ボウルにAを混ぜておく。 / 油で豚肉と玉ねぎを炒める。 / 皿に盛る。").notes
  expect found.map(note => note.message)
    == ["the mixture of しょうゆ、砂糖 is set aside in step 1 and never reaches the dish"]
  expect found[0].quote.line == 8 and found[0].quote.text == "混ぜておく"
}

test "if nothing is served, the dish is the main mixture" {
  expect messages(stir_fry, "油で豚肉と玉ねぎを炒める。 / 小鍋でAを煮詰める。")
    == ["the mixture of しょうゆ、砂糖 from step 2 never reaches the dish"]
}

test "a seasoning can't be used again once it's cooked in" {
  expect messages(
    stir_fry,
    "フライパンに油を熱し、豚肉を焼く。 / フライパンに油を熱し、玉ねぎとAを加える。",
  ) == ["油 (サラダ油) is used again, but none is left after step 1"]
  expect messages(stir_fry, "油で豚肉と玉ねぎを炒める。 / Aと豚肉を加える。")
    == ["豚肉 is used again, but none is left after step 1"]
}

test "if it isn't clear that two steps share a pan, that's a question" {
  expect messages(stir_fry, "油で豚肉を焼く。 / 玉ねぎを炒め、Aを加えて盛る。") == [
    "the mixture of 豚肉、サラダ油 from step 1 never reaches the dish, or do the steps mean something else?",
  ]
}

test "a step's number stands for what the step made" {
  steps = each(
    "①Aを混ぜる。 / ②豚肉と玉ねぎを切る。 / ③油で②を炒め、①を加える。 / ④③を皿に盛る。",
    "1. ボウルにAを合わせる。 / 2. 別のボウルに豚肉と油を入れる。 / 3. 1のボウルに玉ねぎを入れる。 / 4. 2を焼き、3をかける。",
    "1. Aを混ぜておく。 / 2. 豚肉に1の1/3をもみ込む。 / 3. 2と玉ねぎを油で炒め、1の2/3を加える。",
  )
  expect messages(stir_fry, steps) == []
}

test "a step's mixture can only be added once" {
  start = "1. Aを混ぜておく。 / 2. 油で豚肉と玉ねぎを炒め、1を加える。"
  expect messages(stir_fry, "{start} / 3. 1をかける。")
    == ["1 (しょうゆ、砂糖) is used again, but none is left after step 2"]
  expect messages(stir_fry, "{start} / 3. 5をかける。")
    == ["there's no step 5 before this, so what is meant?"]
}

test "a mixture can be given a name" {
  cooking = "油で豚肉と玉ねぎを炒める。"
  making = each(
    "タレを作る。しょうゆと砂糖を混ぜる。",
    "Aでタレを作る。",
    "Aを合わせてタレにする。",
    "Aを混ぜる。",
  )
  expect messages(stir_fry, "{cooking} / {making} / 1にタレをかける。") == []
  expect messages(stir_fry, "{making} / {cooking} / タレの半量を加える。")
    == ["1/2 of the mixture of しょうゆ、砂糖 from step 1 never reaches the dish"]
}

test "a group with a name is a mixture too" {
  listed = "豆腐 1丁 / ねぎ 少々 / 【たれ】 / しょうゆ 大さじ1 / 酢 大さじ1"
  expect messages(listed, "タレの材料を混ぜ、ねぎを加える。 / 豆腐を器に盛り、タレをかける。") == []
  expect messages(listed, "豆腐にねぎとタレと【ソース】をかける。")
    == ["no ingredient is marked ソース (the list has タレ)"]
}

test "a mixture that was never made gets a question" {
  expect messages("豆腐", "豆腐を焼き、タレをかける。") == ["which mixture is タレ?"]
}

test "a mixture can be divided" {
  listed = "卵 2個 / 薄力粉 100g / ココア 5g / 砂糖 10g"
  start = "ボウルで卵と薄力粉を混ぜる。 / 生地を3等分する。 / 生地の1/3にココアを混ぜ、型に入れる。"
  expect messages(listed, "{start} / それぞれ天板に並べ、砂糖をふる。") == []
  expect messages(listed, "{start} / 残りの生地に砂糖を混ぜ、型に加えて焼く。") == []
  expect messages(listed, "{start} / 砂糖をふって焼き、皿に盛る。")
    == ["2/3 of the mixture of 卵、薄力粉 from step 2 never reaches the dish"]
}

test "what's taken out has to come back" {
  start = "1. 油で豚肉を焼く。 / 2. {each("取り出す", "豚肉をバットに取り出す")}。 / 3. 玉ねぎを炒め、Aを加える。"
  expect messages(
    stir_fry,
    "{start} / 4. {each("豚肉を戻す", "1を戻す", "2を戻し入れる")}。 / 5. 盛る。",
  ) == []
  [note] = checked(stir_fry, "{start} / 4. 盛る。").notes else panic("one note")
  expect note.severity == :problem and note.kind == :set_aside and note.quote.text == "取り出す"
  expect note.message.contains("豚肉")
    and note.message.ends_with("is set aside in step 2 and never reaches the dish")
}

test "a portion that's kept back has to be used" {
  listed = "豚肉 / ねぎ 1本"
  start = each(
    "ねぎは半量を取っておく。 / 豚肉とねぎを炒める。",
    "豚肉を炒める。ねぎを半分残して加える。 / 煮る。",
  )
  expect messages(
    listed,
    "{start} / 器に盛り、{each("残りのねぎ", "取っておいたねぎ", "残り")}を散らす。",
  ) == []
  expect messages(listed, "{start} / 器に盛る。")
    == ["1/2 of ねぎ is set aside in step 1 and never reaches the dish"]
}

const pasta = "パスタ 100g / 塩 小さじ1 / 水 1L / バター 10g"

test "a liquid that's kept is tracked, though it isn't listed" {
  start = "鍋に水と塩を入れ、パスタをゆでる。 / ゆで汁を{each("大さじ2取っておき", "捨てずに")}、ザルにあげる。"
  expect messages(pasta, "{start} / パスタをバターとゆで汁で和える。") == []
  expect messages(pasta, "{start} / パスタをバターで和える。")
    == ["ゆで汁 is set aside in step 2 and never reaches the dish"]
}

test "what's drained or discarded is never called forgotten" {
  (listed, steps) = each(
    (pasta, "水と塩でパスタをゆで、湯を切る。 / バターを加えて盛る。"),
    (
      pasta,
      "水と塩でパスタをゆでる。 / パスタを取り出し、ゆで汁は捨てる。 / パスタにバターをのせる。",
    ),
    ("豚肉 / ★酒 / ★塩", "豚肉に★の半量をふる。 / 残りの★は捨てる。 / 豚肉を焼く。"),
    (
      "豚肉 / ★酒 / ★塩",
      "ボウルで★を混ぜる。 / 豚肉に★の1/3をふる。 / ★が余ったら捨てる。 / 豚肉を焼く。",
    ),
    (
      "豚肉 / ★酒 / ★塩",
      "ボウルに★を入れ、豚肉を漬ける。 / 豚肉を取り出して焼く。 / 漬け汁は捨てる。",
    ),
    (
      "豚肉 / ねぎ / しょうが / 水",
      "鍋に材料を入れて煮る。 / アクが出たら取り除く。 / ねぎとしょうがを取り出して捨てる。",
    ),
    ("昆布 / 水 / 味噌", "鍋に水と昆布を入れて火にかける。 / 昆布を取り出す。 / 味噌を溶く。"),
    (
      "ピーマン / 揚げ油",
      "ピーマンは種を取り除き、油で揚げる。 / ピーマンを皿に盛る。 / 油は捨てる。",
    ),
  )
  expect messages(listed, steps) == []
}

test "a liquid can be thrown away while another food is in hand" {
  expect messages(
    "豚肉 / ★酒 / ★塩",
    "★を混ぜる。 / 豚肉に★の半量をふって焼く。 / 残った漬け汁は捨てる。",
  ) == []
  expect messages("ねぎ / 塩", "鍋に湯と塩を入れる。 / ねぎを切る。湯を捨てる。 / ねぎを盛る。")
    == []
}

test "draining doesn't excuse the food itself" {
  expect messages(pasta, "水と塩でパスタをゆで、湯を切る。 / 皿にバターを盛る。")
    == ["パスタ is set aside in step 1 and never reaches the dish"]
  expect messages("にんじん / 卵", "にんじんの皮を取り除く。 / 卵を焼く。")
    == ["にんじん is prepared in step 1 but never added"]
}

test "part of what's in a pan can be discarded" {
  expect messages("豚肉 / 塩", "豚肉に塩の1/3をふる。 / 塩の2/3を捨てる。 / 塩の2/3を捨てる。")
    == []
}

test "what has been discarded can't be used" {
  expect messages("豚肉 / 酒", "酒は捨てる。 / 豚肉に酒をふる。")
    == ["酒 is used again, but none is left after step 1"]
}

test "wording that can't be followed yields only a question" {
  found = checked(stir_fry, "油で豚肉と玉ねぎを炒める。 / Aをぶち込む。 / 盛る。").notes
  expect found.map(note => note.message) == ["what does ぶち込む mean?"]
  expect found[0].quote.line == 9 and found[0].quote.column == 3
  expect messages(
    stir_fry,
    "油で豚肉を焼いて取り出す。 / 玉ねぎとAを炒める。 / 豚肉をリターンする。 / 盛る。",
  ) == ["what does リターンする mean?"]
  expect messages("豚肉 / ねぎ", "豚肉を焼く。最後にねぎ。")
    == ["what does the sentence mean around ねぎ?"]
}

test "an unknown word may be an ingredient's other name" {
  expect messages("豚肉 / しょうゆ", "豚肉に正油をかける。") == [
    "しょうゆ is never added, or does the wording on line 5 explain it?",
    "what does 正油 mean?",
  ]
}

test "an unknown verb doesn't hide an ingredient that's never mentioned" {
  expect messages("豚肉 / しょうゆ", "豚肉をソテーする。")
    == ["しょうゆ is never added", "what does ソテーする mean?"]
}

test "それぞれ makes a mixture of each" {
  listed = "豆腐 / ●酒 / ●塩 / ○片栗粉 / ○水"
  start = "●と○はそれぞれ混ぜておく。 / 豆腐を熱湯でゆで、●を加える。"
  expect messages(listed, "{start} / ○を回し入れる。") == []
  expect messages(listed, start) == ["片栗粉 is set aside in step 1 and never reaches the dish"]
}

test "water that isn't listed stands for the pan that it's in" {
  steps =
    each("鍋に湯を沸かし、塩を入れる。 / 湯にパスタを入れる。", "塩を入れた熱湯でパスタをゆでる。")
  expect messages("パスタ / 塩", "{steps} / パスタを盛る。") == []
}

test "a sentence that turns to another food doesn't use the last one's pan" {
  expect messages(
    "しらたき / 絹さや",
    "しらたきはゆでる。絹さやは筋を取り、ゆでておく。 / しらたきを盛る。",
  ) == ["絹さや is set aside in step 1 and never reaches the dish"]
}

test "an egg can be separated, and both parts have to be used" {
  start = "卵を卵黄と卵白に分ける。 / ボウルで卵黄と砂糖を混ぜる。"
  expect messages("卵 2個 / 砂糖", "{start} / 卵白を加えて焼く。") == []
  expect messages("卵 2個 / 砂糖", start) == ["卵の卵白 is prepared in step 1 but never added"]
  expect messages("卵 2個 / 砂糖", "卵1個と卵黄1個、砂糖を混ぜる。")
    == ["1/2 of 卵の卵白 is left after step 1 and never added"]
}

test "what a sentence goes on about isn't used a second time" {
  expect messages("卵 / 豚肉", "卵を混ぜておく。卵を切り、豚肉と入れる。") == []
  expect messages("卵", "卵を切る。{"それと分ける。".repeat(100)}焼く。") == []
}
