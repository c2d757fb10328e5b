// Wordings for toppings, seasonings, dips and sauces. A sound recipe gets no problem, and a food
// that's forgotten or added twice does.
import ./samples { outline, printed }

test "a heading's name says what a food is for" {
  expect printed(
    "豚肉 200g / 【仕上げ】 / ごま油 小さじ1 / 小ねぎ 1本",
    "1. フライパンで豚肉を焼く。 / 2. 仕上げにごま油をかける。 / 3. 皿に盛る。",
    :both,
  ) == ["5:1: problem: 小ねぎ is never added [never-added]"]
  expect printed(
    "豚肉 200g / 【トッピング】 / ごま 小さじ1 / 小ねぎ 1本",
    "1. フライパンで豚肉を焼く。 / 2. 皿に盛り、トッピングにごまと小ねぎをのせる。",
    :both,
  ) == []
}

test "トッピングする adds its object, with a heading or without" {
  listed = "豚肉 200g / {each("【トッピング】 / ", "")}ごま 小さじ1"
  expect printed(listed, "フライパンで豚肉を焼く。 / 皿に盛り、ごまをトッピングする。", :both) == []
}

test "a step that says what members are for adds those that it names, and no others" {
  name = each("仕上げ", "トッピング", "薬味")
  listed = "豚肉 200g / {each("【{name}】", "■{name}")} / ごま 5g / 小ねぎ 1本 / バター 5g"
  (named, left_out) = each(
    ("ごま", ["5 problem never-added", "6 problem never-added"]),
    ("バターと小ねぎ", ["4 problem never-added"]),
    ("ごま、小ねぎ、バター", List<Text>()),
  )
  step = each(
    "{name}に{named}をのせる。",
    "皿に盛り、{name}に、{named}を加える。",
    "豚肉に{name}に{named}をかける。",
    "{named}を{name}に加えて混ぜる。",
    "{named}{each("はトッピング", "でトッピング", "をトッピングに")}する。",
  )
  steps = "フライパンで豚肉を焼く。 / {step}"
  expect outline(listed, steps, :both) == left_out
  expect outline(listed, "{steps} / {step}", :both).has("10 problem used-twice")
}

test "a heading's name picks its own entry of a food that's listed twice" {
  (heading, step) = each(
    ("【仕上げ】", "仕上げにごま油をかける。"),
    ("【薬味】", "薬味にごま油をかける。"),
    ("【トッピング】", "ごま油をトッピングする。"),
  )
  listed = "豚肉 200g / ごま油 大さじ1 / {heading} / ごま油 小さじ1"
  expect printed(listed, "ごま油で豚肉を焼く。 / {step}", :both) == []
  expect outline(listed, "豚肉を焼く。 / {step}", :both) == ["3 problem never-added"]
}

test "仕上げに still means to finish if no member follows it" {
  listed = "豚肉 200g / 塩 1g / 【仕上げ】 / ごま油 小さじ1"
  step = each("仕上げに塩をかけ、ごま油をかける。", "仕上げに皿に盛り、塩とごま油をかける。")
  expect printed(listed, "豚肉を焼く。 / {step}", :both) == []
}

test "a group before に is still a mixture that things can go into" {
  listed = "豚肉 200g / 【タレ】 / 醤油 大さじ1 / みりん 大さじ1 / ごま 5g"
  steps = each(
    "タレに豚肉を浸す。 / 豚肉を焼く。",
    "醤油とみりんを混ぜておく。 / 豚肉を焼く。 / タレにごまを加える。 / 豚肉にタレをかける。",
    "醤油とみりんでタレを作る。 / 豚肉を焼く。 / タレにごまをかける。 / 豚肉にタレをかける。",
  )
  expect printed(listed, steps, :both) == []
  expect outline(listed, "タレを混ぜる。 / タレにごまを加える。 / 豚肉にタレをかける。", :both)
    == ["9 problem used-twice"]
  expect outline(listed, "タレにタレを加える。 / 豚肉を加える。", :both) == ["8 problem used-twice"]
  expect printed("醤油 5g / {listed}", "タレに醤油を加える。 / 豚肉に1をかける。", :both) == []
}

test "下味をつける adds the group of that name" {
  (name, step) = each(("下味", "下味をつける"), ("衣", "衣をつける"), ("味付け", "味付けをする"))
  expect printed(
    "豚肉 200g / 【{name}】 / 酒 大さじ1 / 塩 小さじ1",
    "1. 豚肉に{step}。 / 2. フライパンで豚肉を焼く。 / 3. 皿に盛る。",
    :both,
  ) == []
}

table Seasoning | heading: Str | verb: Str {
  marinade      | "【下味】"   | "下味をつける"
  batter        | "【衣】"     | "衣をつける"
  flavor        | "■味付け"    | "味付けをする"
}

test "seasoning with a group adds all that's unused of it, once" {
  seasoning = each(Seasoning.all)
  listed = "豚肉 200g / ごま 5g / {seasoning.heading} / 酒 大さじ1 / 卵 1個 / 片栗粉 5g"
  earlier = each(
    "豚肉を切る。",
    "豚肉に酒をかける。",
    "豚肉に酒の半量をかける。",
    "卵を溶いておく。",
    "酒と卵と片栗粉を混ぜておく。",
  )
  food = each("豚肉に", "豚肉は", "豚肉を切り、")
  steps = "{earlier} / {food}{seasoning.verb}。 / フライパンで焼く。"
  expect printed(listed, "{steps} / ごまをかける。", :both) == []
  expect outline(listed, steps, :both) == ["3 problem never-added"]
  expect outline(listed, "{steps} / ごまと{each("酒", "片栗粉")}を加える。", :both)
    == ["12 problem used-twice"]
}

test "a sentence that seasons with members adds only those" {
  seasoning = each(Seasoning.all)
  listed = "豚肉 200g / {seasoning.heading} / 酒 大さじ1 / 塩 小さじ1"
  start = each("豚肉に酒で", "豚肉を切り、酒で", "豚肉に酒をかけて")
  expect outline(listed, "{start}{seasoning.verb}。 / 豚肉を焼く。", :both)
    == ["5 problem never-added"]
}

test "a food that's described as seasoned has its group on it" {
  listed = "豚肉 200g / 【下味】 / 酒 大さじ1 / 塩 小さじ1"
  expect printed(listed, "下味をつけた豚肉を焼く。", :both) == []
  expect outline(listed, "酒で下味をつけた豚肉を焼く。", :both) == ["5 problem never-added"]
}

test "調味料 names the members that a sentence seasons with" {
  listed = "豚肉 200g / 【下味】 / 酒 大さじ1 / 塩 小さじ1"
  expect printed(listed, "豚肉に調味料で下味をつける。", :both) == []
}

test "seasoning with something else leaves a group that a later step adds" {
  listed = "豚肉 200g / 塩 1g / 【味付け】 / 酒 大さじ1 / 醤油 大さじ1"
  steps = "豚肉に塩で味付けする。 / 味付けした豚肉を焼く。 / 酒と醤油を加える。"
  expect printed(listed, steps) == []
}

test "bread that's dipped in egg goes on by its own name" {
  expect printed(
    "食パン 2枚 / 卵 1個 / 牛乳 100ml / バター 10g",
    "1. バットに卵と牛乳を入れて混ぜる。 / 2. 食パンを卵液に浸す。 / 3. フライパンにバターを熱し、食パンを焼く。 / 4. 皿に盛る。",
    :both,
  ) == []
}

test "a dipped food goes on as it does in seasonings, whatever is in the mixture" {
  dipping = each(
    "ボウルで★を混ぜる。 / 豚肉を★に浸す。",
    "★を混ぜておく。 / 豚肉を切り、1に漬ける。",
    "★でタレを作る。 / タレに豚肉を入れて漬け込む。",
    "豚肉を切る。 / バットで豚肉を★に漬けておく。",
    "豚肉を切る。 / 豚肉を★で漬ける。",
    "★を混ぜる。 / 豚肉に★を絡める。",
    "★を混ぜる。 / 豚肉を★にからめる。",
    "豚肉を切る。 / ★を加えて絡める。",
    "豚肉を切る。 / ボウルに★と豚肉を入れて漬ける。",
  )
  (cooking, found) = each(
    ("フライパンにバターを熱し、豚肉を焼く。 / 豚肉を皿に盛る。", List<Text>()),
    ("フライパンにバターを熱し、豚肉を入れる。 / 皿に盛る。", []),
    ("豚肉を取り出し、バターで焼く。 / 皿に盛る。", []),
    ("フライパンで豚肉を焼く。 / 皿に盛る。", ["3 problem never-added"]),
    ("フライパンにバターを熱し、豚肉を焼く。 / 豚肉を加える。", ["10 problem used-twice"]),
    ("フライパンにバターを熱し、豚肉を焼く。 / 醤油を加える。", ["10 problem used-twice"]),
  )
  listed = "豚肉 200g / バター 10g / ★{each("酒", "卵", "玉ねぎ")} 50g / ★醤油 大さじ1"
  expect outline(listed, "{dipping} / {cooking}") == found
}

test "the egg that a food was dipped in can't be added again" {
  listed = "豚肉 200g / 卵 1個 / 薄力粉 10g"
  start = "{each("卵を溶く。", "")}豚肉に薄力粉をまぶす。"
  dipping = each(
    "豚肉を溶き卵に浸す。",
    "豚肉に溶き卵を絡める。",
    "溶き卵を豚肉につける。",
    "ボウルに豚肉と卵を入れて絡める。",
  )
  steps = "{start} / {dipping} / フライパンで豚肉を焼く。"
  expect outline(listed, "{steps} / 皿に盛る。") == []
  expect outline(listed, "{steps} / 卵を加える。") == ["9 problem used-twice"]
}

test "foods that are dipped together each go on by their own names" {
  listed = "豚肉 200g / ぶり 2切れ / 卵 1個"
  dipping = each("豚肉とぶりを卵液に浸す。", "豚肉を卵液に浸す。ぶりも卵液に浸す。")
  steps = "卵を溶く。 / {dipping} / フライパンで{each("豚肉", "ぶり")}を焼く。"
  other = if steps.ends_with("豚肉を焼く。") { "ぶり" } else { "豚肉" }
  expect printed(listed, "{steps} / {other}を加える。 / 皿に盛る。", :both) == []
  expect outline(listed, "{steps} / 皿に盛る。", :both) == ["7 question not-in-dish"]
}

test "a dipped food that's cooked with no pan named leaves the other behind" {
  steps = "なすとピーマンを醤油に漬ける。 / なすを焼く。 / 器に盛る。"
  expect printed("なす / ピーマン / 醤油", steps) == [
    "6:12: question: the mixture of ピーマン、醤油 from step 1 never reaches the dish, or do the steps mean something else? [not-in-dish]",
  ]
}

test "however one dipped food goes on, the other is noted exactly if it's forgotten" {
  listed = "なす / ピーマン / ★醤油 / ★{each("酒", "卵")} / バター"
  dipping = each("なすとピーマンを★に漬ける。", "★を混ぜる。なすを★に浸す。ピーマンも浸す。")
  (food, other) = each(("なす", "ピーマン"), ("ピーマン", "なす"))
  pan = each("", "フライパンで")
  cooking = each(
    "{pan}{food}を焼き、バターを加える。",
    "{food}は{pan}バターで炒める。",
    "{food}を切り、{pan}炒め、バターを加える。",
    "{food}にバターを塗り、{pan}焼く。",
    "{food}とバターを混ぜ、{pan}焼く。",
  )
  steps = "{dipping} / {cooking}"
  expect outline(listed, "{steps} / {other}を加える。 / 器に盛る。") == []
  [note] = printed(listed, "{steps} / 器に盛る。") else panic("one note")
  expect note.starts_with("8:") and note.contains(": question: ") and note.contains(other)
  expect note.ends_with("[not-in-dish]") and not note.contains(food)
}

test "foods that are dipped together stay together while a step has no need to part them" {
  step = each(
    "なすとピーマンを焼く。",
    "野菜を焼く。",
    "焼く。",
    "なすに★を絡め、焼く。",
    "混ぜ、なすを焼く。",
  )
  steps = "なすとピーマンを★に漬ける。 / {step} / 器に盛る。"
  expect outline("なす / ピーマン / ★醤油", steps) == []
}

test "dipped foods that are floured one by one get a question at most" {
  steps =
    "なすとピーマンを醤油に漬ける。 / なすに片栗粉をまぶす。 / ピーマンに片栗粉をまぶして焼く。"
  expect outline("なす / ピーマン / 醤油 / 片栗粉 適量", steps) == ["8 question not-in-dish"]
}

test "what's only put on a dipped food is cooked with it" {
  steps = "鶏肉を醤油に漬ける。 / チーズをのせる。 / 鶏肉を焼く。 / 器に盛る。"
  expect outline("鶏肉 / 醤油 / チーズ", steps) == []
}

test "a food that's stirred into a batter is still used up" {
  listed = "食パン 2枚 / 卵 1個 / バナナ 1本"
  cooking = each("食パンを加える。 / 焼く。", "食パンを卵液に浸す。 / フライパンで食パンを焼く。")
  steps = "ボウルで卵とバナナを混ぜる。 / {cooking} / バナナをのせる。"
  expect outline(listed, steps, :both) == ["9 problem used-twice"]
}

test "an onion that's only lying in a marinade can be cooked later" {
  pan = each("フライパンで", "")
  steps = "鶏肉を玉ねぎと醤油に漬ける。 / {pan}鶏肉を焼く。 / 玉ねぎを加える。 / 皿に盛る。"
  expect outline("鶏肉 / 玉ねぎ / 醤油", steps) == []
}

test "a dip can be left behind, used up or thrown away" {
  steps = each(
    "豚肉を卵液に浸す。 / 残った卵液は捨てる。 / フライパンで豚肉を焼く。",
    "豚肉を卵液に浸す。 / 豚肉を取り出して焼く。 / {each("卵", "卵液", "残った卵液")}を加える。",
    "フライパンで、卵液に浸した豚肉を焼く。",
  )
  expect outline("豚肉 / 卵", "卵で卵液を作る。 / {steps} / 皿に盛る。") == []
}

test "a batter goes with the food that it's put on" {
  steps =
    "{each("", "衣の材料を混ぜ、", "卵を溶く。")}豚肉に衣をつける。 / フライパンで豚肉を焼く。"
  expect printed("豚肉 / 【衣】 / 卵 / パン粉", "{steps} / 皿に盛る。", :both) == []
}

test "coating a patty doesn't undo the stirring" {
  // Once it has been moved into another mixture, any food may be one that's picked out again.
  (coating, severity) = each(("溶き卵をつける。", "problem"), ("溶き卵に浸す。", "question"))
  steps = "ひき肉と玉ねぎをこねる。 / {coating} / フライパンでひき肉を焼く。"
  expect outline("ひき肉 / 玉ねぎ / 卵", "{steps} / 皿に盛る。") == []
  expect outline("ひき肉 / 玉ねぎ / 卵", "{steps} / 玉ねぎを加える。")
    == ["9 {severity} used-twice"]
}

const teriyaki = "ぶり 2切れ / 【タレ】 / 醤油 大さじ2 / みりん 大さじ2"

test "a sauce that's in the pan can be coated on and poured over, but not added again" {
  start = "1. フライパンでぶりを焼く。 / 2. タレを加える。 / 3. タレを絡める。"
  expect printed(teriyaki, "{start} / 4. 皿に盛り、フライパンに残ったタレをかける。", :both) == []
  expect printed(teriyaki, "{start} / 4. タレを加える。 / 5. 皿に盛る。", :both) == [
    "10:4: problem: タレ (醤油、みりん) is used again, but none is left after step 2 [used-twice]",
  ]
}

test "once a sauce is in the pan, only a step that asks for more of it is a problem" {
  (listed, sauce, making) = each(
    (teriyaki, "タレ", ""),
    (teriyaki, "タレ", "タレを混ぜておく。"),
    ("ぶり 2切れ / ★醤油 大さじ2 / ★みりん 大さじ2 / ★小ねぎ 1本", "★", ""),
    (
      "ぶり 2切れ / 醤油 大さじ2 / みりん 大さじ2 / 酒 大さじ1",
      "タレ",
      "醤油とみりんと酒でタレを作る。",
    ),
  )
  (step, found) = each(
    ("{sauce}を絡める。", List<Text>()),
    ("ぶりに{sauce}を絡める。", []),
    ("ぶりを{sauce}{each("に", "と", "で")}絡める。", []),
    ("皿に盛り、フライパンに残った{sauce}をかける。", []),
    ("ぶりを皿に盛り、フライパンに残った{sauce}をぶりにかける。", []),
    ("皿に盛る。フライパンに残った{sauce}を熱してかける。", []),
    ("皿に盛り、残った{sauce}をかける。", ["9 question used-twice"]),
    ("皿に盛り、残りの{sauce}をかける。", ["9 problem used-twice"]),
    ("残りの{sauce}を絡める。", ["9 problem used-twice"]),
    ("{sauce}を絡め、{sauce}を加える。", ["9 problem used-twice"]),
    ("フライパンに残った{sauce}をかけ、{sauce}を加える。", ["9 problem used-twice"]),
  )
  steps = "{making}{each("フライパンで", "")}ぶりを焼く。 / {sauce}を加える。 / {step}"
  expect outline(listed, steps, :both) == found
}

test "the sauce in the pan isn't the part that was kept back" {
  start = "{each("", "タレを混ぜておく。")}フライパンでぶりを焼く。 / タレの半量を加える。"
  [note] = printed(teriyaki, "{start} / 皿に盛り、フライパンに残ったタレをかける。", :both)
    else panic("one note")
  expect note.contains("problem: 1/2 of ")

  // Here the pan is where the rest goes.
  rest =
    each("フライパンに残ったタレを加える。", "フライパンに残ったタレをかける。", "タレを絡める。")
  expect printed(teriyaki, "{start} / {rest} / 皿に盛る。", :both) == []
}

test "a sauce that's in with another food is used again by 絡める" {
  steps = "豚肉にタレをかける。 / フライパンでぶりを焼く。 / タレを絡める。 / 豚肉を加える。"
  expect outline("豚肉 / {teriyaki}", steps, :both) == ["10 problem used-twice"]
}

test "the sauce that's left in a pan needs no name of its own" {
  steps = "フライパンでぶりを焼き、醤油を加える。 / 皿に盛り、フライパンに残ったタレをかける。"
  expect printed("ぶり / 醤油", steps, :both) == []
}

test "a sauce that's boiled down after the food is out can be poured by its name" {
  start =
    "フライパンでぶりを焼き、タレを加える。 / ぶりを取り出す。 / フライパンに残ったタレを煮詰める。"
  expect outline(teriyaki, "{start} / ぶりを皿に盛り、タレをかける。") == []
}

test "a bare 材料 takes the crumbs that were soaked" {
  expect printed(
    "ひき肉 200g / 卵 1個 / パン粉 大さじ3 / 牛乳 大さじ3",
    "1. パン粉は牛乳に浸しておく。 / 2. ボウルに材料を入れてこねる。 / 3. フライパンで焼く。 / 4. 皿に盛る。",
    :both,
  ) == []
}

test "残りの材料 doesn't take a food that's named beside it" {
  expect printed("ひき肉 200g / 卵 1個", "ボウルにひき肉と残りの材料を入れる。 / 皿に盛る。", :both)
    == []
}

test "a food that two nouns of a clause name is a second use, unless one means whatever is left" {
  listed = "ひき肉 200g / ★塩 小さじ1 / ★酒 大さじ1"
  verb = each("を入れる", "を混ぜる")
  sweeping = each("残りの材料", "材料", "全ての材料")
  nouns = each(
    "ひき肉と{sweeping}",
    "{sweeping}とひき肉",
    "{sweeping}とひき肉200g",
    "★と{sweeping}",
    "ひき肉と塩と調味料",
    "ひき肉と塩と残りの★",
    "ひき肉と材料★",
  )
  expect printed(listed, "ボウルに{nouns}{verb}。", :both) == []
  expect printed(listed, "ボウルにひき肉と塩と★{verb}。", :both)
    == ["6:11: problem: ★ (塩) is used again, but none is left after step 1 [used-twice]"]
}

test "材料A is just the group" {
  steps = "ボウルに{each("材料", "調味料")}Aを入れる。 / ひき肉を加える。"
  expect outline("ひき肉 / 塩 1g / A 酒 大さじ1", steps, :both) == ["3 problem never-added"]
}

test "★で水溶き片栗粉を作る mixes the ★" {
  expect printed(
    "豚肉 200g / ★片栗粉 小さじ1 / ★水 小さじ2",
    "1. ★で水溶き片栗粉を作る。 / 2. フライパンで豚肉を焼く。 / 3. 水溶き片栗粉を加える。 / 4. 皿に盛る。",
    :both,
  ) == []
}

test "making starch water with something is the same as mixing that first" {
  listed = "豚肉 200g / {each("", "片栗粉 大さじ1 / ")}★片栗粉 小さじ1 / ★水 小さじ2"
  means = each("★", "★の半量", "片栗粉と水", "☆")
  made = "水溶き片栗粉を{each("作る", "作っておく")}。"
  (before, after) = each(
    ("", "フライパンで豚肉を焼く。 / 水溶き片栗粉を加える。"),
    ("", "フライパンで豚肉を焼く。"),
    ("ボウルに", "フライパンで豚肉を焼く。 / ★を加える。 / 水溶き片栗粉を加える。"),
    ("フライパンで豚肉を焼く。 / ボウルで", "豚肉に水溶き片栗粉を加える。"),
  )
  expect outline(listed, "{before}{means}で{made} / {after} / 皿に盛る。", :both)
    == outline(listed, "{before}{means}を混ぜて{made} / {after} / 皿に盛る。", :both)
}
