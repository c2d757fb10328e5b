// A food that's dipped, soaked or coated goes on by its own name, and takes its coating along.
import ./samples { outline, printed }

test "bread that's dipped in egg goes on by its own name" {
  expect printed(
    "食パン 2枚 / 卵 1個 / 牛乳 100ml / バター 10g",
    "1. バットに卵と牛乳を入れて混ぜる。 / 2. 食パンを卵液に浸す。 / 3. フライパンにバターを熱し、食パンを焼く。 / 4. 皿に盛る。",
    :both,
  ) == []
}

test "a dipped food goes on as it does in seasonings, whatever is in the mixture" {
  dipping = each(
    "ボウルで★を混ぜる。 / 豚肉を★に浸す。",
    "★を混ぜておく。 / 豚肉を切り、1に漬ける。",
    "★でタレを作る。 / タレに豚肉を入れて漬け込む。",
    "豚肉を切る。 / バットで豚肉を★に漬けておく。",
    "豚肉を切る。 / 豚肉を★で漬ける。",
    "★を混ぜる。 / 豚肉に★を絡める。",
    "★を混ぜる。 / 豚肉を★にからめる。",
    "豚肉を切る。 / ★を加えて絡める。",
    "豚肉を切る。 / ボウルに★と豚肉を入れて漬ける。",
  )
  (cooking, found) = each(
    ("フライパンにバターを熱し、豚肉を焼く。 / 豚肉を皿に盛る。", List<Text>()),
    ("フライパンにバターを熱し、豚肉を入れる。 / 皿に盛る。", []),
    ("豚肉を取り出し、バターで焼く。 / 皿に盛る。", []),
    ("フライパンで豚肉を焼く。 / 皿に盛る。", ["3 problem never-added"]),
    ("フライパンにバターを熱し、豚肉を焼く。 / 豚肉を加える。", ["10 problem used-twice"]),
    ("フライパンにバターを熱し、豚肉を焼く。 / 醤油を加える。", ["10 problem used-twice"]),
  )
  listed = "豚肉 200g / バター 10g / ★{each("酒", "卵", "玉ねぎ")} 50g / ★醤油 大さじ1"
  expect outline(listed, "{dipping} / {cooking}") == found
}

test "the egg that a food was dipped in can't be added again" {
  listed = "豚肉 200g / 卵 1個 / 薄力粉 10g"
  start = "{each("卵を溶く。", "")}豚肉に薄力粉をまぶす。"
  dipping = each(
    "豚肉を溶き卵に浸す。",
    "豚肉に溶き卵を絡める。",
    "溶き卵を豚肉につける。",
    "ボウルに豚肉と卵を入れて絡める。",
  )
  steps = "{start} / {dipping} / フライパンで豚肉を焼く。"
  expect outline(listed, "{steps} / 皿に盛る。") == []
  expect outline(listed, "{steps} / 卵を加える。") == ["9 problem used-twice"]
}

test "foods that are dipped together each go on by their own names" {
  listed = "豚肉 200g / ぶり 2切れ / 卵 1個"
  dipping = each("豚肉とぶりを卵液に浸す。", "豚肉を卵液に浸す。ぶりも卵液に浸す。")
  steps = "卵を溶く。 / {dipping} / フライパンで{each("豚肉", "ぶり")}を焼く。"
  other = if steps.ends_with("豚肉を焼く。") { "ぶり" } else { "豚肉" }
  expect printed(listed, "{steps} / {other}を加える。 / 皿に盛る。", :both) == []
  expect outline(listed, "{steps} / 皿に盛る。", :both) == ["7 question not-in-dish"]
}

test "a dipped food that's cooked with no pan named leaves the other behind" {
  steps = "なすとピーマンを醤油に漬ける。 / なすを焼く。 / 器に盛る。"
  expect printed("なす / ピーマン / 醤油", steps) == [
    "6:12: question: the mixture of ピーマン、醤油 from step 1 never reaches the dish, or do the steps mean something else? [not-in-dish]",
  ]
}

test "however one dipped food goes on, the other is noted exactly if it's forgotten" {
  listed = "なす / ピーマン / ★醤油 / ★{each("酒", "卵")} / バター"
  dipping = each("なすとピーマンを★に漬ける。", "★を混ぜる。なすを★に浸す。ピーマンも浸す。")
  (food, other) = each(("なす", "ピーマン"), ("ピーマン", "なす"))
  pan = each("", "フライパンで")
  cooking = each(
    "{pan}{food}を焼き、バターを加える。",
    "{food}は{pan}バターで炒める。",
    "{food}を切り、{pan}炒め、バターを加える。",
    "{food}にバターを塗り、{pan}焼く。",
    "{food}とバターを混ぜ、{pan}焼く。",
  )
  steps = "{dipping} / {cooking}"
  expect outline(listed, "{steps} / {other}を加える。 / 器に盛る。") == []
  [note] = printed(listed, "{steps} / 器に盛る。") else panic("one note")
  expect note.starts_with("8:") and note.contains(": question: ") and note.contains(other)
  expect note.ends_with("[not-in-dish]") and not note.contains(food)
}

test "foods that are dipped together stay together while a step has no need to part them" {
  step = each(
    "なすとピーマンを焼く。",
    "野菜を焼く。",
    "焼く。",
    "なすに★を絡め、焼く。",
    "混ぜ、なすを焼く。",
  )
  steps = "なすとピーマンを★に漬ける。 / {step} / 器に盛る。"
  expect outline("なす / ピーマン / ★醤油", steps) == []
}

test "dipped foods that are floured one by one get a question at most" {
  steps =
    "なすとピーマンを醤油に漬ける。 / なすに片栗粉をまぶす。 / ピーマンに片栗粉をまぶして焼く。"
  expect outline("なす / ピーマン / 醤油 / 片栗粉 適量", steps) == ["8 question not-in-dish"]
}

test "what's only put on a dipped food is cooked with it" {
  steps = "鶏肉を醤油に漬ける。 / チーズをのせる。 / 鶏肉を焼く。 / 器に盛る。"
  expect outline("鶏肉 / 醤油 / チーズ", steps) == []
}

test "a food that's stirred into a batter is still used up" {
  listed = "食パン 2枚 / 卵 1個 / バナナ 1本"
  cooking = each("食パンを加える。 / 焼く。", "食パンを卵液に浸す。 / フライパンで食パンを焼く。")
  steps = "ボウルで卵とバナナを混ぜる。 / {cooking} / バナナをのせる。"
  expect outline(listed, steps, :both) == ["9 problem used-twice"]
}

test "an onion that's only lying in a marinade can be cooked later" {
  pan = each("フライパンで", "")
  steps = "鶏肉を玉ねぎと醤油に漬ける。 / {pan}鶏肉を焼く。 / 玉ねぎを加える。 / 皿に盛る。"
  expect outline("鶏肉 / 玉ねぎ / 醤油", steps) == []
}

test "a dip can be left behind, used up or thrown away" {
  steps = each(
    "豚肉を卵液に浸す。 / 残った卵液は捨てる。 / フライパンで豚肉を焼く。",
    "豚肉を卵液に浸す。 / 豚肉を取り出して焼く。 / {each("卵", "卵液", "残った卵液")}を加える。",
    "フライパンで、卵液に浸した豚肉を焼く。",
  )
  expect outline("豚肉 / 卵", "卵で卵液を作る。 / {steps} / 皿に盛る。") == []
}

test "a batter goes with the food that it's put on" {
  steps =
    "{each("", "衣の材料を混ぜ、", "卵を溶く。")}豚肉に衣をつける。 / フライパンで豚肉を焼く。"
  expect printed("豚肉 / 【衣】 / 卵 / パン粉", "{steps} / 皿に盛る。", :both) == []
}

test "coating a patty doesn't undo the stirring" {
  // Once it has been moved into another mixture, any food may be one that's picked out again.
  (coating, severity) = each(("溶き卵をつける。", "problem"), ("溶き卵に浸す。", "question"))
  steps = "ひき肉と玉ねぎをこねる。 / {coating} / フライパンでひき肉を焼く。"
  expect outline("ひき肉 / 玉ねぎ / 卵", "{steps} / 皿に盛る。") == []
  expect outline("ひき肉 / 玉ねぎ / 卵", "{steps} / 玉ねぎを加える。")
    == ["9 {severity} used-twice"]
}
