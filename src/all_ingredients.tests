// What 材料, 全ての材料, 残りの材料 and 以外 take.
import ./samples { checked, messages, outline, printed }

test "全ての材料 takes the crumbs that were soaked" {
  expect printed(
    "ひき肉 200g / パン粉 大さじ3 / 牛乳 大さじ2",
    "1. パン粉は牛乳に浸しておく。 / 2. ボウルに全ての材料を入れてこねる。 / 3. フライパンで焼く。 / 4. 皿に盛る。",
    :small,
  ) == []
}

const patty = "ひき肉 200g / 玉ねぎ 1個 / バター 10g / ★酒 大さじ1 / ★塩 小さじ1"

test "残りの材料 and 切った材料 don't take what's been cooked" {
  all = each(
    "残りの材料を",
    "残りの材料を全て",
    "残りの全ての材料を",
    "★以外の残りの材料と★を",
    "切った材料を",
    "中身を",
  )
  expect messages(patty, "玉ねぎをバターで炒めておく。 / ボウルに{all}入れる。 / 皿に盛る。")
    == ["the mixture of 玉ねぎ、バター is set aside in step 1 and never reaches the dish"]
}

test "以外 can leave out a mixture, or a food that's in one" {
  (start, sauce) = each(
    ("★を混ぜておく。", "1"),
    ("★でタレを作っておく。", "タレ"),
    ("★を混ぜておく。", "タレ"),
    ("★とバターを混ぜておく。", "★"),
  )
  steps = "{start} / 玉ねぎをゆでておく。 / 鍋に{sauce}以外の材料を入れる。 / 皿に盛る。"
  expect checked(patty, steps).notes
      .map(note => (note.severity.name, note.kind.code, note.quote.line))
    == [("problem", "set-aside", 8)]
  expect messages(patty, "{steps} / 1をかける。") == []
  expect messages("豚肉 / ねぎ", "鍋で豚肉とねぎを煮る。 / ねぎ以外の材料を皿に盛る。")
    == ["ねぎ from step 1 never reaches the dish, or do the steps mean something else?"]
}

test "a mixture that's added after 全ての材料 gets only a question" {
  start = "★を混ぜておく。 / ひき肉とバターをこねる。 / 全ての材料を炒める。"
  expect messages(patty, "{start} / ★を加える。") == [
    "★ (酒、塩) is used again, but none is left after step 3, or do the steps mean something else?",
  ]
  expect messages(patty, "{start} / バターを加える。")
    == ["バター is used again, but none is left after step 2"]
}

test "cutting or draining 全ての材料 leaves a sauce alone" {
  expect messages(
    "トマト / ★酢 / ★塩",
    "★を混ぜておく。 / 全ての材料を{each("切る", "水切りする")}。 / 皿に盛る。",
  ) == ["the mixture of 酢、塩 is set aside in step 1 and never reaches the dish"]
}

test "a bare 材料 takes the crumbs that were soaked" {
  expect printed(
    "ひき肉 200g / 卵 1個 / パン粉 大さじ3 / 牛乳 大さじ3",
    "1. パン粉は牛乳に浸しておく。 / 2. ボウルに材料を入れてこねる。 / 3. フライパンで焼く。 / 4. 皿に盛る。",
    :both,
  ) == []
}

test "残りの材料 doesn't take a food that's named beside it" {
  expect printed("ひき肉 200g / 卵 1個", "ボウルにひき肉と残りの材料を入れる。 / 皿に盛る。", :both)
    == []
}

test "a food that two nouns of a clause name is a second use, unless one means whatever is left" {
  listed = "ひき肉 200g / ★塩 小さじ1 / ★酒 大さじ1"
  verb = each("を入れる", "を混ぜる")
  sweeping = each("残りの材料", "材料", "全ての材料")
  nouns = each(
    "ひき肉と{sweeping}",
    "{sweeping}とひき肉",
    "{sweeping}とひき肉200g",
    "★と{sweeping}",
    "ひき肉と塩と調味料",
    "ひき肉と塩と残りの★",
    "ひき肉と材料★",
  )
  expect printed(listed, "ボウルに{nouns}{verb}。", :both) == []
  expect printed(listed, "ボウルにひき肉と塩と★{verb}。", :both)
    == ["6:11: problem: ★ (塩) is used again, but none is left after step 1 [used-twice]"]
}

test "材料A is just the group" {
  steps = "ボウルに{each("材料", "調味料")}Aを入れる。 / ひき肉を加える。"
  expect outline("ひき肉 / 塩 1g / A 酒 大さじ1", steps, :both) == ["3 problem never-added"]
}
