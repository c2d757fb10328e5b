// Wordings for toppings, seasonings, dips and sauces. A sound recipe gets no problem, and a food
// that's forgotten or added twice does.
import ./dictionary
import ./samples

const few_words = """
  [foods]
  豚肉
  ぶり
  ひき肉
  食パン
  卵
  バナナ
  小ねぎ
  [seasonings]
  しょうゆ 醤油
  みりん
  酒
  塩
  バター
  牛乳
  パン粉
  片栗粉
  ごま油
  ごま
  [staples]
  水
  [mixtures]
  タレ
  卵液
  下味
  トッピング
  [pans]
  フライパン
  [bowls]
  ボウル
  バット
  [dishes]
  皿
  [actions]
  prepare: 切る おく
  put: 入れる 浸す
  add: 加える
  top: かける のせる つける 絡める 下味をつける
  mix: 混ぜる こねる
  beat: 溶く 溶かす
  cook: 焼く 熱する
  make: 作る
  serve: 盛る
  [portions]
  1/2: 半量 半分
  rest: 残り 残った
  [units]
  ml
  小さじ: 5 ml
  大さじ: 15 ml
  g
  個
  本
  枚
  切れ
  [fillers]
  仕上げ
  """

// Returns the notes, which have to be the same with a small dictionary as with dictionary.txt.
fn printed(listed: Str, steps: Str) -> List<Text> {
  small = dictionary.parse(few_words) catch e { panic("{e.message}") }
  found = samples.printed(small, listed, steps)
  expect found == samples.printed(samples.dictionary(), listed, steps)
  found
}

test "a heading's name says what a food is for" {
  expect printed(
    "豚肉 200g / 【仕上げ】 / ごま油 小さじ1 / 小ねぎ 1本",
    "1. フライパンで豚肉を焼く。 / 2. 仕上げにごま油をかける。 / 3. 皿に盛る。",
  ) == ["5:1: problem: 小ねぎ is never added [never-added]"]
  expect printed(
    "豚肉 200g / 【トッピング】 / ごま 小さじ1 / 小ねぎ 1本",
    "1. フライパンで豚肉を焼く。 / 2. 皿に盛り、トッピングにごまと小ねぎをのせる。",
  ) == []
}

test "トッピングする adds its object, with a heading or without" {
  listed = "豚肉 200g / {each("【トッピング】 / ", "")}ごま 小さじ1"
  expect printed(listed, "フライパンで豚肉を焼く。 / 皿に盛り、ごまをトッピングする。") == []
}
