// Listed water and salt that a step only implies.
import ./samples { printed, verdicts }

table Wetting | text: Str                | implies: Str {
  boiled      | "なすをゆでる"           | "水"
  in_kanji    | "鍋でなすを茹でる"       | "水"
  parboiled   | "なすは切って下ゆでする" | "水"
  salted      | "なすを塩ゆでにする"     | "水塩"
  described   | "塩ゆでしたなすを切る"   | "水塩"
  soaked      | "なすを水にさらす"       | "水"
  iced        | "なすを氷水に取る"       | "水氷"
  fried       | "なすを焼く"             | ""
}

table Drying  | text: Str                                  | pours_off: Bool {
  nothing     | ""                                         | false
  drained     | "湯を切る。"                               | true
  politely    | "お湯を切る。"                             | true
  by_name     | "なすの湯を切る。"                         | true
  colander    | "ザルにあげる。"                           | true
  thrown_away | "水を捨てる。"                             | true
  taken_out   | "なすを取り出し、ゆで汁は捨てる。"         | true
  dried       | "水気を切る。"                             | false
  wiped       | "水気を拭く。"                             | false
  not_drained | "湯を切らずに冷ます。"                     | false
  other_food  | "豆腐をザルにあげる。"                     | false
  left_pan    | "別の鍋で豆腐を煮て取り出し、湯を捨てる。" | false
  other_pan   | "別の鍋で豆腐を煮て、湯を切る。"           | false
}

test "what's implied is a question until it's added or poured off, and all else is a problem" {
  (wetting, drying) = (each(Wetting.all), each(Drying.all))
  names = ["水", "塩", "氷", "酒", "水菜"]
  for added in ["", "水", "塩"] {
    adding = if added == "" { "" } else { "{added}を加える。" }
    steps = "{wetting.text}。 / {drying.text} / フライパンでなすと豆腐を炒める。{adding}器に盛る。"
    expected = names
      .filter(name => name != added and not (wetting.implies.contains(name) and drying.pours_off))
      .map(name => "{if wetting.implies.contains(name) { "question" } else { "problem" }} {name}")
    expect (steps, verdicts("なす / 豆腐 / {names.join(" / ")}", steps))
      == (steps, expected.join(", "))
  }
}

test "salt can be added before it's implied, or shared with the water" {
  listed = "パスタ / 豚肉 / 塩 10g"
  end = "フライパンで豚肉とパスタを炒める。"
  expect verdicts(listed, "豚肉に塩をふる。 / 鍋でパスタを塩ゆでする。 / {end}") == ""
  expect verdicts(listed, "鍋でパスタを塩ゆでして湯を切る。 / {end}塩2gを加える。") == ""
  expect verdicts(listed, "鍋でパスタを塩ゆでする。 / {end}塩2gを加える。") == "question 塩"
}

test "pouring water off doesn't hide the water that's for something else" {
  drained = "パスタをゆでて湯を切る。"
  expect verdicts("パスタ / 水 1l / 水 50ml", drained) == "question 水"
  expect verdicts("パスタ / 水 1l / 水 50ml", "鍋に水を入れ、{drained}") == "problem 水"
  expect verdicts("パスタ / 水 50ml", "湯(分量外)で{drained}") == "problem 水"
  expect verdicts("パスタ / ★水 / ★片栗粉", "{drained}{each("", "★の半量を加える。")}")
    == "problem 水、片栗粉"
  expect verdicts("パスタ / 【ゆで用】 / 水 / 塩", "パスタを塩ゆでして湯を切る。") == ""
  expect verdicts("なす / 水", "なすを水にさらす。 / 鍋でなすを煮て、ザルにあげる。")
    == "question 水"
}

test "boiling in a sentence that can't be followed makes no problem of its water" {
  expect verdicts("パスタ / 豚肉 / 水", "パスタをゆで、豚肉をソテーする。")
    == "question 水, question パスタ、豚肉"
}

test "implied water and salt get no note once they're poured off" {
  expect printed(
    "パスタ 100g / 水 1000ml / 塩 10g / バター 10g / 醤油 小さじ1",
    "1. パスタを塩ゆでする。 / 2. 湯を切り、バターを和える。 / 3. 器に盛る。",
    :small,
  ) == ["6:1: problem: 醤油 is never added [never-added]"]
}

test "implied water gets a question if the food is only dried" {
  expect printed(
    "じゃがいも 2個 / 豚肉 200g / 水 400ml / 醤油 大さじ2",
    "1. じゃがいもを水にさらし、水気を切る。 / 2. 鍋で豚肉とじゃがいもを炒め、醤油を加えて煮る。 / 3. 器に盛る。",
    :small,
  ) == ["4:1: question: 水 is never added, or do the steps mean something else? [never-added]"]
}
