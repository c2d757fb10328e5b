// 水溶き片栗粉 is the starch that a step has dissolved, even if the list has more starch.
import ./samples { outline, printed }

test "水溶き片栗粉 is the starch that's waiting in water, and not the coating" {
  expect printed(
    "豚肉 200g / 片栗粉 大さじ1 / ★片栗粉 小さじ1 / ★水 小さじ2",
    "1. 豚肉に片栗粉をまぶす。★は混ぜておく。 / 2. フライパンで豚肉を焼く。 / 3. {each("★の", "")}水溶き片栗粉を加える。 / 4. 皿に盛る。",
    :small,
  ) == []
}

test "水溶き片栗粉 takes its share of the waiting mixture, and nothing else" {
  (listed, mixing, is_marked) = each(
    ("片栗粉 大さじ1 / ★片栗粉 小さじ1 / ★水 小さじ2", "★は混ぜておく。", true),
    ("★片栗粉 小さじ1 / ★水 小さじ2 / 片栗粉 大さじ1", "ボウルに★を入れておく。", true),
    ("片栗粉 大さじ1 / ★片栗粉 小さじ1 / ★水 / ★酢", "★は混ぜておく。", true),
    ("片栗粉 大さじ1 / 片栗粉 小さじ1 / 水 小さじ2", "片栗粉を水で溶いておく。", false),
    ("片栗粉 大さじ1 / 片栗粉 小さじ1", "片栗粉を水で溶いておく。", false),
  )
  starch = each(
    "水溶き片栗粉",
    "水で溶いた片栗粉",
    if is_marked { "★の水溶き片栗粉" } else { "溶いた片栗粉" },
  )
  foods = "豚肉 200g / {listed}"
  coated = "豚肉に片栗粉をまぶす。{mixing} / フライパンで豚肉を焼く。"
  expect printed(foods, "{coated} / {starch}を加える。 / 皿に盛る。", :small) == []

  [third] =
    printed(foods, "{coated} / {starch}の1/3を加える。 / 皿に盛る。", :small) else panic("one note")
  expect third.contains("problem: 2/3 of ") and third.ends_with("[set-aside]")

  [uncoated] = printed(foods, "{mixing} / 豚肉を焼く。 / {starch}を加える。 / 皿に盛る。", :small)
    else panic("one note")
  expect uncoated.ends_with(":1: problem: 片栗粉 is never added [never-added]")
}

test "starch that's listed twice can still be used once too often" {
  listed = "豚肉 200g / 卵 1個 / 片栗粉 大さじ1 / ★片栗粉 小さじ1 / ★水 小さじ2"
  steps = each(
    "卵に片栗粉をまぶして焼く。 / 豚肉と★を加える。",
    "卵と豚肉を焼き、水溶き片栗粉を加える。 / 水溶き片栗粉を加える。",
  )
  [note] = printed(listed, "豚肉に片栗粉をまぶす。★は混ぜておく。 / {steps}", :small)
    else panic("one note")
  expect note.contains("problem: 片栗粉 is used again")
}

test "the mark before 水溶き片栗粉 has to be in the list" {
  expect printed(
    "豚肉 / ★片栗粉 小さじ1 / ★水",
    "★は混ぜておく。 / 豚肉を焼き、☆の水溶き片栗粉を加える。",
    :small,
  ) == ["7:7: problem: no ingredient is marked ☆ (the list has ★) [undefined-group]"]
}

test "★で水溶き片栗粉を作る mixes the ★" {
  expect printed(
    "豚肉 200g / ★片栗粉 小さじ1 / ★水 小さじ2",
    "1. ★で水溶き片栗粉を作る。 / 2. フライパンで豚肉を焼く。 / 3. 水溶き片栗粉を加える。 / 4. 皿に盛る。",
    :both,
  ) == []
}

test "making starch water with something is the same as mixing that first" {
  listed = "豚肉 200g / {each("", "片栗粉 大さじ1 / ")}★片栗粉 小さじ1 / ★水 小さじ2"
  means = each("★", "★の半量", "片栗粉と水", "☆")
  made = "水溶き片栗粉を{each("作る", "作っておく")}。"
  (before, after) = each(
    ("", "フライパンで豚肉を焼く。 / 水溶き片栗粉を加える。"),
    ("", "フライパンで豚肉を焼く。"),
    ("ボウルに", "フライパンで豚肉を焼く。 / ★を加える。 / 水溶き片栗粉を加える。"),
    ("フライパンで豚肉を焼く。 / ボウルで", "豚肉に水溶き片栗粉を加える。"),
  )
  expect outline(listed, "{before}{means}で{made} / {after} / 皿に盛る。", :both)
    == outline(listed, "{before}{means}を混ぜて{made} / {after} / 皿に盛る。", :both)
}
