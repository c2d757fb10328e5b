// Everyday wordings of home recipes. A sound recipe gets no problem, and a forgotten food does.
import ./fraction
import ./samples { printed, unplaced }

test "a marked heading names a group, and isn't an ingredient" {
  listed = "豚肉 200g / ■甘酢 / 醤油 大さじ2 / 酢 大さじ2"
  start = "1. フライパンで豚肉を焼く。"
  expect printed(listed, "{start} / 2. 甘酢を加える。 / 3. 皿に盛る。", :small) == []
  expect printed(listed, "{start} / 2. 醤油を加える。 / 3. 皿に盛る。", :small)
    == ["5:1: problem: 酢 is never added [never-added]"]
}

test "steps may call a marked heading's group by its name or its mark" {
  (mark, name) =
    each(("■", "甘酢"), ("●", "調味料"), ("A", "タルタルソース"), ("◆", "衣"), ("◆", "餡"))
  heading = each("{mark}{name}", "({mark}) {name}", "{name}({mark})")
  listed = "豚肉 200g / {heading} / 醤油 大さじ2 / 酢 大さじ2"
  group = each(name, mark, "{name}の材料", "{mark}{name}", "{mark}の{name}")
  expect printed(listed, "豚肉を焼く。 / {group}を加える。", :small) == []
  expect printed(listed, "{group}を混ぜておく。 / 豚肉を焼き、{name}を加える。", :small) == []
  [note] = printed(listed, "豚肉を焼く。 / {group}の1/3を加える。", :small) else panic("one note")
  expect note.contains("problem: 2/3 of {mark} (醤油、酢) is left")
}

test "全ての材料 takes the crumbs that were soaked" {
  expect printed(
    "ひき肉 200g / パン粉 大さじ3 / 牛乳 大さじ2",
    "1. パン粉は牛乳に浸しておく。 / 2. ボウルに全ての材料を入れてこねる。 / 3. フライパンで焼く。 / 4. 皿に盛る。",
    :small,
  ) == []
}

test "a food is cooked in the butter that was just melted" {
  expect printed(
    "豚肉 200g / バター 10g",
    "1. バターを溶かし、豚肉を焼く。 / 2. 皿に盛る。",
    :small,
  ) == []
}

test "melting butter gets a pan ready, just as heating it does" {
  (before, after) = each(
    ("", "、豚肉を焼く。"),
    ("", "て豚肉を焼く。 / バターを加える。"),
    ("", "、豚肉を切って焼く。"),
    ("", "、塩をふった豚肉を焼く。"),
    ("", "、塩を入れ、豚肉を焼く。"),
    ("", "、卵を入れ、豚肉を焼く。"),
    ("", "、豚肉の半量を焼く。"),
    ("", "、豚肉を焼いておく。 / 卵を焼く。"),
    ("", "ます。豚肉を焼く。"),
    ("", "ます。 / 豚肉を焼く。"),
    ("豚肉に塩をふる。 / ", "、焼く。"),
    ("豚肉に塩をふる。 / フライパンに", "、焼く。"),
    ("卵を溶いておく。 / ", "、豚肉を焼く。"),
  )
  butter = each("バター", "バターの1/3")
  listed = "豚肉 200g / バター 10g / 塩 小さじ1 / 卵 1個"
  steps = "{before}{butter}を熱し{after} / 皿に盛る。"

  // The verbs differ in length, so the columns do.
  melted = unplaced(listed, steps.replace("熱し", "溶かし"), :small)
  expect melted == unplaced(listed, steps, :small)
}

test "what's melted or beaten for later isn't cooked in" {
  (food, start) = each(
    ("バター", "バターを溶かしておき、"),
    ("バター", "バターを溶かしておく。 / "),
    ("バター", "ボウルでバターを溶かし、"),
    ("卵", "卵を溶き、"),
    ("片栗粉", "片栗粉を溶き、"),
    ("片栗粉", "片栗粉を水で溶かし、"),
  )
  listed = "豚肉 200g / {food} 10g"
  [note] = printed(listed, "{start}豚肉を焼く。 / 皿に盛る。", :small) else panic("one note")
  expect note.contains("problem: {food} ") and note.contains("never reaches the dish")
  expect printed(listed, "{start}豚肉を焼く。 / {food}を加える。 / 皿に盛る。", :small) == []
}

test "a later step may show what the melted butter is for" {
  steps = each(
    "バターを溶かし、豚肉を焼く。 / 溶かしたバターを加える。",
    "バターを溶かす。 / 豚肉を焼く。 / {each("バター", "★", "1", "タレ")}を加える。",
  )
  expect printed("豚肉 200g / ★バター 10g", "{steps} / 皿に盛る。", :small) == []
}

test "melted butter goes into the pan that the sentence then names" {
  expect printed(
    "豚肉 200g / バター 10g",
    "バターを溶かし、フライパンで豚肉を焼く。 / 皿に盛る。",
    :small,
  ) == []
}

test "the mashed half of a banana isn't the sliced half" {
  listed = "バナナ 1本 / 薄力粉 100g / 卵 1個"
  start = "1. バナナは半分をつぶし、残りは輪切りにする。 / 2. ボウルに卵、薄力粉、つぶしたバナナを入れて混ぜる。 / 3. フライパンで焼く。"
  expect printed(listed, "{start} / 4. 皿に盛り、残りのバナナをのせる。", :small) == []
  expect printed(listed, "{start} / 4. 皿に盛る。", :small)
    == ["2:1: problem: 1/2 of バナナ is left after step 2 and never added [partly-added]"]
}

// Ways to mash some twelfths of a banana and slice the others.
table Split  | text: Str                                    | mashed: Int {
  halves     | "バナナは半分をつぶし、残りは輪切りにする。" | 6
  both_named | "バナナは半分はつぶし、半分は輪切りにする。" | 6
  other_half | "バナナの半量をつぶし、残りの半分は輪切りにしておく。" | 6
  third      | "バナナの1/3をつぶす。 / 残りのバナナを輪切りにする。" | 4
  counted    | "バナナは1本を輪切りに、残りをつぶす。"      | 8
  cut_first  | "バナナは3/4を切ってつぶし、残りは切って輪切りにする。" | 9
}

table Naming  | text: Str                  | mashed_part: Int | sliced_part: Int {
  mashed      | "つぶしたバナナ"           | 2                | 0
  kept        | "つぶしておいたバナナ"     | 2                | 0
  sliced      | "輪切りにしたバナナ"       | 0                | 2
  slices      | "輪切りのバナナ"           | 0                | 2
  compound    | "輪切りバナナ"             | 0                | 2
  possessive  | "バナナの輪切り"           | 0                | 2
  noun        | "輪切り"                   | 0                | 2
  pronoun     | "つぶしたもの"             | 2                | 0
  half_mashed | "つぶしたバナナの半量"     | 1                | 0
  half_sliced | "半量の輪切りにしたバナナ" | 0                | 1
  bare        | "バナナ"                   | 2                | 2
  rest        | "残りのバナナ"             | 2                | 2
}

test "each preparation takes its own portion, and what's left is reported exactly" (
  split: Split,
  namings: List<Naming>,
) {
  // This counts in 24ths, and a naming's parts are in halves of what was prepared.
  var mashed = split.mashed * 2, sliced = 24 - mashed, repeats = 0
  var steps = "{split.text} / フライパンで卵を焼く。"
  for naming in namings.first_items(4) {
    steps.add(" / {naming.text}を加える。")
    from_mashed = min(mashed, split.mashed * naming.mashed_part)
    from_sliced = min(sliced, (12 - split.mashed) * naming.sliced_part)
    if from_mashed + from_sliced == 0 { repeats += 1 }
    mashed -= from_mashed
    sliced -= from_sliced
  }

  found = printed("バナナ 3本 / 卵 1個", "{steps} / 皿に盛る。", :small)
  left = mashed + sliced
  expect found.all(note => note.contains(": problem: "))
  expect found.count(note => note.ends_with("[used-twice]")) == repeats
  expect found.size == repeats + min(left, 1)
  if 0 < left < 24 {
    expect found[0].contains(" {fraction.of(u64(left), 24)} of バナナ is left after")
  }
}

test "水溶き片栗粉 is the starch that's waiting in water, and not the coating" {
  expect printed(
    "豚肉 200g / 片栗粉 大さじ1 / ★片栗粉 小さじ1 / ★水 小さじ2",
    "1. 豚肉に片栗粉をまぶす。★は混ぜておく。 / 2. フライパンで豚肉を焼く。 / 3. {each("★の", "")}水溶き片栗粉を加える。 / 4. 皿に盛る。",
    :small,
  ) == []
}

test "水溶き片栗粉 takes its share of the waiting mixture, and nothing else" {
  (listed, mixing, is_marked) = each(
    ("片栗粉 大さじ1 / ★片栗粉 小さじ1 / ★水 小さじ2", "★は混ぜておく。", true),
    ("★片栗粉 小さじ1 / ★水 小さじ2 / 片栗粉 大さじ1", "ボウルに★を入れておく。", true),
    ("片栗粉 大さじ1 / ★片栗粉 小さじ1 / ★水 / ★酢", "★は混ぜておく。", true),
    ("片栗粉 大さじ1 / 片栗粉 小さじ1 / 水 小さじ2", "片栗粉を水で溶いておく。", false),
    ("片栗粉 大さじ1 / 片栗粉 小さじ1", "片栗粉を水で溶いておく。", false),
  )
  starch = each(
    "水溶き片栗粉",
    "水で溶いた片栗粉",
    if is_marked { "★の水溶き片栗粉" } else { "溶いた片栗粉" },
  )
  foods = "豚肉 200g / {listed}"
  coated = "豚肉に片栗粉をまぶす。{mixing} / フライパンで豚肉を焼く。"
  expect printed(foods, "{coated} / {starch}を加える。 / 皿に盛る。", :small) == []

  [third] =
    printed(foods, "{coated} / {starch}の1/3を加える。 / 皿に盛る。", :small) else panic("one note")
  expect third.contains("problem: 2/3 of ") and third.ends_with("[set-aside]")

  [uncoated] = printed(foods, "{mixing} / 豚肉を焼く。 / {starch}を加える。 / 皿に盛る。", :small)
    else panic("one note")
  expect uncoated.ends_with(":1: problem: 片栗粉 is never added [never-added]")
}

test "starch that's listed twice can still be used once too often" {
  listed = "豚肉 200g / 卵 1個 / 片栗粉 大さじ1 / ★片栗粉 小さじ1 / ★水 小さじ2"
  steps = each(
    "卵に片栗粉をまぶして焼く。 / 豚肉と★を加える。",
    "卵と豚肉を焼き、水溶き片栗粉を加える。 / 水溶き片栗粉を加える。",
  )
  [note] = printed(listed, "豚肉に片栗粉をまぶす。★は混ぜておく。 / {steps}", :small)
    else panic("one note")
  expect note.contains("problem: 片栗粉 is used again")
}

test "the mark before 水溶き片栗粉 has to be in the list" {
  expect printed(
    "豚肉 / ★片栗粉 小さじ1 / ★水",
    "★は混ぜておく。 / 豚肉を焼き、☆の水溶き片栗粉を加える。",
    :small,
  ) == ["7:7: problem: no ingredient is marked ☆ (the list has ★) [undefined-group]"]
}

test "a listed pinch that's used twice gets a question" {
  expect printed(
    "豚肉 200g / 塩 少々",
    "1. 豚肉に塩をふる。 / 2. フライパンで豚肉を焼く。 / 3. 塩で味を調える。 / 4. 皿に盛る。",
    :small,
  )
    == [
      "7:4: question: 塩 is used again, but none is left after step 1, or do the steps mean something else? [used-twice]",
    ]
}

test "running out is a problem only if what ran out was listed exactly" {
  (salt, is_exact) = each(
    ("★塩 少々", false),
    ("★塩少々", false),
    ("★塩 / 少々", false),
    ("★塩・片栗粉 各少々", false),
    ("★塩 小さじ1", true),
    ("★塩", true),
    ("★塩 少々 / ★酢 大さじ1", true),
    ("★酢 大さじ1 / ★塩 少々", true),
  )
  listed = "豚肉 200g / {salt}"
  steps = each(
    "豚肉に★をふる。 / ★で味を調える。",
    "豚肉に★をふる。 / 残りの★を加える。",
    "豚肉に★の半量をふる。 / ★の2/3を加える。",
    "★を混ぜておく。 / 豚肉に1をふる。 / 1を加える。",
  )
  [note] = printed(listed, steps, :small) else panic("one note")
  expect note.ends_with("[used-twice]") and note.contains(": problem: ") == is_exact

  // However it's listed, it mustn't be forgotten.
  [forgotten] = printed(listed, "豚肉を焼く。", :small) else panic("one note")
  expect forgotten.contains(": problem: ") and forgotten.ends_with("[never-added]")
  [half] = printed(listed, "豚肉に★の半量をふる。", :small) else panic("one note")
  expect half.contains(": problem: 1/2 of ")
}
