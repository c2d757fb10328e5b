// Ways to say how much a step takes.
import ./fraction
import ./samples { checked, printed }

const sweet_pork = "豚肉 200g / 砂糖 大さじ6"

test "a step can take just some of the rest" {
  start = "豚肉に砂糖の半量をふる。 / 残りの砂糖{each("の半量を", "を大さじ1")}加える。"
  expect printed(sweet_pork, "{start} / 残りの砂糖を加える。") == []
}

test "a part of the rest is exact, whatever remains" {
  used = each(1..6)
  (wording, top, bottom) = each(
    ("残りの砂糖の半量を", 1, 2),
    ("残りの砂糖を半量", 1, 2),
    ("残りの砂糖は1/3を", 1, 3),
    ("残った砂糖の2/3を", 2, 3),
    ("残りの砂糖小さじ1を", 1, 3 * (6 - used)),
    ("残りの砂糖を小さじ2", 2, 3 * (6 - used)),
  )
  steps = "豚肉に砂糖大さじ{used}をふる。 / {wording}加える。"
  left = fraction.of(u64((6 - used) * (bottom - top)), u64(6 * bottom))
  expect printed(sweet_pork, steps)
    == ["3:1: problem: {left} of 砂糖 is left after step 2 and never added [partly-added]"]
  expect printed(sweet_pork, "{steps} / 残りを加える。") == []
}

test "an amount may just restate the rest, and so may a bare 残りの半分" {
  rest =
    each("残りの砂糖大さじ3", "残りの砂糖(30g)", "残りの半分", "残り半量の砂糖", "砂糖の残りの半分")
  expect printed(sweet_pork, "豚肉に砂糖の半量をふる。 / {rest}を加える。") == []
  expect printed(sweet_pork, "豚肉に砂糖少々をふる。 / 残りの砂糖大さじ1を加える。") == []

  // That reading is only a guess.
  [note] = printed(sweet_pork, "豚肉に砂糖の半量をふる。 / 残りの半分を加える。 / 残りを加える。")
    else panic("one note")
  expect note.contains(": question: ")
}

test "what's kept back can be asked for by its amount" {
  expect printed(
    "豚肉 / ねぎ 2本",
    "ねぎ1本を取っておく。 / 豚肉とねぎ1本を焼く。 / ねぎ1本をのせる。",
  ) == []
}

test "an amount is of what's listed, wherever the food is waiting" {
  kept = each(1..6)
  taken = each(1..=kept)
  (name, before, after) = each(("砂糖", "大さじ", ""), ("砂糖", "の", "/6"), ("★", "の", "/6"))
  listed = "豚肉 200g / ★砂糖 大さじ6{if name == "★" { " / ★酒 大さじ2" } else { "" }}"
  keeping = each("取っておく", "別のボウルに入れておく")
  found = printed(
    listed,
    "{name}{before}{kept}{after}を{keeping}。 / 豚肉に残りの{name}をふる。 / {name}{before}{taken}{after}を加える。",
  )
  expect found.size == min(kept - taken, 1)
  expect found.all(note => note.contains("problem: {fraction.of(u64(kept - taken), 6)} of "))
}

test "a fraction of what was kept is of that, unless it says just how much was kept" {
  start = "砂糖の1/3を取っておく。 / 豚肉に残りの砂糖をふる。"
  expect printed(sweet_pork, "{start} / 取っておいた1/3の砂糖を加える。") == []
  [note] = printed(sweet_pork, "{start} / 取っておいた砂糖の半量を加える。") else panic("one note")
  expect note.contains("problem: 1/6 of 砂糖 is set aside")
}

const two_seasonings = "豚肉 200g / 砂糖 大さじ2 / 酒 大さじ2"

test "a portion may be of each of two seasonings" {
  expect printed(two_seasonings, "豚肉に砂糖と酒を半量加える。 / 残りを加える。") == []
  found = printed(two_seasonings, "豚肉に砂糖と酒を半量ずつ加える。 / 残りの砂糖と酒を加える。")
  expect found.filter(note => note.contains(": problem: ")) == []
}

test "no way to take half of two seasonings makes a problem of their rest" {
  (half, is_plain) = each(
    ("砂糖と酒を半量", true),
    ("砂糖の半量と酒の半量を", true),
    ("砂糖と酒をそれぞれ半量", true),
    ("砂糖と酒各大さじ1を", true),
    ("砂糖と酒を各大さじ1", true),
    ("砂糖と酒を半量ずつ", false),
    ("砂糖と酒大さじ1ずつを", false),
    ("砂糖と酒は大さじ1ずつ", false),
    ("砂糖と酒の半量ずつを", false),
  )
  start = "豚肉を焼く。 / {half}加える。"
  found = printed(two_seasonings, "{start} / {each("残り", "残りの砂糖と酒")}を加える。")
  expect found.filter(note => is_plain or note.contains(": problem: ")) == []
  if is_plain {
    expect printed(two_seasonings, start).count(note => note.contains("problem: 1/2 of ")) == 2
  }
}

test "a step may repeat the list's own words for an amount" {
  expect printed("豚肉 / 玉ねぎ 半分", "豚肉と玉ねぎ半分を焼く。")
      .filter(note => note.contains("problem"))
    == []
  expect printed("豚肉 / 卵 3つ", "豚肉と卵1つを焼く。 / 残りの卵を加える。") == []
}

test "an amount that's worded just as it's listed is never a problem" {
  amount =
    each("半分", "1/2", "1/4", "1/2個", "2つ", "2個", "100g", "大さじ1と1/2", "1/4カップ", "少々")
  step = each("玉ねぎ{amount}を", "玉ねぎを{amount}", "{amount}の玉ねぎを", "玉ねぎ({amount})を")
  found = printed("豚肉 / 玉ねぎ {amount}", "豚肉を焼く。 / {step}加える。")
  expect found.filter(note => note.contains(": problem: ")) == []
}

test "a shortage says that none is left, and not 0" {
  [note] = printed("豚肉 / 塩", "豚肉に塩と塩の半量をふる。") else panic("one note")
  expect note.contains("this takes 1/2 of 塩, but none is left")
}

const star_pork = "豚肉 200g / ★砂糖 大さじ2 / ★酒 大さじ2"

test "half of the rest of a group passes over a member that's gone" {
  expect printed(star_pork, "豚肉に砂糖をふる。 / 残りの★の半量を加える。 / 残りの★を加える。")
    == []
}

test "any part of a group's rest is a second use exactly if no member remains" {
  (used, is_all) = each(("砂糖", false), ("酒", false), ("酒と砂糖", true), ("★", true))
  rest = each("残りの★を", "残りの★の半量を", "残りの★を1/3", "★の残りの1/3を", "残った★の2/3を")
  found = printed(star_pork, "豚肉に{used}をふる。 / {rest}加える。")
  expect found.any(note => note.ends_with("[used-twice]")) == is_all
}

test "entries of one name can be used in any order, and just those that are left out are noted" {
  (name, amounts) = each(
    ("砂糖", ["30g", "50g", "大さじ1"]),
    ("玉ねぎ", ["1個", "1/2個", "2個"]),
    ("水", ["大さじ1", "1カップ", "1l"]),
    ("塩", ["小さじ1", "少々", "適量"]),
  )
  wording = each("@%を", "@を%", "%の@を", "@(%)を")
  listed = "豚肉 / {amounts.map(amount => "{name} {amount}").join(" / ")}"
  for order in [[0, 1, 2], [0, 2, 1], [1, 0, 2], [1, 2, 0], [2, 0, 1], [2, 1, 0]] {
    var steps = "豚肉を焼く。"
    for done, entry in order {
      steps.add(" / {wording.replace("@", name).replace("%", amounts[entry])}加える。")
      left = order[done + 1..].sorted()
      expect (steps, printed(listed, steps))
        == (steps, left.map(at => "{at + 3}:1: problem: {name} is never added [never-added]"))
    }
  }
}

test "the list's order holds among the entries that an amount fits, or if it fits none" {
  (listed, used, forgotten) = each(
    ("砂糖 30g / 砂糖 50g / 砂糖 50g", "砂糖50g", [3, 5]),
    ("砂糖 30g / ★砂糖 50g / 砂糖 50g", "砂糖50g", [3, 4]),
    ("砂糖 30g / 砂糖 50g / 塩", "砂糖10gと砂糖20g", [4, 5]),
    ("醤油 大さじ1 / しょうゆ 30ml / 塩", "醤油大さじ2", [3, 5]),
    ("砂糖 30g / 砂糖 50g / 塩", "残りの砂糖50g", [3, 5]),
    // These are different foods, so the amount is a part of the first.
    ("サラダ油 大さじ1 / ごま油 小さじ1", "油小さじ1", [3, 4]),
    ("鶏もも肉 200g / 鶏むね肉 100g", "鶏もも肉100g", [3, 4]),
  )
  found = checked("卵 / {listed}", "卵を焼く。 / {used}を加える。").notes
  expect found.map(note => note.quote.line) == forgotten
}

test "an amount chooses between two entries with one name" {
  expect printed(
    "砂糖 30g / バター 10g / 卵 2個 / 牛乳 200ml / 砂糖 50g",
    "1. ボウルに卵と牛乳と砂糖50gを入れて混ぜる。 / 2. フライパンにバターと砂糖30gを入れて熱する。 / 3. ①を加えて焼き、器に盛る。",
    :small,
  ) == []
}

test "a listed pinch that's used twice gets a question" {
  expect printed(
    "豚肉 200g / 塩 少々",
    "1. 豚肉に塩をふる。 / 2. フライパンで豚肉を焼く。 / 3. 塩で味を調える。 / 4. 皿に盛る。",
    :small,
  )
    == [
      "7:4: question: 塩 is used again, but none is left after step 1, or do the steps mean something else? [used-twice]",
    ]
}

test "running out is a problem only if what ran out was listed exactly" {
  (salt, is_exact) = each(
    ("★塩 少々", false),
    ("★塩少々", false),
    ("★塩 / 少々", false),
    ("★塩・片栗粉 各少々", false),
    ("★塩 小さじ1", true),
    ("★塩", true),
    ("★塩 少々 / ★酢 大さじ1", true),
    ("★酢 大さじ1 / ★塩 少々", true),
  )
  listed = "豚肉 200g / {salt}"
  steps = each(
    "豚肉に★をふる。 / ★で味を調える。",
    "豚肉に★をふる。 / 残りの★を加える。",
    "豚肉に★の半量をふる。 / ★の2/3を加える。",
    "★を混ぜておく。 / 豚肉に1をふる。 / 1を加える。",
  )
  [note] = printed(listed, steps, :small) else panic("one note")
  expect note.ends_with("[used-twice]") and note.contains(": problem: ") == is_exact

  // However it's listed, it mustn't be forgotten.
  [forgotten] = printed(listed, "豚肉を焼く。", :small) else panic("one note")
  expect forgotten.contains(": problem: ") and forgotten.ends_with("[never-added]")
  [half] = printed(listed, "豚肉に★の半量をふる。", :small) else panic("one note")
  expect half.contains(": problem: 1/2 of ")
}

test "a half is of the listed amount, even after a half of the rest" {
  expect printed(
    "豚肉 200g / 砂糖 大さじ3",
    "1. フライパンで豚肉を焼き、砂糖大さじ1を加える。 / 2. 残りの砂糖の半量を加える。 / 3. 砂糖の半量を加え、器に盛る。",
    :small,
  ) == ["7:4: problem: this takes 1/2 of 砂糖, but only 1/3 is left [used-twice]"]
}
