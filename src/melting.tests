// Butter that's melted with no pan named may be to cook in, or may be for a later step.
import ./samples { printed, unplaced }

test "a food is cooked in the butter that was just melted" {
  expect printed(
    "豚肉 200g / バター 10g",
    "1. バターを溶かし、豚肉を焼く。 / 2. 皿に盛る。",
    :small,
  ) == []
}

test "melting butter gets a pan ready, just as heating it does" {
  (before, after) = each(
    ("", "、豚肉を焼く。"),
    ("", "て豚肉を焼く。 / バターを加える。"),
    ("", "、豚肉を切って焼く。"),
    ("", "、塩をふった豚肉を焼く。"),
    ("", "、塩を入れ、豚肉を焼く。"),
    ("", "、卵を入れ、豚肉を焼く。"),
    ("", "、豚肉の半量を焼く。"),
    ("", "、豚肉を焼いておく。 / 卵を焼く。"),
    ("", "ます。豚肉を焼く。"),
    ("", "ます。 / 豚肉を焼く。"),
    ("豚肉に塩をふる。 / ", "、焼く。"),
    ("豚肉に塩をふる。 / フライパンに", "、焼く。"),
    ("卵を溶いておく。 / ", "、豚肉を焼く。"),
  )
  butter = each("バター", "バターの1/3")
  listed = "豚肉 200g / バター 10g / 塩 小さじ1 / 卵 1個"
  steps = "{before}{butter}を熱し{after} / 皿に盛る。"

  // The verbs differ in length, so the columns do.
  melted = unplaced(listed, steps.replace("熱し", "溶かし"), :small)
  expect melted == unplaced(listed, steps, :small)
}

test "what's melted or beaten for later isn't cooked in" {
  (food, start) = each(
    ("バター", "バターを溶かしておき、"),
    ("バター", "バターを溶かしておく。 / "),
    ("バター", "ボウルでバターを溶かし、"),
    ("卵", "卵を溶き、"),
    ("片栗粉", "片栗粉を溶き、"),
    ("片栗粉", "片栗粉を水で溶かし、"),
  )
  listed = "豚肉 200g / {food} 10g"
  [note] = printed(listed, "{start}豚肉を焼く。 / 皿に盛る。", :small) else panic("one note")
  expect note.contains("problem: {food} ") and note.contains("never reaches the dish")
  expect printed(listed, "{start}豚肉を焼く。 / {food}を加える。 / 皿に盛る。", :small) == []
}

test "a later step may show what the melted butter is for" {
  steps = each(
    "バターを溶かし、豚肉を焼く。 / 溶かしたバターを加える。",
    "バターを溶かす。 / 豚肉を焼く。 / {each("バター", "★", "1", "タレ")}を加える。",
  )
  expect printed("豚肉 200g / ★バター 10g", "{steps} / 皿に盛る。", :small) == []
}

test "melted butter goes into the pan that the sentence then names" {
  expect printed(
    "豚肉 200g / バター 10g",
    "バターを溶かし、フライパンで豚肉を焼く。 / 皿に盛る。",
    :small,
  ) == []
}
