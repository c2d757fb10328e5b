import ./samples { printed, unplaced }

test "the stars of ☆完成☆ aren't a group" {
  expect printed("豚肉 200g / 塩 少々", "豚肉を焼く。塩をふって☆完成☆") == []
}

test "decoration changes no note" {
  mark = each("♪", "※", "☆", "●", "♡")
  decorated = each(
    "@豚肉を焼く。 / @混ぜる。 / @残りの塩を加える。 / @完成",
    "豚肉を焼く@ / 混ぜる@ / 残りの塩を加えて@完成@",
    "1. @焼く。 / 2. @半量の塩を加える。@出来上がり@",
    "豚肉を焼く。@残った塩は捨てる。 / 盛る@",
    "豚肉を焼く♪混ぜる♪、塩を加える♪",
  )
  listed = each("豚肉 200g / 塩 10g", "豚肉 200g / 塩 10g / ★酒 大さじ1")
  found = unplaced(listed, decorated.replace("@", mark))
  plain = unplaced(listed, decorated.replace("@", "").replace("♪", " "))
  expect found == plain
}

test "a group that's only left out has to be in the list too" {
  expect printed("豚肉 200g / ★酒 大さじ1", "鍋に☆以外の材料を入れる。")
    == ["5:3: problem: no ingredient is marked ☆ (the list has ★) [undefined-group]"]
}

test "a mark that isn't listed is noted once, at the mark, wherever a step has it" {
  mark = each("☆", "B")
  step = each(
    "@を加える",
    "@加える",
    "@半量を加える",
    "豚肉に@全部を加える",
    "豚肉に@大さじ1を加える",
    "@以外を炒める",
    "豚肉に@の酒を加える",
    "豚肉に@の汁を加える",
    "豚肉を@から取り出す",
    "@は入れずに焼く",
    "@の材料を捨てる",
  )
  found = printed("豚肉 200g / ★酒 大さじ1", "豚肉を焼く。 / {step.replace("@", mark)}")
  column = step.cut('@').0.char_count() + 1
  expect found.filter(note => note.ends_with("[undefined-group]"))
    == ["6:{column}: problem: no ingredient is marked {mark} (the list has ★) [undefined-group]"]
}

test "A～C has B in it" {
  expect printed("豚肉 / A酒 / B塩 / C酢", "豚肉にA～Cをふる。") == []
}

test "a range takes just what's in it, and a range of foods gets a question" {
  foods = ["酒", "塩", "酢", "砂糖"]
  listed = "豚肉 / A酒 / B塩 / C酢 / D砂糖"
  start = foods.map(food => "別のボウルに{food}を入れる。").join(" / ")
  (first, last) = each((0, 1), (0, 2), (0, 3), (1, 3))
  names = each(["A", "B", "C", "D"], ["①", "②", "③", "④"], ["1", "2", "3", "4"], foods)
  found = printed(listed, "{start} / 豚肉に{names[first]}{each("～", "〜")}{names[last]}をかける。")
  for at, food in foods {
    is_problem = found.any(note => note.contains(": problem: {food} "))
    expect is_problem == (names != foods and not (first <= at <= last))
  }

  expect found.any(note => note.ends_with("[unclear]")) == (names == foods)
}

test "a ～ that joins no two things changes nothing, and a range can't run backwards" {
  expect printed("豚肉 / 塩", "豚肉を焼いて～塩をふって完成～") == []
  [note] = printed("豚肉 / A酒 / B塩", "豚肉にB～Aをふる。") else panic("one note")
  expect note.ends_with("[unclear]")
}
