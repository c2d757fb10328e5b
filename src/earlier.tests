// A name may stand for several entries, of which a step means those that an earlier one handled.
import ./samples { checked, printed, verdicts }

table Handling | text: Str                               | is_set_aside: Bool {
  cut          | "@を切る。"                             | false
  salted       | "別のボウルで@を塩でもむ。"             | false
  taken_out    | "フライパンで@を炒めて取り出す。"       | true
  by_family    | "フライパンで@を炒め、野菜を取り出す。" | true
  on_plate     | "フライパンで@を炒めて皿に移す。"       | true
  in_tray      | "フライパンで@を炒めてバットに移す。"   | true
  drained      | "小鍋で@をゆでてザルにあげる。"         | true
}

test "the dish gets just the vegetables that step 1 handled, and the others are noted" {
  set_time_limit(120s)
  foods = ["玉ねぎ", "にんじん", "キャベツ"]
  handling = each(Handling.all)
  is_handled = [each(true, false), each(true, false), each(true, false)]
  handled = foods.filter(food => is_handled[foods.find(food) else panic("a food")])
  if handled.is_empty() { return }

  var wordings = ["①の野菜を加える", "1の野菜の半量を入れ、残りを加える", "①で切った野菜を加える"]
  returnings = ["野菜を戻す", "炒めた野菜を戻す", "野菜も鍋に戻し入れる", "塩で炒めた野菜を戻す"]
  for wording in wordings + if handling.is_set_aside { returnings } else { List<Str>() } {
    for mark in ["", "★"] {
      listed = "{mark}玉ねぎ / にんじん / キャベツ / 豚肉 / 塩 適量"
      steps = "{handling.text.replace("@", handled.join("と"))} / 鍋で豚肉を塩で炒め、{wording}。 / 器に盛る。"
      report = checked(listed, steps)
      found = report.notes.map(note => "{note.severity.name} {note.message}")
      expected =
        foods.filter(food => not handled.has(food)).map(food => "problem {food} is never added")
      expect (steps, found) == (steps, expected)
    }
  }
}

test "of two entries with one name, ①の and 戻す mean the one that was handled" {
  listed =
    each("豚肉 / 玉ねぎ 1個 / ★玉ねぎ 1/4個 / ★酒", "豚肉 / ★玉ねぎ 1/4個 / ★酒 / 玉ねぎ 1個")
  (start, onion) = each(
    ("玉ねぎを切る。", "①の玉ねぎを加える"),
    ("玉ねぎと★の玉ねぎを切る。", "①の玉ねぎを加える"),
    ("フライパンで玉ねぎを炒めて取り出す。", "①の玉ねぎを戻す"),
    ("フライパンで玉ねぎを炒めて取り出す。", "玉ねぎを戻す"),
  )
  expect verdicts(listed, "{start} / 鍋で豚肉を焼き、{onion}。 / ★を加える。") == ""
  expect verdicts(listed, "★の玉ねぎを切る。 / 鍋で豚肉を焼き、①の玉ねぎと酒を加える。")
    == "problem 玉ねぎ"
  expect verdicts(listed, "玉ねぎと★の玉ねぎを切る。 / 鍋で豚肉を焼き、①の玉ねぎと酒を加える。")
    == ""
}

test "①の野菜 means the same wherever it is in a sentence" {
  step = each(
    "フライパンで①の野菜がしんなりするまで炒め、豚肉を加える。",
    "①の野菜に豚肉を加える。",
    "①の野菜と豚肉を混ぜる。",
  )
  expect verdicts("豚肉 / なす / キャベツ", "なすを切る。 / {step}") == "problem キャベツ"
  expect verdicts("豚肉 / なす / キャベツ", "なすを切る。 / ①の野菜以外の材料を炒める。")
    == "problem なす"
}

test "a family still means its unused members if none was handled or set aside" {
  steps = each(
    "豚肉を焼く。 / ①の野菜を加える。",
    "豚肉を焼く。 / 野菜を戻す。",
    "なすを焼いて取り出す。 / 豚肉を焼き、野菜を加える。 / ①を戻す。",
    "なすとキャベツを切る。 / 豚肉となすを焼く。 / ①の野菜を加える。",
  )
  expect verdicts("豚肉 / なす / キャベツ", steps) == ""
}

test "a vegetable that a step only stores or throws away isn't one that it has handled" {
  start = "なすを切る。キャベツの半量は{each("冷凍する", "捨てる")}。"
  expect verdicts("豚肉 / なす / キャベツ", "{start} / 豚肉を焼き、①の野菜を加える。")
    == "problem キャベツ"
}

test "①の野菜 and 野菜を戻す mean just the vegetables that were handled" {
  expect printed(
    "豚肉 200g / 玉ねぎ 1個 / にんじん 1本 / キャベツ 2枚",
    "1. 玉ねぎとにんじんを切る。 / 2. フライパンで豚肉を炒め、①の野菜を加える。 / 3. 器に盛る。",
    :small,
  ) == ["5:1: problem: キャベツ is never added [never-added]"]
  expect printed(
    "豚肉 200g / 玉ねぎ 1個 / にんじん 1本 / キャベツ 2枚",
    "1. フライパンで玉ねぎとにんじんを炒めて取り出す。 / 2. 豚肉を炒め、①の野菜を戻す。 / 3. 器に盛り、キャベツを添える。",
    :small,
  ) == []
  expect printed(
    "豚肉 200g / 玉ねぎ 1個 / にんじん 1本 / キャベツ 2枚",
    "1. フライパンで玉ねぎとにんじんを炒めて取り出す。 / 2. 豚肉を炒め、炒めた野菜を戻す。 / 3. 器に盛り、キャベツを添える。",
    :small,
  ) == []
  expect printed(
    "豚肉 200g / 玉ねぎ 1個 / にんじん 1本 / キャベツ 2枚",
    "1. フライパンで玉ねぎとにんじんを炒めて取り出す。 / 2. 豚肉を炒め、野菜を戻す。 / 3. 器に盛り、キャベツを添える。",
    :small,
  ) == []
  expect printed(
    "豚肉 200g / 玉ねぎ 1個 / 【ソース】 / 玉ねぎ 1/4個 / しょうゆ 大さじ1",
    "1. フライパンで玉ねぎを炒めて取り出す。 / 2. 豚肉を焼き、①の玉ねぎを戻す。 / 3. ソースを加え、器に盛る。",
    :small,
  ) == []
}

test "野菜を戻す means just what was moved onto a plate" {
  expect printed(
    "豚肉 200g / 玉ねぎ 1個 / にんじん 1本",
    "1. フライパンで玉ねぎを炒めて皿に移す。 / 2. フライパンで豚肉を焼き、野菜を戻す。 / 3. 器に盛る。",
    :small,
  ) == ["4:1: problem: にんじん is never added [never-added]"]
}
