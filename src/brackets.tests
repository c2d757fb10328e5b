// Brackets after a name may only say which food is meant.
import ./samples { checked, printed, verdicts }

const pantry = "豚肉 200g / 砂糖(A) 20g / 酢(A) / 砂糖(B) 40g / 玉ねぎ 1個 / にんじん / キャベツ / ★しょうゆ 大さじ2 / ★みりん 大さじ2 / 【ソース】 / 玉ねぎ 1/4個 / ケチャップ"

// Each wording has a plain one that means the same.
table Wording    | bracketed: Str                | plain: Str {
  mark           | "砂糖(A)"                     | "Aの砂糖"
  second_mark    | "砂糖（Ｂ）"                  | "Bの砂糖"
  square         | "砂糖【B】"                   | "Bの砂糖"
  symbol         | "しょうゆ (★)"                | "★のしょうゆ"
  heading        | "玉ねぎ(ソース)"              | "ソースの玉ねぎ"
  step           | "玉ねぎ(①)"                   | "①の玉ねぎ"
  plain_step     | "玉ねぎ(1)"                   | "①の玉ねぎ"
  result         | "玉ねぎ(①で切ったもの)"       | "①の玉ねぎ"
  family_of_step | "野菜(①)"                     | "①の野菜"
  group          | "★の調味料(しょうゆ、みりん)" | "★"
  bare_group     | "★(しょうゆ・みりん)"         | "★"
  part_of_group  | "★(しょうゆ)"                 | "★"
  family         | "野菜(にんじん、キャベツ)"    | "②の野菜"
  nested         | "野菜(玉ねぎ(①)、にんじん)"   | "①の野菜"
  one_member     | "野菜(キャベツ)"              | "キャベツ"
  general        | "肉(豚肉)"                    | "豚肉"
  seasonings     | "調味料(酢)"                  | "酢"
  made           | "①(玉ねぎとにんじん)"         | "①"
}

const uses = [
  "@を加える", "@の半量を加える", "@の半量を加え、残りを加える", "残りの@を加える", "@は捨てる",
  "別のボウルで@を混ぜておく", "@に塩をふる", "@を加える。@を加える",
  "@の1/3を加え、残りは冷凍する", "別の鍋で@が温まるまで煮る",
]

// Returns where each ingredient ends up.
fn places(steps: Str) -> List<Text> {
  report = checked("{pantry} / 塩 適量", steps)
  report.kitchen.items.map(item => {
    item.stock.places().map(place => "{item.stock.share_at(place)} at {place}").sorted().join(", ")
  })
}

test "brackets move just what the plain wording does, and only a second use is called one" {
  wording = each(Wording.all)
  for use in uses {
    steps =
      "玉ねぎとにんじんを切る。 / にんじんとキャベツを洗う。 / フライパンを熱する。 / 次に{use}。"
    bracketed = steps.replace("@", wording.bracketed)
    expect (bracketed, places(bracketed)) == (bracketed, places(steps.replace("@", wording.plain)))

    found = printed("{pantry} / 塩 適量", bracketed)
    expect (
      bracketed,
      found.any(note => note.ends_with("[used-twice]") or note.ends_with("[unclear]")),
    ) == (bracketed, use.count("@") == 2)
  }
}

test "brackets may give amounts, or several marks" {
  (listed, noun, noted) = each(
    ("★酒 大さじ2 / ★塩 小さじ1", "★の調味料(酒大さじ2、塩小さじ1)", ""),
    ("★酒 大さじ2 / ★塩 小さじ1", "★の調味料(酒大さじ1、塩小さじ1)", "problem 酒"),
    ("★酒 / ★塩 / 酢", "★の調味料(酒、塩、酢)", ""),
    ("砂糖(A) 20g / 砂糖(B) 40g", "砂糖(A、B)", ""),
    ("砂糖(A) 20g / 砂糖(B) 40g", "砂糖(A)20gと砂糖(B)40g", ""),
    ("砂糖(A) 20g / 酢(A)", "砂糖(Aの半量)と酢", "problem 砂糖"),
    ("なす / ズッキーニ 1本 / しめじ", "野菜(なす、ズッキーニ、しめじ)", ""),
  )
  expect verdicts("豚肉 / {listed}", "豚肉を焼き、{noun}を加える。") == noted
}

test "a member that the brackets leave out may be for a later step" {
  steps = "豚肉を焼き、★の調味料(酒、塩)を加える。 / {each("ごま", "残りの★")}をふる。"
  expect verdicts("豚肉 / ★酒 / ★塩 / ★ごま", steps) == ""
}

test "brackets may say what a mixture is" {
  noun = each("タレ(①)", "タレ(★)", "タレ(酒、塩)", "①(タレ)", "①(酒、塩)", "①の調味料(酒、塩)")
  steps = "ボウルで★と酢を混ぜてタレを作る。 / 鍋で豚肉を焼き、{noun}を加える。"
  expect verdicts("豚肉 / ★酒 / ★塩 / 酢", steps) == ""
}

test "what's in the brackets of a sentence that can't be followed gets only its question" {
  expect printed("豚肉 / なす / しめじ", "豚肉を焼く。 / 野菜(なす、しめじ)をソテーする。")
    == ["7:12: question: what does ソテーする mean? [unclear]"]
}

test "a question quotes what's in the brackets too" {
  expect printed("★酒 / ★塩", "謎の謎★(酒)謎を加える。")
    == ["5:1: question: what does 謎の謎★酒謎 mean? [unclear]"]
}

test "brackets that name something else still add it" {
  listed = "豚肉 / なす / (A)酒 / (A)塩"
  step = each(
    "豚肉となす(A)を炒める。",
    "豚肉(なす)と(A)を炒める。",
    "なすを切る。 / 豚肉(①)(A)を炒める。",
  )
  expect verdicts(listed, step) == ""
  expect verdicts("(A)酒 / (B)酒 / (B)塩", "(A)酒(B)塩(B)酒を混ぜる。") == ""
  expect printed("砂糖(A)", "砂糖(C)を混ぜる。")
    == ["4:4: problem: no ingredient is marked C (the list has A) [undefined-group]"]
}

test "brackets that only say which food is meant add nothing more" {
  expect printed(
    "卵黄 2個 / 砂糖(A) 20g / 卵白 2個 / 砂糖(B) 40g",
    "1. ボウルに卵黄と砂糖(A)を入れて混ぜる。 / 2. 別のボウルで卵白と砂糖(B)を泡立てる。 / 3. ①に②を加え、型に流して焼く。",
    :small,
  ) == []
  expect printed(
    "卵黄 2個 / 砂糖(A) 20g / 卵白 2個 / 砂糖(B) 40g",
    "1. ボウルに卵黄を入れて混ぜる。 / 2. 別のボウルで卵白と砂糖(B)を泡立てる。 / 3. ①に②を加え、型に流して焼く。",
    :small,
  ) == ["3:1: problem: 砂糖 is never added [never-added]"]
  expect printed(
    "豚肉 200g / ★しょうゆ 大さじ2 / ★みりん 大さじ2",
    "1. フライパンで豚肉を炒める。 / 2. ★の調味料(しょうゆ、みりん)を加える。 / 3. 器に盛る。",
    :small,
  ) == []
  expect printed(
    "豚肉 200g / 玉ねぎ 1個",
    "1. 玉ねぎを切る。 / 2. フライパンで豚肉を炒め、玉ねぎ(①)を加える。 / 3. 器に盛る。",
    :small,
  ) == []
}

test "brackets narrow a family to their food, but leave a group whole" {
  expect printed(
    "豚肉 200g / 玉ねぎ 1個 / にんじん 1本",
    "1. フライパンで豚肉と野菜(にんじん)を炒める。 / 2. 器に盛る。",
    :small,
  ) == ["3:1: problem: 玉ねぎ is never added [never-added]"]
  expect printed(
    "豚肉 200g / ★しょうゆ 大さじ2 / ★みりん 大さじ2",
    "1. フライパンで豚肉を焼き、★(しょうゆ)を加える。 / 2. 器に盛る。",
    :small,
  ) == []
}
