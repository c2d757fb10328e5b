import ./samples

// Returns each step's number and wording.
fn steps_of(text: Str) -> Text {
  recipe = read(samples.full_dictionary, "材料\n卵 1個\n作り方\n{text}")
  recipe.steps
    .map(step => {
      wording =
        step.passages.map(passage => text_of(passage.source.chars[passage.start..]).trim() + "")
      "{step.number}={wording.join("/")}"
    })
    .join(" ")
}

test "steps can be numbered in many ways, or not at all" {
  text = each(
    "1. 切る\n2. 煮る",
    "①切る\n\n②煮る",
    "【１】切る\n【２】煮る",
    "1切る\n2 煮る",
    "STEP1 切る\n手順2:煮る",
    "切る\n\n煮る",
  )
  expect steps_of(text) == "1=切る 2=煮る"
}

test "a line may start with an earlier step or an amount" {
  expect steps_of("①切る\n②煮る\n①を足す\n3分煮る\n3.1を盛る")
    == "1=切る 2=煮る/(1)を足す/3分煮る 3=1を盛る"
}

test "steps with no numbers can still refer to the first" {
  expect steps_of("切る\n1に塩をふる") == "1=切る 2=1に塩をふる"
  expect steps_of("切る\n1で切った卵を焼く") == "1=切る 2=1で切った卵を焼く"
  expect steps_of("洗う\n①にんじんを切る") == "0=洗う 1=にんじんを切る"
}

test "preparations are step 0, numbers may skip, and remarks are left out" {
  expect steps_of("洗う\n1. 切る\nポイント\n1. 薄く\n2. 煮る\n4. 盛る\n■コツ・ポイント\n塩を足す")
    == "0=洗う 1=切る 2=煮る 4=盛る"
}

test "headings may be decorated" {
  recipe =
    read(samples.full_dictionary, "目玉焼き\n【材料】（2人分）\n卵 2個\n## 作り方\n材料を焼く")
  expect recipe.ingredients.size == 1 and recipe.steps.size == 1
}

test "a submission needs ingredients and steps" {
  expect read(samples.full_dictionary, each("", "卵 1個\n作り方\n焼く")) fails :no_ingredients
  expect read(samples.full_dictionary, "材料\n卵 1個\n作り方\n\n") fails :no_steps
}

test "any particle after 1 makes it a reference, and any listed food makes it a label" {
  (particle, food) = each(
    ("は", "はんぺん"),
    ("も", "もずく"),
    ("と", "とうもろこし"),
    ("に", "にしん"),
    ("の", "のりの佃煮"),
    ("へ", "へしこ"),
    ("から", "からし菜"),
  )
  is_label = each(true, false)
  start = if is_label { "1{food}を" } else { "1{particle}卵を" }
  recipe = read(samples.full_dictionary, "材料\n{food} 少々\n作り方\n洗う\n{start}切る")
  expect recipe.steps.map(step => step.number) == if is_label { [0, 1] } else { [1, 2] }
}

test "each heading may number its steps from 1, or go on counting" {
  (one, two, three) = each(("①", "②", "③"), ("1 ", "2 ", "3 "), ("1.", "2.", "3."), ("1", "2", "3"))
  start = "{one}洗う\n作り方\n"
  expect steps_of("{start}{one}切る\n{two}煮る") == "1=洗う 1=切る 2=煮る"
  expect steps_of("{start}{two}切る\n{three}煮る") == "1=洗う 2=切る 3=煮る"
}

test "a tip hides only its own line, wherever it is, and a heading hides all that's below it" {
  name = each("コツ", "ポイント", "メモ", "コツ・ポイント")
  label = each("@：", "@: ", "★@ ：", "【@】：", "@1：").replace("@", name)
  steps = ["切る\n", "煮る\n", "1を盛る\n"]
  at = each(1..=steps.size)
  (above, below) = (steps[..at].join(""), steps[at..].join(""))
  expect steps_of("{label}弱火で\n{above}{label}塩を足す\n{below}") == "1=切る 2=煮る 3=1を盛る"
  expect steps_of("{above}{label}\n{below}") == steps_of(above)
  expect steps_of("{above}{name}\n{label}塩を足す\n{below}") == steps_of(above)
}

test "a numbered step goes on after a tip, but not after another remark" {
  expect steps_of("1. 切る\nコツ：薄く\n洗う\n2. 煮る") == "1=切る/洗う 2=煮る"
  remark = each("このレシピの生い立ち：母の味", "【ポイント】酒と水は1:1")
  expect steps_of("1. 切る\n{remark}\n洗う") == "1=切る"
}
