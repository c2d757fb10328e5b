// A heading's name may stand for its group, or may only say what a food is for.
import ./samples { messages, outline, printed }

test "a marked heading names a group, and isn't an ingredient" {
  listed = "豚肉 200g / ■甘酢 / 醤油 大さじ2 / 酢 大さじ2"
  start = "1. フライパンで豚肉を焼く。"
  expect printed(listed, "{start} / 2. 甘酢を加える。 / 3. 皿に盛る。", :small) == []
  expect printed(listed, "{start} / 2. 醤油を加える。 / 3. 皿に盛る。", :small)
    == ["5:1: problem: 酢 is never added [never-added]"]
}

test "steps may call a marked heading's group by its name or its mark" {
  (mark, name) =
    each(("■", "甘酢"), ("●", "調味料"), ("A", "タルタルソース"), ("◆", "衣"), ("◆", "餡"))
  heading = each("{mark}{name}", "({mark}) {name}", "{name}({mark})")
  listed = "豚肉 200g / {heading} / 醤油 大さじ2 / 酢 大さじ2"
  group = each(name, mark, "{name}の材料", "{mark}{name}", "{mark}の{name}")
  expect printed(listed, "豚肉を焼く。 / {group}を加える。", :small) == []
  expect printed(listed, "{group}を混ぜておく。 / 豚肉を焼き、{name}を加える。", :small) == []
  [note] = printed(listed, "豚肉を焼く。 / {group}の1/3を加える。", :small) else panic("one note")
  expect note.contains("problem: 2/3 of {mark} (醤油、酢) is left")
}

test "a marked heading doesn't hide a word's everyday meaning" {
  listed = "豚肉 / ■仕上げ / ごま 大さじ1 / ねぎ 1本"
  expect messages(listed, "豚肉を焼く。 / 皿に盛り、仕上げに{each("ごまとねぎ", "■")}をふる。")
    == []
}

test "a heading's name says what a food is for" {
  expect printed(
    "豚肉 200g / 【仕上げ】 / ごま油 小さじ1 / 小ねぎ 1本",
    "1. フライパンで豚肉を焼く。 / 2. 仕上げにごま油をかける。 / 3. 皿に盛る。",
    :both,
  ) == ["5:1: problem: 小ねぎ is never added [never-added]"]
  expect printed(
    "豚肉 200g / 【トッピング】 / ごま 小さじ1 / 小ねぎ 1本",
    "1. フライパンで豚肉を焼く。 / 2. 皿に盛り、トッピングにごまと小ねぎをのせる。",
    :both,
  ) == []
}

test "トッピングする adds its object, with a heading or without" {
  listed = "豚肉 200g / {each("【トッピング】 / ", "")}ごま 小さじ1"
  expect printed(listed, "フライパンで豚肉を焼く。 / 皿に盛り、ごまをトッピングする。", :both) == []
}

test "a step that says what members are for adds those that it names, and no others" {
  name = each("仕上げ", "トッピング", "薬味")
  listed = "豚肉 200g / {each("【{name}】", "■{name}")} / ごま 5g / 小ねぎ 1本 / バター 5g"
  (named, left_out) = each(
    ("ごま", ["5 problem never-added", "6 problem never-added"]),
    ("バターと小ねぎ", ["4 problem never-added"]),
    ("ごま、小ねぎ、バター", List<Text>()),
  )
  step = each(
    "{name}に{named}をのせる。",
    "皿に盛り、{name}に、{named}を加える。",
    "豚肉に{name}に{named}をかける。",
    "{named}を{name}に加えて混ぜる。",
    "{named}{each("はトッピング", "でトッピング", "をトッピングに")}する。",
  )
  steps = "フライパンで豚肉を焼く。 / {step}"
  expect outline(listed, steps, :both) == left_out
  expect outline(listed, "{steps} / {step}", :both).has("10 problem used-twice")
}

test "a heading's name picks its own entry of a food that's listed twice" {
  (heading, step) = each(
    ("【仕上げ】", "仕上げにごま油をかける。"),
    ("【薬味】", "薬味にごま油をかける。"),
    ("【トッピング】", "ごま油をトッピングする。"),
  )
  listed = "豚肉 200g / ごま油 大さじ1 / {heading} / ごま油 小さじ1"
  expect printed(listed, "ごま油で豚肉を焼く。 / {step}", :both) == []
  expect outline(listed, "豚肉を焼く。 / {step}", :both) == ["3 problem never-added"]
}

test "仕上げに still means to finish if no member follows it" {
  listed = "豚肉 200g / 塩 1g / 【仕上げ】 / ごま油 小さじ1"
  step = each("仕上げに塩をかけ、ごま油をかける。", "仕上げに皿に盛り、塩とごま油をかける。")
  expect printed(listed, "豚肉を焼く。 / {step}", :both) == []
}

test "a group before に is still a mixture that things can go into" {
  listed = "豚肉 200g / 【タレ】 / 醤油 大さじ1 / みりん 大さじ1 / ごま 5g"
  steps = each(
    "タレに豚肉を浸す。 / 豚肉を焼く。",
    "醤油とみりんを混ぜておく。 / 豚肉を焼く。 / タレにごまを加える。 / 豚肉にタレをかける。",
    "醤油とみりんでタレを作る。 / 豚肉を焼く。 / タレにごまをかける。 / 豚肉にタレをかける。",
  )
  expect printed(listed, steps, :both) == []
  expect outline(listed, "タレを混ぜる。 / タレにごまを加える。 / 豚肉にタレをかける。", :both)
    == ["9 problem used-twice"]
  expect outline(listed, "タレにタレを加える。 / 豚肉を加える。", :both) == ["8 problem used-twice"]
  expect printed("醤油 5g / {listed}", "タレに醤油を加える。 / 豚肉に1をかける。", :both) == []
}
