// A heading's name may stand for its group, or may only say what a food is for.
import ./samples { messages, printed }

test "a marked heading names a group, and isn't an ingredient" {
  listed = "豚肉 200g / ■甘酢 / 醤油 大さじ2 / 酢 大さじ2"
  start = "1. フライパンで豚肉を焼く。"
  expect printed(listed, "{start} / 2. 甘酢を加える。 / 3. 皿に盛る。", :small) == []
  expect printed(listed, "{start} / 2. 醤油を加える。 / 3. 皿に盛る。", :small)
    == ["5:1: problem: 酢 is never added [never-added]"]
}

test "steps may call a marked heading's group by its name or its mark" {
  (mark, name) =
    each(("■", "甘酢"), ("●", "調味料"), ("A", "タルタルソース"), ("◆", "衣"), ("◆", "餡"))
  heading = each("{mark}{name}", "({mark}) {name}", "{name}({mark})")
  listed = "豚肉 200g / {heading} / 醤油 大さじ2 / 酢 大さじ2"
  group = each(name, mark, "{name}の材料", "{mark}{name}", "{mark}の{name}")
  expect printed(listed, "豚肉を焼く。 / {group}を加える。", :small) == []
  expect printed(listed, "{group}を混ぜておく。 / 豚肉を焼き、{name}を加える。", :small) == []
  [note] = printed(listed, "豚肉を焼く。 / {group}の1/3を加える。", :small) else panic("one note")
  expect note.contains("problem: 2/3 of {mark} (醤油、酢) is left")
}

test "a marked heading doesn't hide a word's everyday meaning" {
  listed = "豚肉 / ■仕上げ / ごま 大さじ1 / ねぎ 1本"
  expect messages(listed, "豚肉を焼く。 / 皿に盛り、仕上げに{each("ごまとねぎ", "■")}をふる。")
    == []
}
