// What's deliberately thrown away is never called forgotten, and nothing else goes with it.
import ./samples { printed, unplaced }

test "it's the peel or the seeds that are thrown away, and not the food" {
  expect printed("ピーマン 2個", "ピーマンは種を取り出して捨てる。 / ピーマンを焼く。") == []
  expect printed("にんじん / 卵", "にんじんは皮をむいて捨てる。 / 卵を焼く。")
    == ["2:1: problem: にんじん is prepared in step 1 but never added [never-added]"]
}

test "a food is noted just as it would be if its scraps weren't mentioned" {
  (plain, with_scraps) = each(
    ("にんじんは切る。", "にんじんは皮をむいて捨てる。"),
    ("にんじんは切る。", "にんじんの皮をむいて、捨てる。"),
    ("にんじんは切る。", "にんじんは芯を取り出して捨てる。"),
    ("にんじんは切る。", "にんじんは皮とヘタを取って洗って捨てる。"),
    ("にんじんは切る。", "にんじんは芯を取り出す。"),
    ("にんじんは切る。", "にんじんは皮を残して切る。"),
    ("鍋でにんじんを煮る。", "鍋でにんじんを煮て、アクを取って捨てる。"),
    ("鍋でにんじんを煮る。", "鍋でにんじんを煮る。アクが出たら取って捨てる。"),
    ("鍋でにんじんを煮る。", "鍋でにんじんを煮る。アクを取り、浮いてきたら取り除く。"),
  )
  end = "フライパンで卵を焼く。 / {each("", "にんじんを加える。")}皿に盛る。"
  problems = [plain, with_scraps].map(start => {
    unplaced("にんじん / 卵", "{start} / {end}").filter(note => note.starts_with("problem: "))
  })

  expect problems[1] == problems[0]
}

test "a scrap that's kept for later still has to be used" {
  [note] =
    printed("レモン / 卵", "レモンの皮は取っておく。 / 卵とレモンを焼く。") else panic("one note")
  expect note.contains("problem: 皮 is set aside")
}

test "what's left over can be thrown away" {
  expect printed("豚肉 / ★酒 / ★塩", "豚肉に★の半量をふる。 / ★が余ったら捨てる。 / 豚肉を焼く。")
    == []
  expect printed("豚肉 / 水 200ml", "豚肉に水の半量を加える。 / 残りの水は捨てる。") == []
  expect printed(
    "豚肉 / ねぎ",
    "鍋で豚肉とねぎをゆでる。 / 豚肉を取り出して皿に盛る。 / 鍋の中身は捨てる。",
  ) == []
}

test "no way to throw away the rest leaves it forgotten, or takes the food too" {
  (listed, name) = each(("酒 大さじ2", "酒"), ("★酒 / ★塩", "★"), ("水 200ml", "水"))
  (ending, is_plain) = each(
    ("。 / 残りの@は捨てる。", true),
    ("、残りは捨てる。", true),
    ("。 / @が余ったら捨てる。", true),
    ("、余ったら捨てる。", true),
    ("。 / @は余ったら捨てる。", true),
    ("。 / @は捨てる。", false),
  )
  steps = "豚肉に@の半量をかけ{if ending.starts_with("。") { "る" } else { "" }}{ending}"
  found = printed("豚肉 / 卵 / {listed}", "{steps.replace("@", name)} / 卵を焼き、豚肉を加える。")
  expect found.filter(note => is_plain or note.contains(": problem: ")) == []
}

test "emptying a vessel throws away just what's in it" {
  vessel = each("ボウル", "鍋")
  emptying = each("{vessel}の中身は捨てる", "{vessel}の中身を捨てる", "1の{vessel}の中身は捨てる")
  start = "{vessel}にねぎと酒を入れておく。 / {emptying}。"
  expect printed("豚肉 / ねぎ / 酒", "{start} / 豚肉を焼く。") == []
  expect printed("豚肉 / ねぎ / 酒", start) == ["2:1: problem: 豚肉 is never added [never-added]"]
}

test "the fat that's poured off isn't the oil that a later step adds" {
  pouring = each("油は捨てる。", "油が出たら捨てる。")
  expect printed("豚肉 / ごま油", "豚肉を焼く。{pouring} / ごま油を加える。") == []
  expect printed("豚肉 / 揚げ油", "豚肉を揚げる。{pouring}") == []
}
