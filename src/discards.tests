// What's deliberately thrown away is never called forgotten, and nothing else goes with it.
import ./samples

fn printed(listed: Str, steps: Str) -> List<Text> {
  samples.printed(samples.dictionary(), listed, steps)
}

test "it's the peel or the seeds that are thrown away, and not the food" {
  expect printed("ピーマン 2個", "ピーマンは種を取り出して捨てる。 / ピーマンを焼く。") == []
  expect printed("にんじん / 卵", "にんじんは皮をむいて捨てる。 / 卵を焼く。")
    == ["2:1: problem: にんじん is prepared in step 1 but never added [never-added]"]
}

test "a food is noted just as it would be if its scraps weren't mentioned" {
  (plain, with_scraps) = each(
    ("にんじんは切る。", "にんじんは皮をむいて捨てる。"),
    ("にんじんは切る。", "にんじんの皮をむいて、捨てる。"),
    ("にんじんは切る。", "にんじんは芯を取り出して捨てる。"),
    ("にんじんは切る。", "にんじんは皮とヘタを取って洗って捨てる。"),
    ("にんじんは切る。", "にんじんは芯を取り出す。"),
    ("にんじんは切る。", "にんじんは皮を残して切る。"),
    ("鍋でにんじんを煮る。", "鍋でにんじんを煮て、アクを取って捨てる。"),
    ("鍋でにんじんを煮る。", "鍋でにんじんを煮る。アクが出たら取って捨てる。"),
    ("鍋でにんじんを煮る。", "鍋でにんじんを煮る。アクを取り、浮いてきたら取り除く。"),
  )
  end = "フライパンで卵を焼く。 / {each("", "にんじんを加える。")}皿に盛る。"
  problems = [plain, with_scraps].map(start => {
    printed("にんじん / 卵", "{start} / {end}")
      .filter(note => note.contains(": problem: "))
      .map(note => "{note.cut(' ').1 else ""}")
  })

  expect problems[1] == problems[0]
}

test "a scrap that's kept for later still has to be used" {
  [note] =
    printed("レモン / 卵", "レモンの皮は取っておく。 / 卵とレモンを焼く。") else panic("one note")
  expect note.contains("problem: 皮 is set aside")
}

test "what's left over can be thrown away" {
  expect printed("豚肉 / ★酒 / ★塩", "豚肉に★の半量をふる。 / ★が余ったら捨てる。 / 豚肉を焼く。")
    == []
  expect printed("豚肉 / 水 200ml", "豚肉に水の半量を加える。 / 残りの水は捨てる。") == []
  expect printed(
    "豚肉 / ねぎ",
    "鍋で豚肉とねぎをゆでる。 / 豚肉を取り出して皿に盛る。 / 鍋の中身は捨てる。",
  ) == []
}
