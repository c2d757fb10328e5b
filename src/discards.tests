// What's deliberately thrown away is never called forgotten, and nothing else goes with it.
import ./samples { checked, printed, unplaced }
import ./trace

test "it's the peel or the seeds that are thrown away, and not the food" {
  expect printed("ピーマン 2個", "ピーマンは種を取り出して捨てる。 / ピーマンを焼く。") == []
  expect printed("にんじん / 卵", "にんじんは皮をむいて捨てる。 / 卵を焼く。")
    == ["2:1: problem: にんじん is prepared in step 1 but never added [never-added]"]
}

test "a food is noted just as it would be if its scraps weren't mentioned" {
  (plain, with_scraps) = each(
    ("にんじんは切る。", "にんじんは皮をむいて捨てる。"),
    ("にんじんは切る。", "にんじんの皮をむいて、捨てる。"),
    ("にんじんは切る。", "にんじんは芯を取り出して捨てる。"),
    ("にんじんは切る。", "にんじんは皮とヘタを取って洗って捨てる。"),
    ("にんじんは切る。", "にんじんは芯を取り出す。"),
    ("にんじんは切る。", "にんじんは皮を残して切る。"),
    ("鍋でにんじんを煮る。", "鍋でにんじんを煮て、アクを取って捨てる。"),
    ("鍋でにんじんを煮る。", "鍋でにんじんを煮る。アクが出たら取って捨てる。"),
    ("鍋でにんじんを煮る。", "鍋でにんじんを煮る。アクを取り、浮いてきたら取り除く。"),
  )
  end = "フライパンで卵を焼く。 / {each("", "にんじんを加える。")}皿に盛る。"
  problems = [plain, with_scraps].map(start => {
    unplaced("にんじん / 卵", "{start} / {end}").filter(note => note.starts_with("problem: "))
  })

  expect problems[1] == problems[0]
}

test "a scrap that's kept for later still has to be used" {
  [note] =
    printed("レモン / 卵", "レモンの皮は取っておく。 / 卵とレモンを焼く。") else panic("one note")
  expect note.contains("problem: 皮 is set aside")
}

test "what's left over can be thrown away" {
  expect printed("豚肉 / ★酒 / ★塩", "豚肉に★の半量をふる。 / ★が余ったら捨てる。 / 豚肉を焼く。")
    == []
  expect printed("豚肉 / 水 200ml", "豚肉に水の半量を加える。 / 残りの水は捨てる。") == []
  expect printed(
    "豚肉 / ねぎ",
    "鍋で豚肉とねぎをゆでる。 / 豚肉を取り出して皿に盛る。 / 鍋の中身は捨てる。",
  ) == []
}

test "no way to throw away the rest leaves it forgotten, or takes the food too" {
  (listed, name) = each(("酒 大さじ2", "酒"), ("★酒 / ★塩", "★"), ("水 200ml", "水"))
  (ending, is_plain) = each(
    ("。 / 残りの@は捨てる。", true),
    ("、残りは捨てる。", true),
    ("。 / @が余ったら捨てる。", true),
    ("、余ったら捨てる。", true),
    ("。 / @は余ったら捨てる。", true),
    ("。 / @は捨てる。", false),
  )
  steps = "豚肉に@の半量をかけ{if ending.starts_with("。") { "る" } else { "" }}{ending}"
  found = printed("豚肉 / 卵 / {listed}", "{steps.replace("@", name)} / 卵を焼き、豚肉を加える。")
  expect found.filter(note => is_plain or note.contains(": problem: ")) == []
}

test "emptying a vessel throws away just what's in it" {
  vessel = each("ボウル", "鍋")
  emptying = each("{vessel}の中身は捨てる", "{vessel}の中身を捨てる", "1の{vessel}の中身は捨てる")
  start = "{vessel}にねぎと酒を入れておく。 / {emptying}。"
  expect printed("豚肉 / ねぎ / 酒", "{start} / 豚肉を焼く。") == []
  expect printed("豚肉 / ねぎ / 酒", start) == ["2:1: problem: 豚肉 is never added [never-added]"]
}

test "the fat that's poured off isn't the oil that a later step adds" {
  pouring = each("油は捨てる。", "油が出たら捨てる。")
  expect printed("豚肉 / ごま油", "豚肉を焼く。{pouring} / ごま油を加える。") == []
  expect printed("豚肉 / 揚げ油", "豚肉を揚げる。{pouring}") == []
}

const trimmings = [
  "@は上下を%", "@は先を%", "@は周りも%", "@は上と下を%", "@の先を%", "@の先は%", "@の先だけを%",
  "@の先とヘタを%", "@は1cm%", "@を5mmほど%", "@の先を1センチ%", "@の先1cmを%", "@は上下を1cmずつ%",
  "@の先から1cm%", "@は先を少し%", "@は上下を包丁で%", "@は洗い、1cm%", "@は洗って先は%",
  "@は先を切って%",
]

// Returns each note without its place, and then each move.
fn outcome(steps: Str) -> List<Text> {
  report = checked("豚肉 / にんじん 1本 / 大根", steps)
  report.notes.map(note => "{note.severity.name}: {note.message}")
    + trace.describe(report.kitchen).map(((_, text)) => text)
}

test "trimming a food has the notes and the trace that cutting it has" {
  set_time_limit(120s)
  trimming = trimmings[each(0..trimmings.size)]
  for food in ["にんじん", "にんじんと大根", "野菜", "にんじんの半量"] {
    for verb in ["切り落とす", "捨てる", "取り除いておく"] {
      for end in [
        "鍋に入れる。", "豚肉を焼く。", "豚肉と①を焼く。", "豚肉とにんじんと大根を焼く。",
      ] {
        steps = "{trimming.replace("@", food).replace("%", verb)}。 / {end}"
        expect (steps, outcome(steps)) == (steps, outcome("{food}は切る。 / {end}"))
      }
    }
  }
}

test "a verb that discards more than a place or a length still discards" {
  (step, discarded) = each(
    ("にんじんは捨てる", "にんじん"),
    ("にんじんは先に捨てる", "にんじん"),
    ("にんじんは最後は捨てる", "にんじん"),
    ("にんじんはしっかりと取り除く", "にんじん"),
    ("にんじんは先を切らずに捨てる", "にんじん"),
    ("にんじんだけを捨てる", "にんじん"),
    ("にんじんの全体を捨てる", "にんじん"),
    ("にんじんは全てを捨てる", "にんじん"),
    ("にんじんは10分ほどで取り除く", "にんじん"),
    ("にんじんは色が変わったら取り除く", "にんじん"),
    ("にんじんの表面が乾いたら捨てる", "にんじん"),
    ("にんじんは火を弱めて取り除く", "にんじん"),
    ("にんじんは1cm幅に切って捨てる", "にんじん"),
    ("5cmのにんじんは捨てる", "にんじん"),
    ("上下を切り落としたにんじんを捨てる", "にんじん"),
    ("にんじんの先と大根を捨てる", "大根"),
    ("にんじんの半量を切り落とす", "1/2 of にんじん"),
    ("にんじんの上半分を切り落とす", "1/2 of にんじん"),
    ("にんじんは先を1/3切り落とす", "1/3 of にんじん"),
  )
  expect outcome(step).filter(row => row.ends_with("discarded"))
    == ["step 1: {discarded} -> discarded"]
}
