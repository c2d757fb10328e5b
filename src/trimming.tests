// A verb that discards only cuts a food if it takes just a place on it, or a length of it.
import ./samples { checked, printed }
import ./trace

test "trimming a food cuts it, and discards none of it" {
  expect printed(
    "豚肉 200g / にんじん 1本",
    "1. にんじんは上下を切り落とす。 / 2. フライパンで豚肉とにんじんを焼き、器に盛る。",
    :small,
  ) == []
  expect printed(
    "豚肉 200g / にんじん 1本",
    "1. にんじんは1cm切り落とす。 / 2. フライパンで豚肉とにんじんを焼き、器に盛る。",
    :small,
  ) == []
  expect printed(
    "豚肉 200g / にんじん 1本",
    "1. にんじんの先を切り落とす。 / 2. フライパンで豚肉を焼き、器に盛る。",
    :small,
  ) == ["3:1: problem: にんじん is prepared in step 1 but never added [never-added]"]
  expect printed(
    "豚肉 200g / にんじん 1本",
    "1. にんじんの半量を切り落とす。 / 2. フライパンで豚肉と残りのにんじんを焼き、器に盛る。",
    :small,
  ) == []
}

const trimmings = [
  "@は上下を%", "@は先を%", "@は周りも%", "@は上と下を%", "@の先を%", "@の先は%", "@の先だけを%",
  "@の先とヘタを%", "@は1cm%", "@を5mmほど%", "@の先を1センチ%", "@の先1cmを%", "@は上下を1cmずつ%",
  "@の先から1cm%", "@は先を少し%", "@は上下を包丁で%", "@は洗い、1cm%", "@は洗って先は%",
  "@は先を切って%",
]

// Returns each note without its place, and then each move.
fn outcome(steps: Str) -> List<Text> {
  report = checked("豚肉 / にんじん 1本 / 大根", steps)
  report.notes.map(note => "{note.severity.name}: {note.message}")
    + trace.describe(report.kitchen).map(((_, text)) => text)
}

test "trimming a food has the notes and the trace that cutting it has" {
  set_time_limit(120s)
  trimming = trimmings[each(0..trimmings.size)]
  for food in ["にんじん", "にんじんと大根", "野菜", "にんじんの半量"] {
    for verb in ["切り落とす", "捨てる", "取り除いておく"] {
      for end in [
        "鍋に入れる。", "豚肉を焼く。", "豚肉と①を焼く。", "豚肉とにんじんと大根を焼く。",
      ] {
        steps = "{trimming.replace("@", food).replace("%", verb)}。 / {end}"
        expect (steps, outcome(steps)) == (steps, outcome("{food}は切る。 / {end}"))
      }
    }
  }
}

test "a verb that discards more than a place or a length still discards" {
  (step, discarded) = each(
    ("にんじんは捨てる", "にんじん"),
    ("にんじんは先に捨てる", "にんじん"),
    ("にんじんは最後は捨てる", "にんじん"),
    ("にんじんはしっかりと取り除く", "にんじん"),
    ("にんじんは先を切らずに捨てる", "にんじん"),
    ("にんじんだけを捨てる", "にんじん"),
    ("にんじんの全体を捨てる", "にんじん"),
    ("にんじんは全てを捨てる", "にんじん"),
    ("にんじんは10分ほどで取り除く", "にんじん"),
    ("にんじんは色が変わったら取り除く", "にんじん"),
    ("にんじんの表面が乾いたら捨てる", "にんじん"),
    ("にんじんは火を弱めて取り除く", "にんじん"),
    ("にんじんは1cm幅に切って捨てる", "にんじん"),
    ("5cmのにんじんは捨てる", "にんじん"),
    ("上下を切り落としたにんじんを捨てる", "にんじん"),
    ("にんじんの先と大根を捨てる", "大根"),
    ("にんじんの半量を切り落とす", "1/2 of にんじん"),
    ("にんじんの上半分を切り落とす", "1/2 of にんじん"),
    ("にんじんは先を1/3切り落とす", "1/3 of にんじん"),
  )
  expect outcome(step).filter(row => row.ends_with("discarded"))
    == ["step 1: {discarded} -> discarded"]
}

test "one verb may trim a food and discard another" {
  expect printed(
    "豚肉 200g / 玉ねぎ 1個 / にんじん 1本",
    "1. にんじんの先と玉ねぎを捨てる。 / 2. フライパンで豚肉を焼き、器に盛る。",
    :small,
  ) == ["4:1: problem: にんじん is prepared in step 1 but never added [never-added]"]
}

test "先を切って捨てる throws away only the tip" {
  expect printed(
    "豚肉 200g / にんじん 1本",
    "1. にんじんは先を切って捨てる。 / 2. フライパンで豚肉とにんじんを焼き、器に盛る。",
    :small,
  ) == []
}
