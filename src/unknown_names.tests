// A listed name that the dictionary lacks may be one of a family, or may not be a food at all.
import ./samples { printed, verdicts }

test "an unknown name is only a question exactly if a step adds a family by its name" {
  (family, member) = each(("野菜", "なす"), ("きのこ", "しめじ"), ("魚", "鮭"))
  (step, is_added) = each(
    ("@を加える。", true),
    ("フライパンで@を炒める。", true),
    ("@は切り、フライパンに入れる。", true),
    ("@を切る。 / 2を加える。", true),
    ("皿に盛り、@を添える。", true),
    ("%を加える。", false),
    ("@を切る。 / %を加える。", false),
    ("@は捨てる。", false),
  )
  steps = "フライパンで卵を焼く。 / {step.replace("@", family).replace("%", member)}"
  expect verdicts("卵 / {member} / ズッキーニ 1本 / 豆腐", steps)
    == "{if is_added { "question" } else { "problem" }} ズッキーニ, problem 豆腐"
}

test "what a family can't explain is still a problem" {
  expect verdicts("長ねぎ / サラダ油 / ズッキーニ", "油でねぎを炒める。") == "problem ズッキーニ"
  expect verdicts("なす / ズッキーニ", "野菜を炒め、ズッキーニの半量を加える。")
    == "problem ズッキーニ"
  expect verdicts("なす / ★ナンプラー 少々 / ★酒", "野菜を炒める。") == "problem ナンプラー、酒"
}

test "a food is in the list whether the dictionary has it or not" {
  layout = each(
    "豚肉 200g、@ 小さじ2",
    "豚肉 200g, @小さじ2",
    "豚肉 200g(薄切り)、★@ 小さじ2",
    "豚肉 200gくらい、@ 約小さじ2",
    "豚肉 ひとつかみ、@ 小さじ2",
    "豚肉、 @ 各小さじ2",
    "豚肉 / 小さじ2 @",
    "豚肉 / ・小さじ2 @(あれば)",
    "豚肉 / 小さじ2@",
    "10ml @ / 豚肉",
  )
  for (name, severity) in [
    ("みりん", "problem"),
    ("ナンプラー", "question"),
    ("魚醤", "question"),
    ("ソース", "question"),
  ] {
    listed = layout.replace("@", name)
    found = ["", "{name}を加える。", "{name}小さじ1を加える。"].map(
      step => verdicts(listed, "豚肉を焼く。{step}")
    )
    expect (listed, found.join("; ")) == (listed, "{severity} {name}; ; problem {name}")
  }
}

test "a word that only says more about an amount isn't a food" {
  listed = each(
    "砂糖 大さじ2、約20g",
    "砂糖 大さじ2、飾り用 少々",
    "砂糖 / 大さじ2 山盛り",
    "砂糖 / 大さじ2杯",
    "砂糖 / 大さじ2 煮物用",
    "砂糖 / 大さじ2 量を加減する。",
    "砂糖 大さじ2(なければ、水あめ 20g)",
  )
  expect verdicts("{listed} / 豚肉", "豚肉に砂糖をふる。") == ""
}

test "an unknown name is only doubted where it might be a remark" {
  listed =
    each("豚肉 200g なければ、ラム 200g", "豚肉 / 少々 ラム", "豚肉 / 200gラム", "豚肉 / 1/2 ラム")
  expect verdicts(listed, "豚肉を焼く。") == "question ラム"
  expect verdicts("豚肉 / {each("ラム 200g", "お好みで ラム")}", "豚肉を焼く。") == "problem ラム"
}

test "野菜 may mean a vegetable that the dictionary lacks" {
  expect printed(
    "豚肉 200g / キャベツ 2枚 / ズッキーニ 1本 / 醤油 大さじ1 / みりん 大さじ1",
    "フライパンで豚肉を炒める。 / ポイント：強火で手早く / 野菜と醤油を加える。 / 器に盛る。",
    :small,
  )
    == [
      "4:1: question: ズッキーニ is never added, or do the steps mean something else? [never-added]",
      "6:1: problem: みりん is never added [never-added]",
    ]
}

test "a food that the dictionary lacks may come after an amount in the list" {
  expect printed(
    "豚肉 200g、ナンプラー 小さじ1 / 大さじ1 コチュジャン",
    "1. フライパンで豚肉を焼き、コチュジャンを加える。 / 2. 器に盛る。",
    :small,
  )
    == [
      "2:9: question: ナンプラー is never added, or do the steps mean something else? [never-added]",
    ]
}
