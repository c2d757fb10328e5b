// A listed name that the dictionary lacks may be one of a family, or may not be a food at all.
import ./samples

fn verdicts(listed: Str, steps: Str) -> Text {
  samples.verdicts(samples.dictionary(), listed, steps)
}

test "an unknown name is only a question exactly if a step adds a family by its name" {
  (family, member) = each(("野菜", "なす"), ("きのこ", "しめじ"), ("魚", "鮭"))
  (step, is_added) = each(
    ("@を加える。", true),
    ("フライパンで@を炒める。", true),
    ("@は切り、フライパンに入れる。", true),
    ("@を切る。 / 2を加える。", true),
    ("皿に盛り、@を添える。", true),
    ("%を加える。", false),
    ("@を切る。 / %を加える。", false),
    ("@は捨てる。", false),
  )
  steps = "フライパンで卵を焼く。 / {step.replace("@", family).replace("%", member)}"
  expect verdicts("卵 / {member} / ズッキーニ 1本 / 豆腐", steps)
    == "{if is_added { "question" } else { "problem" }} ズッキーニ, problem 豆腐"
}

test "what a family can't explain is still a problem" {
  expect verdicts("長ねぎ / サラダ油 / ズッキーニ", "油でねぎを炒める。") == "problem ズッキーニ"
  expect verdicts("なす / ズッキーニ", "野菜を炒め、ズッキーニの半量を加える。")
    == "problem ズッキーニ"
  expect verdicts("なす / ★ナンプラー 少々 / ★酒", "野菜を炒める。") == "problem ナンプラー、酒"
}
