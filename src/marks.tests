import ./samples

fn printed(listed: Str, steps: Str) -> List<Text> {
  samples.printed(samples.dictionary(), listed, steps)
}

test "the stars of ☆完成☆ aren't a group" {
  expect printed("豚肉 200g / 塩 少々", "豚肉を焼く。塩をふって☆完成☆") == []
}
