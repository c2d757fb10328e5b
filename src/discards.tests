// What's deliberately thrown away is never called forgotten, and nothing else goes with it.
import ./samples

fn printed(listed: Str, steps: Str) -> List<Text> {
  samples.printed(samples.dictionary(), listed, steps)
}

test "it's the peel or the seeds that are thrown away, and not the food" {
  expect printed("ピーマン 2個", "ピーマンは種を取り出して捨てる。 / ピーマンを焼く。") == []
  expect printed("にんじん / 卵", "にんじんは皮をむいて捨てる。 / 卵を焼く。")
    == ["2:1: problem: にんじん is prepared in step 1 but never added [never-added]"]
}
