// How a submission is laid out mustn't change what's found in it.
import ./samples

fn printed(listed: Str, steps: Str) -> List<Text> {
  samples.printed(samples.dictionary(), listed, steps)
}

test "a step may start with 材料 and a mark" {
  expect printed("豚肉 200g / A酒 大さじ1", "豚肉を焼く。 / 材料(A)を加える。 / 皿に盛る。") == []
}
