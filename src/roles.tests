// Each noun of a sentence has to go with its own verb.
import ./samples

fn printed(listed: Str, steps: Str) -> List<Text> {
  samples.printed(samples.dictionary(), listed, steps)
}

test "what a step says not to take out isn't added again" {
  expect printed("豚肉 / ねぎ", "豚肉を焼く。 / 豚肉を取り出さずにねぎを加える。") == []
}
