// Ways to say how much a step takes.
import ./samples

fn printed(listed: Str, steps: Str) -> List<Text> {
  samples.printed(samples.dictionary(), listed, steps)
}

const sweet_pork = "豚肉 200g / 砂糖 大さじ6"

test "a step can take just some of the rest" {
  start = "豚肉に砂糖の半量をふる。 / 残りの砂糖{each("の半量を", "を大さじ1")}加える。"
  expect printed(sweet_pork, "{start} / 残りの砂糖を加える。") == []
}
