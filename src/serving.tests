// What's only resting on a plate, or is only finished as a sauce, hasn't reached the dish.
import ./samples

fn printed(listed: Str, steps: Str) -> List<Text> {
  samples.printed(samples.dictionary(), listed, steps)
}

test "meat that's taken out onto a plate, and a finished sauce, can still be forgotten" {
  expect printed("豚肉 / ねぎ", "豚肉を焼いていったん皿に取る。 / ねぎを炒める。 / 器に盛る。").size
    == 1
  expect printed("豚肉 / ★酒 / ★塩", "★を混ぜたらタレの完成。 / 豚肉を焼いて皿に盛る。").size == 1
}
