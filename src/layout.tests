// How a submission is laid out mustn't change what's found in it.
import ./recipe
import ./samples

fn printed(listed: Str, steps: Str) -> List<Text> {
  samples.printed(samples.dictionary(), listed, steps)
}

test "a step may start with 材料 and a mark" {
  expect printed("豚肉 200g / A酒 大さじ1", "豚肉を焼く。 / 材料(A)を加える。 / 皿に盛る。") == []
}

test "a sentence is never the heading of the list, whatever it starts with" {
  start = each("材料", "【材料】", "●材料")
  middle = each("", "★", "(A)", " ", "2つ")
  end = each("を混ぜる", "は切っておく。", "を入れて5分", "で簡単！")
  sentence = "{start}{middle}{end}"
  heading = each("材料", "材料 2人分", "【材料】(ひとつ分)", "材料 18cmの型ひとつ分", "材料 約20個")
  text = "{sentence}\nわが家の味\n{heading}\n卵 1個\n作り方\n{sentence}\n焼く\n"
  found = recipe.read(samples.dictionary(), text)
  expect found.ingredients.map(item => item.quote.text) == ["卵"]
  expect found.steps.size == 2
}

test "a food is noticed if its name starts with a number, or it shares a line" {
  expect printed("豚肉 200g、ねぎ 1本 / 6枚切り食パン 2枚", "豚肉を焼く。") == [
    "2:9: problem: ねぎ is never added [never-added]",
    "3:1: problem: 6枚切り食パン is never added [never-added]",
  ]
}
