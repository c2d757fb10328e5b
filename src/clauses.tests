import ./descriptions
import ./samples

fn clauses_of(step: Str) -> List<Clause> {
  parse(descriptions.without_descriptions(samples.sentences("★塩", step)[0]).tokens)
}

fn show_extent(extent: Extent) -> Text {
  match extent {
    :unsaid => ""
    :portion(:rest) => "[rest]"
    :portion(:of_whole(share)) => "[{share}]"
    :portion(:of_rest(share)) => "[{share} of rest]"
    :remaining(share) => "[remaining {share}]"
    :measure(measure) => "[{measure.size}{measure.base}]"
    :a_little => "[a little]"
    :to_taste => "[to taste]"
  }
}

fn show(prefix: Str, mentions: [Mention]) -> Text {
  mentions
    .map(
      noun => " {prefix}{if noun.thing == :it { "it" } else { noun.quote.text }}{show_extent(noun.extent)}"
    )
    .join("")
}

// Shows each clause's action, then its objects, its targets after > and its means after +.
fn parsed(step: Str) -> Text {
  clauses_of(step)
    .map(clause => {
      "{clause.action.name}{show("", clause.objects)}{show(">", clause.targets)}{show("+", clause.means)}"
    })
    .join("; ")
}

test "particles give each noun its role" {
  expect parsed("鍋に肉、玉ねぎと★を入れて弱火で5分煮る") == "put 肉 玉ねぎ ★ >鍋; cook"
  expect parsed("フライパンで1を油で焼く") == "cook 1 +フライパン +油"
  expect parsed("肉の両面に塩こしょうをする") == "top 塩 こしょう >肉"
  expect parsed("肉は一口大に切り、塩をふる") == "prepare 肉; top 塩"
  expect parsed("肉をゆで、ツナと一緒に和える") == "cook 肉; mix it ツナ"
  expect parsed("★以外を煮る") == "cook 以外"
  expect parsed("バットにラップを敷く") == "prepare"
  expect parsed("肉は塩を加えてもむ") == "prepare 肉; add 塩 >it; mix"
}

test "a portion can come before or after its noun" {
  step = each(
    "砂糖の半量を加える",
    "半量の砂糖を加える",
    "砂糖を1/2加える",
    "砂糖は半分を加える",
    "砂糖(半量)を加える",
  )
  expect parsed(step) == "add 砂糖[1/2]"
  expect parsed("残りの砂糖の1/3を加える") == "add 砂糖[1/3 of rest]"
  expect parsed("砂糖の残りの1/3を加える") == "add 砂糖[remaining 1/3]"
  expect parsed("砂糖大さじ1と残りの★を加える") == "add 砂糖[15ML] ★[rest]"
  expect parsed("残りを加える") == "add it[rest]"
}

test "a portion word isn't always a portion" {
  expect parsed("トマトを縦半分に切る") == "prepare トマト"
  expect parsed("卵を半量ずつ加える") == "add 卵"
  expect parsed("肉を少し焼く") == "cook 肉"
  expect parsed("ねぎは少し取っておく") == "set_aside ねぎ[a little]"
}

test "each portion of a food can be prepared in a clause of its own" {
  step =
    each("バナナは半分はつぶし、残りは輪切りにする", "バナナは半分を薄切りに、残りを輪切りにする")
  expect parsed(step) == "prepare バナナ[1/2]; prepare it[rest]"
  expect parsed("バナナと残りは切る") == "prepare バナナ it[rest]"
}

test "a verb can describe a noun" {
  expect parsed("油を熱したフライパンで切った肉を焼く")
    == "cook 油 >フライパン; cook 肉 +フライパン"
  expect parsed("鍋に塩をふった肉を入れる") == "top 塩 >肉; put 肉 >鍋"
  expect parsed("肉を炒めた玉ねぎと混ぜる") == "mix 肉 玉ねぎ"
  expect parsed("みじん切りの玉ねぎと刻みねぎ、水溶き片栗粉を加える") == "add 玉ねぎ ねぎ 水 片栗粉"
}

test "what isn't done moves nothing, and what isn't thrown away is kept" {
  expect parsed("砂糖は入れずに混ぜる") == "mix"
  expect parsed("肉は焼かずに鍋に入れる") == "put 肉 >鍋"
  expect parsed("ゆで汁は捨てない") == "set_aside ゆで汁"
}

test "a sentence that doesn't hang together is refused" {
  expect clauses_of(
    each("最後にねぎ", "を加える", "肉をソテーする", "ボウルに卵、鍋に牛乳を入れる", "肉が焼く")
  ) fails Puzzling { .. }
}

table Fragment | text: Str {
  food         | "肉"
  group        | "★"
  pan          | "鍋"
  object       | "を"
  topic        | "は"
  target       | "に"
  means        | "で"
  of           | "の"
  along_with   | "と"
  comma        | "、"
  half         | "半量"
  rest         | "残り"
  filler       | "上"
  except       | "以外"
  all          | "全て"
  each         | "ずつ"
  unlisted     | "分量外"
  stem         | "刻み"
  past         | "ふった"
  negative     | "入れず"
  suru         | "して"
  until        | "まで"
}

test "any words in any order are parsed or refused" (fragments: List<Fragment>) {
  _ = clauses_of(fragments.map(fragment => fragment.text).join("") + "煮る") catch Puzzling(_) {
    return
  }
}
