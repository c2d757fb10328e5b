import ./samples

fn kept_of(step: Str) -> Text {
  without_descriptions(samples.sentences("★塩", step)[0]).tokens
    .map(token => token.quote.text)
    .join("")
}

test "a description is left out, and the instruction around it stays" {
  expect kept_of("肉の色が変わったら★を加える") == "★を加える"
  expect kept_of("玉ねぎをしんなりするまで炒める") == "玉ねぎを炒める"
  expect kept_of("★を加えて肉に火が通るまで煮る") == "★を加えて煮る"
  expect kept_of("沸騰したら、煮えたら、火を止める") == "、、火を止める"
  expect kept_of("鍋に材料がかぶるまで水を注ぐ") == "鍋に水を注ぐ"
  expect kept_of("アクが出たら取り除く") == "アクが取り除く"
  expect kept_of("塩で味が決まるまで煮る") == "塩で煮る"
}

test "an instruction is never taken for a description" {
  step = each(
    "★を加えたら煮る",
    "砂糖をぶち込んだら煮る",
    "砂糖もぶち込んだら煮る",
    "塩したら焼く",
    "★ぜんぶ入れて粘りが出るまでこねる",
    "色が変わり★も加えたら煮る",
    "混ぜたら焼く",
  )
  expect kept_of(step) == step
}
