import ./samples

// Shows how a step is split, with a question mark on each unknown word.
fn split_of(steps: Str, listed: Str = "★塩") -> Text {
  samples.sentences(listed, steps)
    .map(sentence => {
      sentence
        .map(token => if token.word == :unknown { "{token.quote.text}?" } else { token.quote.text })
        .join(" ")
    })
    .join(" | ")
}

expect split_of("鍋にしょうゆとにんにくを入れて煮ます。器に盛る")
  == "鍋 に しょうゆ と にんにく を 入れて 煮ます | 器 に 盛る"

expect split_of("ごま油と油揚げを炒める") == "ごま油 と 油揚げ を 炒める"
expect split_of("肉をソテーする") == "肉 を ソテー? する"

test "a sentence goes on in the next line after a comma or a particle" {
  expect split_of("1. 肉を / 切る / 塩をふり、 / 焼く") == "肉 を 切る | 塩 を ふり 、 焼く"
}

test "a name that only the ingredient list has is a word too" {
  expect split_of("ナンプラーをふる", listed: "ナンプラー 少々") == "ナンプラー を ふる"
  expect samples.sentences("【たれ】 / 酢 少々", "タレをかける")[0][0].word == :group("タレ")
}

test "a number is a step only where a noun would be" {
  [sentence] = samples.sentences("塩", "1. ①と2を4等分して3分焼く") else panic("one sentence")
  expect sentence.filter(token => token.word is :step(_)).map(token => token.word)
    == [Word.step(1), :step(2)]
}

test "a mark that's only decoration is left out" {
  expect split_of("※塩をふって完成★♪") == "塩 を ふって 完成"
  expect split_of("☆と【B】を加える") == "☆ と B を 加える"
}
