import ./fraction
import ./samples

fn list_of(text: Str) -> List<Ingredient> { read_list(samples.dictionary(), line.split(text)) }

// Returns each ingredient's groups and name.
fn summary(text: Str) -> Text {
  list_of(text).map(item => (item.groups + [item.name]).join(":")).join(" ")
}

test "a mark can be written in many ways" {
  expect summary(each("★醤油 大さじ1", "・★ 醤油…大さじ1", "醤油★ 少々", "（★）醤油：15ml"))
    == "★:しょうゆ"
  expect summary(each("Ａ醤油大さじ1", "【a】醤油", "A. 醤油 適量", "醤油(A) 小さじ1"))
    == "A:しょうゆ"
}

test "a heading marks the lines below it, as far as a blank line or another heading" {
  expect summary("卵 1個\n【A】\n\n酒 少々\n塩 少々\n■たれ\n酢 少々\n\nごま 少々")
    == "卵 A:酒 A:塩 ■:タレ:酢 ごま"
  expect summary("飾り用\nパセリ 少々") == "飾り用:パセリ"
}

test "an ingredient with no amount isn't a heading" {
  expect summary("★ナンプラー\n★酒\nソース") == "★:ナンプラー ★:酒 ソース"
  expect summary("ソース 大さじ1\n酒") == "ソース 酒"
}

test "a line can list several ingredients" {
  expect summary("★酒・みりん 各大さじ1\n塩コショウ少々\nごま油 少々")
    == "★:酒 ★:みりん 塩 こしょう ごま油"
  expect list_of("塩、こしょう 少々")[1].quote == Quote { line: 1, column: 3, text: "こしょう" }
}

test "a name ends where its amount starts" {
  expect summary("トマト缶1個\n油揚げ1枚\nお好みでパセリ 少々\n玉ねぎ(中)1個")
    == "トマト缶 油揚げ パセリ 玉ねぎ"
}

test "amounts are kept for portions" {
  [onion, sugar, salt] = list_of("玉ねぎ 1個(200g)\n砂糖 10g、20g\n塩 適量") else panic("three")
  expect onion.amount.measure_in("G") == Measure { base: "G", size: fraction.of(200) }
  expect sugar.amount.measure_in("G") is none
  expect salt.amount.is_to_taste and not onion.amount.is_to_taste
}

test "a line that's only an amount isn't an ingredient" {
  [sugar, salt] = list_of("(2人分)\n砂糖\n大さじ1\n塩\n適量") else panic("two")
  expect sugar.groups.is_empty() and sugar.amount.measure_in("ML") is not none
  expect salt.amount.is_to_taste
}
