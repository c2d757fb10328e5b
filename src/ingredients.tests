import ./fraction
import ./samples

fn list_of(text: Str) -> List<Ingredient> { read_list(samples.full_dictionary, line.split(text)) }

// Returns each ingredient's groups and name.
fn summary(text: Str) -> Text {
  list_of(text).map(item => (item.groups + [item.name]).join(":")).join(" ")
}

test "a mark can be written in many ways" {
  expect summary(each("★醤油 大さじ1", "・★ 醤油…大さじ1", "醤油★ 少々", "（★）醤油：15ml"))
    == "★:しょうゆ"
  expect summary(each("Ａ醤油大さじ1", "【a】醤油", "A. 醤油 適量", "醤油(A) 小さじ1"))
    == "A:しょうゆ"
}

test "a heading marks the lines below it, as far as a blank line or another heading" {
  expect summary("卵 1個\n【A】\n\n酒 少々\n塩 少々\n■たれ\n酢 少々\n\nごま 少々")
    == "卵 A:酒 A:塩 ■:タレ:酢 ごま"
  expect summary("飾り用\nパセリ 少々") == "飾り用:パセリ"
}

test "a marked heading may have a remark or a second mark" {
  heading = each("■甘酢■", "■ 甘酢 ■", "■甘酢(合わせておく)", "■甘酢(2人分)")
  expect summary("{heading}\n酢 大さじ1") == "■:甘酢:酢"
}

test "an ingredient isn't a heading just because it has no known amount" {
  expect summary("★ナンプラー\n★酒 少々\nソース") == "★:ナンプラー ★:酒 ソース"
  first = each("★クミン ひとふり", "★クミン(少々)", "★クミン(2~3g)", "★お好みでクミン")
  expect summary("{first}\n酒") == "★:クミン 酒"
  expect summary("(あれば)クミン\n酒") == "あれば:クミン 酒"
  expect summary("★クミン\n【タレ】\n酒") == "★:クミン タレ:酒"
  expect summary("ソース 大さじ1\n酒") == "ソース 酒"
}

test "a line can list several ingredients" {
  expect summary("★酒・みりん 各大さじ1\n塩コショウ少々\nごま油 少々")
    == "★:酒 ★:みりん 塩 こしょう ごま油"
  quote = list_of("塩、こしょう 少々")[1].quote
  expect quote.line == 1 and quote.column == 3 and quote.text == "こしょう"
}

test "a name ends where its amount starts" {
  expect summary("トマト缶1個\n油揚げ1枚\nお好みでパセリ 少々\n玉ねぎ(中)1個")
    == "トマト缶 油揚げ パセリ 玉ねぎ"
}

test "amounts are kept for portions" {
  [onion, sugar, salt] = list_of("玉ねぎ 1個(200g)\n砂糖 10g、20g\n塩 適量") else panic("three")
  expect onion.amount.measure_in("G") == Measure { base: "G", size: fraction.of(200) }
  expect sugar.amount.measure_in("G") is none
  expect salt.amount.is_to_taste and not onion.amount.is_to_taste
}

test "a line that's only an amount isn't an ingredient" {
  [sugar, salt] = list_of("(2人分)\n砂糖\n大さじ1\n塩\n適量") else panic("two")
  expect sugar.groups.is_empty() and sugar.amount.measure_in("ML") is not none
  expect salt.amount.is_to_taste
}

table Mark | text: Str {
  unmarked | ""
  square   | "■"
  letter   | "A"
}

table Name     | text: Str        | is_food: Bool {
  food         | "酢"             | true
  two_foods    | "塩こしょう"     | true
  general_name | "油"             | true
  family       | "粉類"           | false
  unknown      | "タルタルソース" | false
}

table Ending | text: Str   | has_amount: Bool {
  bare       | ""          | false
  gap_below  | "\n"        | false
  measured   | " 大さじ1"  | true
  pinch      | " 少々"     | true
  wrapped    | "\n大さじ1" | true
}

data Entry { mark: Mark, name: Name, ending: Ending }

// README.md's rule for a marked heading.
fn is_heading(entries: [Entry], at: Int) -> Bool {
  entry = entries[at]
  entry.mark != :unmarked
    and entry.ending == :bare
    and not entry.name.is_food
    and at + 1 < entries.size
    and not is_heading(entries, at + 1)
    and not entries.any(other => other.mark == entry.mark and other.ending.has_amount)
}

fn expect_headings(supplied: Dictionary, entries: [Entry]) {
  text = entries.map(entry => "{entry.mark.text}{entry.name.text}{entry.ending.text}").join("\n")
  listed = read_list(supplied, line.split(text))
  var line_number = 1, heading = List<Text>()
  for at, entry in entries {
    found = listed.filter(item => item.quote.line == line_number)
    expect found.is_empty() == is_heading(entries, at)
    if found.is_empty() { heading = ["{entry.mark.text}", "{entry.name.text}"] }
    own: List<Text> = if entry.mark == :unmarked { [] } else { ["{entry.mark.text}"] }
    expect found.all(item => Set.of(item.groups) == Set.of(heading + own))
    if entry.ending == :gap_below { heading = [] }
    line_number += 1 + entry.ending.text.count("\n")
  }
}

test "each line of any list is a heading or an ingredient, as the rule says" (
  entries: List<Entry>,
) {
  // Few generated lines are headings, so each kind of marked name is also tried above them.
  supplied = samples.full_dictionary
  expect_headings(supplied, entries)
  for name in Name.all {
    expect_headings(
      supplied,
      [Entry { mark: :square, name, ending: :bare }] + entries.first_items(3),
    )
  }
}
