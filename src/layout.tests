// How a submission is laid out mustn't change what's found in it.
import ./recipe
import ./samples { printed, unplaced }

test "a step may start with 材料 and a mark" {
  expect printed("豚肉 200g / A酒 大さじ1", "豚肉を焼く。 / 材料(A)を加える。 / 皿に盛る。") == []
}

test "a sentence is never the heading of the list, whatever it starts with" {
  start = each("材料", "【材料】", "●材料")
  middle = each("", "★", "(A)", " ", "2つ")
  end = each("を混ぜる", "は切っておく。", "を入れて5分", "で簡単！")
  sentence = "{start}{middle}{end}"
  heading = each("材料", "材料 2人分", "【材料】(ひとつ分)", "材料 18cmの型ひとつ分", "材料 約20個")
  text = "{sentence}\nわが家の味\n{heading}\n卵 1個\n作り方\n{sentence}\n焼く\n"
  found = recipe.read(samples.full_dictionary, text)
  expect found.ingredients.map(item => item.quote.text) == ["卵"]
  expect found.steps.size == 2
}

test "a food is noticed if its name starts with a number, or it shares a line" {
  expect printed("豚肉 200g、ねぎ 1本 / 6枚切り食パン 2枚", "豚肉を焼く。") == [
    "2:9: problem: ねぎ is never added [never-added]",
    "3:1: problem: 6枚切り食パン is never added [never-added]",
  ]
}

table Entry    | text: Str                        | names: Str {
  plain        | "ねぎ 1本"                       | "ねぎ"
  pinch        | "ごま少々"                       | "ごま"
  remark       | "バター 10g(なければ ごま油)"    | "バター"
  substitute   | "牛乳 100ml ヨーグルトでも可"    | "牛乳"
  two_amounts  | "キャベツ 1/4個 正味 300g"       | "キャベツ"
  spaced       | "塩 こしょう 少々"               | "塩 こしょう"
  with_comma   | "酒、 みりん 各大さじ1"          | "酒 みりん"
  said_twice   | "鶏肉 もも肉 1枚"                | "鶏肉"
  sliced       | "6枚切り食パン 2枚"              | "6枚切り食パン"
  unknown      | "5分づきの玄米 1合"              | "5分づきの玄米"
  percent      | "100%果汁 50ml"                  | "100%果汁"
  amount_first | "大さじ1 砂糖"                   | "砂糖"
  footnote     | "牛肉 200g ※鶏肉 でも可"         | "牛肉"
  examples     | "きのこ 100g しめじ、えのきなど" | "きのこ"
  kind_of      | "しょうゆ 薄口醤油 大さじ1"      | "しょうゆ"
  spaced_mold  | "18cm 丸型"                      | ""
  counted_mold | "18cm丸型 1台"                   | ""
  scant        | "小さじ1 弱"                     | ""
  servings     | "2人前"                          | ""
  mold         | "15cm丸型 1個分"                 | ""
  about        | "200g 程度"                      | ""
}

test "the list has each food that's written in it, and nothing else" {
  set_time_limit(120s)
  supplied = samples.full_dictionary
  first = each(Entry.all)
  for second in Entry.all {
    // A line's second entry has to start with a food that the dictionary has.
    can_share = first.names != "" and second is :plain | :pinch | :remark | :spaced | :with_comma
    for gap in ["\n", "、", "\u{3000}", " / "] {
      if gap != "\n" and (not can_share or first is :substitute | :footnote | :examples) {
        continue
      }

      text = "材料\n豚肉\n\n{first.text}{gap}{second.text}\n作り方\n焼く"
      names = recipe.read(supplied, text).ingredients.map(item => item.quote.text).join(" ")
      expect (text, names) == (text, "豚肉 {first.names} {second.names}".words().list().join(" "))
    }
  }
}

test "a line's mark is on each of its foods, unless one has its own" {
  expect printed("豚肉 / A 酒 大さじ1、塩 少々", "豚肉にAをふる。") == []
  expect printed("豚肉 / A酒 大さじ1 B塩 少々", "豚肉にAをふる。")
    == ["3:10: problem: 塩 is never added [never-added]"]
}

test "a mark may follow a space, or share its brackets with a name" {
  steps = "豚肉を焼く。 / Aを加える。"
  expect printed("豚肉 200g / 酒 (A) 大さじ1 / 塩 (A) 少々", steps) == []
  expect printed("豚肉 200g / 【調味料A】 / 酒 大さじ1 / 塩 少々", steps) == []
}

// Ways to mark 酒 and 塩 as a group. `@` is the mark, and a marking with a name calls it タレ.
table Marking           | text: Str                                 | has_name: Bool {
  before                | "@酒 大さじ1 / @塩 少々"                  | false
  after                 | "酒@ 大さじ1 / 塩@少々"                   | false
  spaced                | "酒 @ 大さじ1 / 塩 (@) 少々"              | false
  at_end                | "酒 大さじ1 @ / 塩 少々(@)"               | false
  after_remark          | "酒(辛口)@ 大さじ1 / 塩(あら塩)(@) 少々"  | false
  seasonings            | "【調味料@】 / 酒 大さじ1 / 塩 少々"      | false
  bare_seasonings       | "調味料@ / 酒 大さじ1 / 塩 少々"          | false
  ingredients           | "材料(@) / 酒 大さじ1 / 塩 少々"          | false
  ingredients_of        | "【@の材料】 / 酒 大さじ1 / 塩 少々"      | false
  named                 | "【@タレ】 / 酒 大さじ1 / 塩 少々"        | true
  colon                 | "(@:タレ) / 酒 大さじ1 / 塩 少々"         | true
  named_ingredients     | "タレの材料 / @酒 大さじ1 / @塩 少々"     | true
  bracketed_ingredients | "【タレの材料】 / @酒 大さじ1 / @塩 少々" | true
}

test "a group has the same members however it's marked" {
  (marking, mark) = (each(Marking.all), each("★", "A"))
  listed = "豚肉 200g / {marking.text.replace("@", mark)}"
  for group in [mark, "材料{mark}", if marking.has_name { "タレ" } else { "調味料({mark})" }] {
    expect printed(listed, "豚肉に{group}をふる。") == []
    [half] = printed(listed, "豚肉に{group}の半量をふる。") else panic("one note")
    expect half.contains("problem: 1/2 of ") and half.contains("(酒、塩) is left")
  }

  expect printed(listed, "全ての材料を混ぜる。") == []
}

test "a size or a unit isn't a mark" {
  listed = each("卵 2個 Lサイズ", "卵 1 L", "卵 2個(L玉)")
  expect printed(listed, "卵にLをふる。")
    == ["4:3: problem: no ingredient is marked L [undefined-group]"]
}

test "a ※ remark in the list isn't a food" {
  expect printed("豚肉 200g / 塩 少々 / ※豚肉は牛肉でもOK", "豚肉に塩をふる。") == []
}

test "a remark or a rule can go anywhere in the list, and changes no note" {
  aside = each(
    "※牛肉でもOK",
    "※ 塩は 少々 でよい",
    "*甘めが好きなら砂糖を足す",
    "★は合わせておく。",
    "～～～～",
  )
  lines = ["豚肉 200g", "【タレ】", "酒 大さじ1", "★塩 少々", "※ナンプラー 少々", "※こしょう"]
  at = each(0..=lines.size)
  listed = (lines[..at].map(row => "{row}") + ["{aside}"] + lines[at..].map(row => "{row}"))
  expect printed(listed.join(" / "), "豚肉にタレをふる。") == []
  expect unplaced(listed.join(" / "), "豚肉に酒と塩をふる。")
    == ["problem: ※ (ナンプラー、こしょう) is never added [never-added]"]
}

test "a number at the start of a line is a label only where the author meant one" {
  listed = "豚肉 200g / 酒 大さじ1"
  expect printed(listed, "豚肉を切る。 / 1は酒をふって焼く。") == []
  expect printed(
    listed,
    "下準備 / ①豚肉を切る。 / 作り方 / ①フライパンで豚肉を焼く。 / ②酒を加える。",
  ) == []
}

test "the steps below a tip are read" {
  steps = "フライパンで豚肉を炒める。 / ポイント：強火で手早く / 醤油を加える。 / 器に盛る。"
  expect printed("豚肉 200g / 醤油 大さじ1", steps, :small) == []
}
