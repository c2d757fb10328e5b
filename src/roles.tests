// Each noun of a sentence has to go with its own verb.
import ./samples { printed, unplaced }

test "what a step says not to take out isn't added again" {
  expect printed("豚肉 / ねぎ", "豚肉を焼く。 / 豚肉を取り出さずにねぎを加える。") == []
}

test "saying what not to do to another thing changes no note" {
  set_time_limit(120s)
  verb = each("取り出さず", "混ぜず", "ひかず", "焼かず", "切らず", "入れず", "溶かず")
  for noun in ["豚肉", "油", "★"] {
    for action in ["ねぎを加える", "ねぎを炒める", "皿にねぎを盛る"] {
      notes = ["", "{noun}を{verb}に"].map(aside => {
        unplaced("豚肉 / ねぎ / 油 / ★酒", "豚肉を焼く。 / {aside}{action}。")
      })

      expect (noun, action, notes[1]) == (noun, action, notes[0])
    }
  }
}

test "a verb with no noun of its own goes on about the same food" {
  expect printed("豚肉", "豚肉{each("を", "は")}{each("切らずに", "洗わないで")}鍋に入れる。") == []
}

test "a seasoning that a food is thinned or eaten with is used" {
  expect printed("味噌 / だし", "味噌をだしでのばす。 / 器に盛る。") == []
  expect printed("豚肉 / ポン酢", "豚肉を焼く。 / ポン酢でいただく。") == []
}

test "whatever is done with a seasoning uses it, once" {
  verb = each("のばす", "洗う", "ほぐす", "味付けする", "和える", "焼く", "いただく")
  (listed, name) = each(("酒", "酒"), ("★酒 / ★塩", "★"))
  step = each("豚肉を{name}で{verb}。", "豚肉は{name}で{verb}。", "豚肉を切り、{name}で{verb}。")
  expect printed("豚肉 / {listed}", step) == []
  [note] = printed("豚肉 / {listed}", "{step} / {name}を加える。") else panic("one note")
  expect note.ends_with("[used-twice]")
}

test "a preparation that says where a food goes uses its seasoning only once" {
  expect printed(
    "豚肉 / 酒",
    each("豚肉を酒でバットにのばす。", "豚肉を切り、酒でタレにする。豚肉にかける。"),
  ).filter(note => note.ends_with("[used-twice]")) == []
}

test "washing a food in water doesn't add it" {
  expect printed("豚肉 / ねぎ", "ねぎを水で洗う。 / 豚肉を焼く。")
    == ["3:1: problem: ねぎ is prepared in step 1 but never added [never-added]"]
}

test "a sauce that describes a food may have been mixed first" {
  expect printed("豚肉 / ★酒 / ★塩", "★を混ぜておく。 / ★をふった豚肉を焼く。") == []
}

test "describing a food by its sauce notes just what adding the sauce does" {
  (described, told) = each(("ふった", "ふる"), ("かけた", "かける"), ("もみ込んだ", "もみ込む"))
  (start, sauce) = each(
    ("", "★"),
    ("★を混ぜておく。", "★"),
    ("★でタレを作る。", "タレ"),
    ("1. ★を混ぜておく。 / 2. ", "1"),
  )
  used = "{sauce}{each("", "の半量")}"
  notes = ["{used}を{described}豚肉を焼く。", "豚肉に{used}を{told}。豚肉を焼く。"].map(step => {
    unplaced("豚肉 / ★酒 / ★塩", "{start}{step}")
  })

  expect notes[0] == notes[1]

  // If a step has added some, the description only says so again.
  again =
    printed("豚肉 / ★酒 / ★塩", "{start}豚肉に{used}を{told}。{sauce}を{described}豚肉を焼く。")
  expect again.filter(note => note.ends_with("[used-twice]")) == []
}

test "an unknown food isn't lost in the description after it" {
  found = printed("豚肉 / みりん", "豚肉を焼く。 / ミリン加えてとろみがついたら完成。")
  expect found.size == 2 and found.all(note => note.contains(": question: "))
}

test "a description never hides that something unknown is moved" {
  verb = each("加えて", "入れて", "加えます", "かけて", "戻して", "混ぜて", "取り出して")
  description = each("色が変わったら盛る", "しんなりするまで炒める", "火が通れば完成")
  found = printed("豚肉 / みりん", "豚肉を焼く。 / ミリン{verb}{description}。")
  expect found.all(note => note.contains(": question: "))
  expect found.any(note => note.ends_with("[unclear]"))
}

test "a known verb inside a description is still passed over" {
  description = each(
    "煮えたら",
    "アクが浮いてきたら",
    "色が変わりかけたら",
    "色づきかけてきたら",
    "とろみが出るまで",
  )
  expect printed("豚肉", "豚肉を焼き、{description}混ぜる。") == []
}

test "a food that isn't cut or cooked first is still what the sentence is about" {
  negative = each("切らずに", "解凍しないで", "焼かずに", "洗わず、切らずに")
  rest = each("塩をふって煮る", "塩を加えて煮る", "塩と煮る", "塩と一緒に煮る")
  expect printed("豚肉 / 塩", "豚肉を{negative}{rest}。") == []
}

test "a seasoning can be mixed into a food ahead of time" {
  expect printed("卵 / 砂糖", "ボウルに卵を割り入れ、砂糖を混ぜておく。 / フライパンで卵を焼く。")
    == []
}

test "ておく doesn't change what one seasoning is mixed into" {
  start = each("ボウルに卵を入れ、", "卵を溶き、", "卵を切り、", "鍋で卵をゆでて湯を切り、")
  verb = each("混ぜ", "和え", "合わせ")
  ending = each("て", "ておき、")
  expect printed("卵 / 砂糖", "{start}砂糖を{verb}{ending}皿に卵を盛る。") == []
}

test "a group that's mixed ahead of time is still a sauce of its own" {
  [note] = printed("卵 / ★酒 / ★塩", "ボウルに卵を入れ、★を混ぜておく。 / 卵を焼く。")
    else panic("one note")
  expect note.contains("problem: the mixture of 酒、塩 is set aside")
}
