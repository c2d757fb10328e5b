// Compares the checker with a plain model of the spec's rules, on generated recipes.
import ./fraction
import ./samples { checked, printed }

// The model counts in sixths, and the members are positions among 砂糖, ★酒 and ★塩.
table Named | text: Str | first: Size | last: Size {
  sugar     | "お砂糖"  | 0           | 0
  sake      | "料理酒"  | 1           | 1
  salt      | "塩"      | 2           | 2
  star      | "★"       | 1           | 2
}

table Amount | before: Str | after: Str | sixths: Int? {
  unsaid     | ""          | ""         | none
  rest       | "残りの"    | ""         | none
  third      | ""          | "の1/3"    | 2
  half       | "半量の"    | ""         | 3
  two_thirds | ""          | "の3分の2" | 4
  spoonful   | ""          | "大さじ1"  | 1
}

data Use { named: Named, amount: Amount, is_discarded: Bool }

const listed = "豚肉 100g / 砂糖 大さじ6 / ★酒 90ml / ★塩 大さじ6"
const first_use_line = 8

// A spoonful of a group isn't an exact amount, and 塩を捨てる may mean the salt in the pan.
fn is_exact(use: Use) -> Bool {
  not (use.named == :star and use.amount == :spoonful)
    and not (use.is_discarded and use.amount == :unsaid)
}

test "groups, portions and discards agree with a plain count" (generated: List<Use>) {
  var steps = "フライパンで豚肉を焼く。", left = [6, 6, 6], repeats = List<Int>()
  for index, use in generated.filter(is_exact) {
    verb = if use.is_discarded { "捨てる" } else { "加える" }
    steps.add(" / {use.amount.before}{use.named.text}{use.amount.after}を{verb}。")

    var is_short = false, has_any = false, lacks_any = false
    for member in use.named.first..=use.named.last {
      wanted = use.amount.sixths else left[member]
      if left[member] == 0 { lacks_any = true } else { has_any = true }
      if 0 < left[member] < wanted { is_short = true }
      left[member] = max(left[member] - wanted, 0)
    }

    // What's already in the pan can still be thrown away.
    is_repeat = not use.is_discarded and lacks_any and not (use.amount == :rest and has_any)
    if is_short or is_repeat { repeats.push(first_use_line + index) }
  }

  report = checked(listed, steps)
  expect report.notes.all(note => note.severity == :problem)
  var found = report.notes.filter(note => note.kind == :used_twice).map(note => note.quote.line)
  found.dedup()
  expect found == repeats

  // A second use is noted at the name, and what's left where it's listed.
  for note in report.notes {
    if note.kind == :used_twice {
      use = generated.filter(is_exact)[note.quote.line - first_use_line]
      expect note.quote.column == use.amount.before.char_count() + 1
      expect note.quote.text == use.named.text
    } else {
      expect (note.quote.line, note.quote.column) == [(2, 1), (3, 1), (4, 2), (5, 2)][note.items[0]]
    }
  }

  forgotten = report.notes.filter(note => note.kind != :used_twice).map(note => note.message)
  for member, name in ["砂糖", "酒", "塩"] {
    about = forgotten.filter(message => message.contains(name))
    expect about.size == min(left[member], 1)
    share = ["", "1/6 of ", "1/3 of ", "1/2 of ", "2/3 of ", "5/6 of ", ""][left[member]]
    expect about.all(
      message => message.starts_with(share) and message.contains(" of ") == (share != "")
    )
  }
}

// What an earlier step does with a food, in a vessel of its own.
table Earlier | before: Str        | after: Str             | is_waiting: Bool {
  nothing     | ""                 | "を洗う"               | true
  soaked      | "別のボウルに"     | "を浸しておく"         | true
  fried       | "別のフライパンで" | "を炒める"             | true
  taken_out   | "別のフライパンで" | "を焼いて取り出す"     | true
  drained     | "別の鍋で"         | "をゆでてザルにあげる" | true
  half_kept   | ""                 | "の半量を取っておく"   | true
  served      | "別の皿に"         | "を盛る"               | false
  thrown_away | ""                 | "を捨てる"             | false
}

table Everything | text: Str                     | takes_star: Bool {
  before         | "ボウルに全ての材料を入れる"  | true
  after          | "材料をすべて鍋に加える"      | true
  one_word       | "全材料を混ぜる"              | true
  pronoun        | "全部を炒める"                | true
  bare           | "ボウルに材料を入れる"        | true
  bare_topic     | "材料は鍋で炒める"            | true
  into_latest    | "全ての材料を加える"          | true
  but_star       | "ボウルに★以外の材料を入れる" | false
  but_star_short | "★以外を炒める"               | false
}

test "全ての材料 brings together all that's waiting, and nothing else" (
  earlier: [Earlier; 3],
  is_star_mixed: Bool,
) {
  foods = ["玉ねぎ", "じゃがいも", "にんじん"]
  var start = if is_star_mixed { "別のボウルで★を混ぜておく。" } else { "" }
  for at, done in earlier { start.add(" / {done.before}{foods[at]}{done.after}。") }
  for everything in Everything.all {
    // With no vessel named, things are added to a dish that has just been served.
    if everything == :into_latest and earlier.has(:served) { continue }
    report = checked(
      "{foods.join(" / ")} / ひき肉 / ★酒 / ★塩",
      "{start} / {everything.text}。 / 別の器に盛る。",
    )
    places = report.kitchen.items.map(item => item.stock.places())
    [dish] = places[3] else panic("the meat is in one place")
    for at, done in earlier { expect (places[at] == [dish]) == done.is_waiting }
    expect (places[4] == [dish]) == everything.takes_star
    expect report.notes.map(note => note.severity == :problem and note.message.contains("酒、塩"))
      == if everything.takes_star { List<Bool>() } else { [true] }
  }
}

// Ways to leave a food waiting. `@` is the food, and `%` is a seasoning of its own.
table Waiting | text: Str {
  seasoned    | "@に%をふっておく。"
  mixed       | "別のボウルで@と%を混ぜておく。"
  marinated   | "@を%に漬ける。"
  lifted_out  | "別のボウルに%を入れ、@を浸す。@を取り出す。"
  fried       | "別のフライパンで@を%で焼いて取り出す。"
  deep_fried  | "別の鍋に%を熱し、@を揚げる。@を取り出す。"
  drained     | "別の鍋に%を入れて@をゆで、ザルにあげる。"
  poured_off  | "別の鍋に%を入れて@をゆで、ゆで汁は捨てる。"
  on_plate    | "別のフライパンで@を%で焼いて、いったん皿に取る。"
  moved       | "別のフライパンで@を%で焼いて皿に移しておく。"
  in_dish     | "別の器に@と%を入れて混ぜておく。"
  kept_back   | "%と@の半量を捨て、残りの@を取っておく。"
}

table Fate  | text: Str {
  forgotten | ""
  cooked    | "豚肉に@を加えて混ぜる。"
  plated    | "別の皿に@を盛る。"
  discarded | "@を捨てる。"
}

fn worded(text: Str, food: Str, seasoning: Str) -> Text {
  text.replace("@", food).replace("%", seasoning)
}

// This doesn't look at the kitchen, so it sees a bowl that's wrongly taken to be spent or served.
test "a food that's left waiting is noted at its step exactly if no later step deals with it" {
  set_time_limit(120s)
  foods = [("なす", "酒"), ("にんじん", "塩")]
  ways = [each(Waiting.all), each(Waiting.all)]
  for fates in Fate.all.flat_map(first => Fate.all.map(second => [first, second])) {
    var start = "", end = ""
    for at, (food, seasoning) in foods {
      start.add("{worded(ways[at].text, food, seasoning)} / ")
      end.add(worded(fates[at].text, food, seasoning))
    }

    steps = "{start}別のフライパンで豚肉を焼く。 / {end}豚肉を別の器に盛る。"
    found = checked("豚肉 / なす / にんじん / 酒 / 塩", steps).notes
    for at, (food, _) in foods {
      lines = found.filter(note => note.message.contains(food)).map(note => note.quote.line)
      expect (steps, lines) == (steps, if fates[at] == :forgotten { [8 + at] } else { List<Int>() })
    }

    // Nothing else is noted, such as the oil or the marinade that a food has left.
    expect (steps, found.size) == (steps, fates.count(fate => fate == :forgotten))
  }
}

// A step adds or stores this many sixths of something, or else the rest of it.
data Share { named: Named, sixths: u8?, is_stored: Bool }

test "what's stored and what's still forgotten agree with a plain count" (shares: List<Share>) {
  var steps = "フライパンで豚肉を焼く。", left = [6, 6, 6], stored = [0, 0, 0]
  for share in shares {
    // Second uses, and the rest of what's untouched, have tests of their own.
    members = left[share.named.first..=share.named.last]
    wanted = share.sixths.map(count => Int(count) % 3 + 1)
    if members.any(there => there < (wanted else 1) or (wanted is none and there == 6)) { continue }

    noun = if wanted is some(count) {
      "{share.named.text}の{count}/6"
    } else {
      "残りの{share.named.text}"
    }

    steps.add(if share.is_stored { " / {noun}は保存できます。" } else { " / {noun}を加える。" })
    for member in share.named.first..=share.named.last {
      taken = wanted else left[member]
      left[member] -= taken
      if share.is_stored { stored[member] += taken }
    }
  }

  report = checked(listed, steps)
  expect report.notes.all(
    note => note.severity == :problem and note.kind is :never_added | :partly_added
  )
  for member in 0..3 {
    item = member + 1
    notes = report.notes.count(note => note.items.has(item))

    // What's all stored is no leftover, and is noted as if it hadn't been. A ★ whose fellow is
    // added may be the rest of the group, which depends on the wording.
    fellows = if member == 0 { [0, 0] } else { [1, 2] }
    if fellows.any(fellow => stored[fellow] == 6) {
      if fellows.all(fellow => left[fellow] + stored[fellow] == 6) { expect notes == 1 }
      if left[member] + stored[member] < 6 { expect notes == min(left[member], 1) }
      continue
    }

    expect notes == min(left[member], 1)

    var in_store = fraction.of(0)
    for id in report.kitchen.holders(item).filter(id => report.kitchen.bowls[id].is_stored()) {
      in_store = in_store.plus(report.kitchen.items[item].stock.share_at(:bowl(id)))
    }

    expect "{in_store}" == ["0", "1/6", "1/3", "1/2", "2/3", "5/6", "1"][stored[member]]
  }
}

// Something that a step may store, with the wording that gets it ready and what it's called.
table Storable | ready: Str                            | noun: Str | foods: Str {
  raw          | ""                                    | "なす"    | "なす"
  cut          | "なすを切る。"                        | "なす"    | "なす"
  fried        | "フライパンでなすを焼く。"            | "なす"    | "なす"
  egg          | ""                                    | "卵"      | "卵"
  group        | ""                                    | "★"       | "★酒 / ★塩"
  sauce        | "ボウルで★を混ぜてタレを作る。"       | "タレ"    | "★酒 / ★塩"
  boiled_down  | "フライパンで★を煮詰めてタレを作る。" | "タレ"    | "★酒 / ★塩"
}

table Storing | text: Str {
  plain       | "@は冷蔵庫で保存する。"
  boxed       | "@は保存容器に入れて冷凍する。"
  twice       | "@は冷凍する。@は2週間保存できます。"
  thawed      | "@は冷凍する。@を解凍する。"
  all_of_it   | "@の全量を冷凍する。"
  in_halves   | "@の半量は冷蔵庫で保存し、残りは冷凍する。"
}

// This doesn't look at the kitchen, so it sees a bowl that's wrongly taken for a leftover.
test "what's stored is noted exactly if the dish gets none of it" {
  set_time_limit(120s)
  (thing, storing) = (each(Storable.all), each(Storing.all))
  stored = "{thing.ready}{storing.text.replace("@", thing.noun)}"
  for cooking in ["鍋で豚肉を煮る。", "フライパンで豚肉を焼く。", "豚肉を焼く。"] {
    for ending in ["", "器に盛る。", "冷蔵庫で保存する。"] {
      for is_added in [false, true] {
        adding = if is_added { "{thing.noun}を加える。" } else { "" }
        steps = "{stored} / {cooking}{adding}{ending}"
        found = checked("豚肉 / {thing.foods}", steps).notes
        expect (steps, found.is_empty()) == (steps, is_added)
        for food in thing.foods.replace("★", "").split_text(" / ") {
          expect (steps, found.any(note => note.message.contains(food))) == (steps, not is_added)
        }
      }
    }
  }

  // With nothing else in the recipe, it's the dish.
  if storing != :thawed { expect printed(thing.foods, stored) == [] }
}
