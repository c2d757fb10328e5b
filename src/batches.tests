// Portions of a food that are prepared differently can be asked for by how they were prepared.
import ./fraction
import ./samples { messages, printed }

test "the mashed half of a banana isn't the sliced half" {
  listed = "バナナ 1本 / 薄力粉 100g / 卵 1個"
  start = "1. バナナは半分をつぶし、残りは輪切りにする。 / 2. ボウルに卵、薄力粉、つぶしたバナナを入れて混ぜる。 / 3. フライパンで焼く。"
  expect printed(listed, "{start} / 4. 皿に盛り、残りのバナナをのせる。", :small) == []
  expect printed(listed, "{start} / 4. 皿に盛る。", :small)
    == ["2:1: problem: 1/2 of バナナ is left after step 2 and never added [partly-added]"]
}

// Ways to mash some twelfths of a banana and slice the others.
table Split  | text: Str                                    | mashed: Int {
  halves     | "バナナは半分をつぶし、残りは輪切りにする。" | 6
  both_named | "バナナは半分はつぶし、半分は輪切りにする。" | 6
  other_half | "バナナの半量をつぶし、残りの半分は輪切りにしておく。" | 6
  third      | "バナナの1/3をつぶす。 / 残りのバナナを輪切りにする。" | 4
  counted    | "バナナは1本を輪切りに、残りをつぶす。"      | 8
  cut_first  | "バナナは3/4を切ってつぶし、残りは切って輪切りにする。" | 9
}

table Naming  | text: Str                  | mashed_part: Int | sliced_part: Int {
  mashed      | "つぶしたバナナ"           | 2                | 0
  kept        | "つぶしておいたバナナ"     | 2                | 0
  sliced      | "輪切りにしたバナナ"       | 0                | 2
  slices      | "輪切りのバナナ"           | 0                | 2
  compound    | "輪切りバナナ"             | 0                | 2
  possessive  | "バナナの輪切り"           | 0                | 2
  noun        | "輪切り"                   | 0                | 2
  pronoun     | "つぶしたもの"             | 2                | 0
  half_mashed | "つぶしたバナナの半量"     | 1                | 0
  half_sliced | "半量の輪切りにしたバナナ" | 0                | 1
  bare        | "バナナ"                   | 2                | 2
  rest        | "残りのバナナ"             | 2                | 2
}

test "each preparation takes its own portion, and what's left is reported exactly" (
  split: Split,
  namings: List<Naming>,
) {
  // This counts in 24ths, and a naming's parts are in halves of what was prepared.
  var mashed = split.mashed * 2, sliced = 24 - mashed, repeats = 0
  var steps = "{split.text} / フライパンで卵を焼く。"
  for naming in namings.first_items(4) {
    steps.add(" / {naming.text}を加える。")
    from_mashed = min(mashed, split.mashed * naming.mashed_part)
    from_sliced = min(sliced, (12 - split.mashed) * naming.sliced_part)
    if from_mashed + from_sliced == 0 { repeats += 1 }
    mashed -= from_mashed
    sliced -= from_sliced
  }

  found = printed("バナナ 3本 / 卵 1個", "{steps} / 皿に盛る。", :small)
  left = mashed + sliced
  expect found.all(note => note.contains(": problem: "))
  expect found.count(note => note.ends_with("[used-twice]")) == repeats
  expect found.size == repeats + min(left, 1)
  if 0 < left < 24 {
    expect found[0].contains(" {fraction.of(u64(left), 24)} of バナナ is left after")
  }
}

test "portions that are prepared differently can go their own ways" {
  split = "バナナは半分をつぶし、残りは輪切りに"
  steps = each(
    "{split}する。 / ボウルに入れ、卵を加える。",
    "{split}する。 / 卵と{each("つぶしたバナナと輪切りのバナナ", "残りのバナナとつぶしたバナナ")}を盛る。",
    "{split}して取っておく。 / 卵とつぶしたバナナを混ぜて焼く。 / 残りのバナナをのせる。",
    "{split}して皿に並べる。 / 卵とつぶしたバナナを混ぜて焼き、1にのせる。",
    "{split}する。 / 卵と1でつぶしたバナナを焼く。 / 皿に盛り、1で輪切りにしたバナナをのせる。",
    "{split}する。 / 輪切りのバナナ以外の材料を焼く。 / 輪切りのバナナをのせる。",
    "{split}する。 / つぶしたバナナに卵を混ぜる。 / 輪切りのバナナは捨てる。",
    "バナナは半分を薄く切り、残りは細かく切る。 / 卵と細かく切ったバナナを焼く。 / バナナをのせる。",
    "バナナの半分をつぶして卵を混ぜ、残りは輪切りにする。 / つぶしたバナナを焼く。 / バナナをのせる。",
  )
  expect messages("バナナ 1本 / 卵 1個", steps) == []
}

test "a food that's been cooked can be prepared in two ways too" {
  listed = "じゃがいも 3個 / ハム 2枚"
  start = "じゃがいもをゆでてザルにあげる。 / 1/3をつぶし、残りは角切りにする。 / つぶしたじゃがいもにハムを混ぜる。"
  expect messages(listed, "{start} / {each("角切りの", "残りの")}じゃがいもを加えて盛る。") == []
  expect messages(listed, "{start} / 皿に盛る。")
    == ["2/3 of じゃがいも is set aside in step 2 and never reaches the dish"]
}

test "a preparation takes all of a food that may have been prepared whole" {
  start = each("玉ねぎ1/2を刻む。", "玉ねぎ100gを刻む。", "玉ねぎを半分に切り、刻む。")
  expect messages("玉ねぎ 1/2個", "{start} / 刻んだ玉ねぎを炒める。") == []
}

test "a verb that fits neither portion yields a question at most" {
  expect messages(
    "玉ねぎ 1個",
    "玉ねぎは半分をみじん切りに、残りを薄切りにする。 / 刻んだ玉ねぎを炒める。 / 残りの玉ねぎを加える。",
  ) == ["玉ねぎ is used again, but none is left after step 2, or do the steps mean something else?"]
}
