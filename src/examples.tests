// Tests on whole recipes, and on steps that are made of any words at all.
import ./check
import ./fraction
import ./line
import ./notes { Note }
import ./recipe
import ./samples { checked, printed }

const examples = embed "../examples/"

fn notes_on(submission: Str) -> List<Note> {
  report = check.check(samples.full_dictionary, submission) catch e { panic("{e.message}") }
  report.notes
}

fn any_example() -> Text { examples[each(0..examples.size)].1.utf8_lossy() }

test "a sound recipe gets no notes" { expect notes_on(any_example()) == [] }

test "an extra ingredient is always noticed" {
  lines = any_example().lines().map(row => "{row}")
  at = lines.find_where(row => row.contains("材料")) else panic("a list")
  found = notes_on((lines[..=at] + ["クミン 少々"] + lines[at + 1..]).join("\n"))
  expect found.map(note => (note.severity.name, note.kind.code, note.quote.line))
    == [("problem", "never-added", at + 2)]
}

test "garbling any one character of a sound recipe's steps never yields a problem" {
  set_time_limit(120s)
  supplied = samples.full_dictionary
  (before, some(steps)) = any_example().cut_text("作り方") else panic("steps")
  chars = steps.char_list()
  for at in 2..chars.size {
    // These are the layout and the numbers, and not the wording.
    if chars[at] is '\n' | ' ' | '.' | '0'..='9' | '①'..='⑳' { continue }
    var garbled = copy chars
    garbled[at] = '鵺'
    submission = "{before}作り方{line.text_of(garbled)}"
    problems = check.check(supplied, submission).notes.filter(note => note.severity == :problem)
    expect problems.map(
      note => "{note.quote.line}: {note.message} in {line.text_of(garbled[max(at - 9, 0)..].first_items(18))}"
    ) == []
  }
}

const nouns = [
  "豚肉", "玉ねぎ", "卵黄", "卵", "砂糖", "油", "★", "☆", "1", "2", "タレ", "生地", "ゆで汁",
  "豚肉の皮", "昆布", "湯", "材料", "それ", "そこ", "野菜", "ボウル", "別のボウル", "1のフライパン",
  "フライパン", "皿", "残り", "半量", "謎", "全ての材料", "全て", "切った豚肉", "輪切りの豚肉",
  "輪切り", "豚肉と玉ねぎ", "下味", "卵液", "フライパンに残ったタレ", "水溶き片栗粉",
  "下味をつけた豚肉", "①の野菜", "玉ねぎ(①)", "★(酒、塩)", "野菜(玉ねぎ)", "玉ねぎの先", "1cm",
]

const extents = [
  "", "", "", "の半量", "の残り", "少々", "大さじ1", "の残りの1/3", "の3/2", "適量", "以外",
]

const particles = ["を", "を", "に", "で", "は", "と", "の"]

const actions = [
  "切り、", "分ける。", "入れて", "加える。", "ふる。", "混ぜておく。", "溶き、", "焼き、",
  "作る。", "取り出す。", "水気を切る。", "捨てる。", "盛る。", "ふった", "熱した", "にする。",
  "それぞれ混ぜる。", "残して", "煮る。\n", "輪切りにし、", "溶かし、", "漬ける。\n", "浸し、",
  "絡める。", "下味をつける。", "焼く。\n", "保存する。", "冷凍した", "余ったら", "ラップに包んで",
  "戻す。", "切り落とし、", "いためて粘りが出たら",
]

fn pick(words: [Str], number: u8) -> Text { words[Int(number) % words.size] }

// Each clause is some noun phrases and a verb.
fn steps_from(clauses: [(List<(u8, u8, u8)>, u8)]) -> Text {
  var steps = "豚肉を切る。"
  for (phrases, action) in clauses {
    for (noun, extent, particle) in phrases.first_items(2) {
      steps.add("{pick(nouns, noun)}{pick(extents, extent)}{pick(particles, particle)}")
    }

    steps.add(pick(actions, action))
  }

  steps
}

// Whether a text starts as the quote does, and has its other characters in order.
fn starts_with_letters_of(text: Str, quote: Str) -> Bool {
  wanted = quote.char_list()
  var found = 0
  for c in text.chars {
    if wanted.get(found) == c { found += 1 } else if found == 0 { return false }
  }

  found == wanted.size
}

test "any steps can be checked, and the notes agree with where the food is" (
  clauses: List<(List<(u8, u8, u8)>, u8)>,
) {
  listed = "豚肉 100g / 玉ねぎ 1個 / 卵 2個 / 砂糖 大さじ2 / サラダ油 適量 / 昆布 / ★酒 / ★塩 / 水 / 【下味】 / 片栗粉 / みりん"
  submission = samples.submission(listed, steps_from(clauses))
  supplied = samples.full_dictionary
  report = check.check(supplied, submission)
  steps = recipe.read(supplied, submission).steps
  first_step_line = listed.count(" / ") + 4
  for note in report.notes {
    written = submission.lines()[note.quote.line - 1].char_list()

    // The yolk and the white are both noted at the egg.
    quoted = note.quote.text.trim_suffix("の卵黄").trim_suffix("の卵白")

    // A question leaves out brackets, and any condition that's in the middle of its wording.
    there = line.text_of(written[note.quote.column - 1..])
    has_condition = there.contains("が出たら") or there.cut_text("。").0.contains("余ったら")
    is_cut = note.kind == :unclear and (there.contains("(") or has_condition)
    expect there.starts_with(quoted) or (is_cut and starts_with_letters_of(there, quoted))
    expect (note.quote.line < first_step_line) == (note.kind is :never_added | :partly_added)
    if note.kind is :set_aside | :not_in_dish {
      // A line that starts with a number may be that step, so the lines can't just be counted.
      step = steps.first_where(
        step => step.passages.any(passage => passage.source.number == note.quote.line)
      ) else panic("the note is in a step")
      expect note.message.contains("step {step.number} ")
    }

    if note.kind is :never_added | :partly_added | :set_aside | :not_in_dish {
      expect note.items.all(item => note.message.contains(report.kitchen.names([item])))
    }

    expect not note.message.contains("takes 0 of")
  }

  is_followed = not report.notes.any(note => note.kind is :unclear | :not_listed)
  for item in report.kitchen.items {
    var total = fraction.of(0)
    for place in item.stock.places() { total = total.plus(item.stock.share_at(place)) }
    expect total.is_one()
    if is_followed {
      is_noted = report.notes.any(
        note => note.kind is :never_added | :partly_added
          and note.message.contains(item.ingredient.quote.text)
      )
      expect is_noted == item.stock.is_at(:unused)
    }
  }
}

fn is_in_store(report: check.Report, item: Int) -> Bool {
  report.kitchen.holders(item).any(id => report.kitchen.stored_at.has(id))
}

test "a closing tip on leftovers adds no note, and hides no food that no step has handled" (
  clauses: List<(List<(u8, u8, u8)>, u8)>,
  tip: (u8, u8),
) {
  listed = "豚肉 100g / 玉ねぎ 1個 / 卵黄 2個 / 砂糖 大さじ2 / 昆布 / ★酒 / ★塩"
  noun = pick(["余ったタレは", "余った玉ねぎは", "余った材料は", "余ったら", "残りは"], tip.0)
  packing = pick(["", "保存容器に入れて", "刻んでラップに包んで"], tip.1)
  steps = "{steps_from(clauses)}。"
  before = checked(listed, steps)
  after = checked(listed, "{steps}{noun}{packing}保存できます。")

  // If a step has stored a part and the tip stores the rest, it's stored whole, and is noted as
  // such.
  is_stored_whole = List
    .filled_by(before.kitchen.items.size, item => item)
    .any(item => { is_in_store(before, item) and not is_in_store(after, item) })

  for note in after.notes.filter(_ => not is_stored_whole) {
    expect before.notes.any(earlier => {
      earlier.quote == note.quote
        or (earlier.kind is :never_added | :partly_added
          and note.items.any(item => earlier.items.has(item)))
    })
  }

  for at, item in before.kitchen.items {
    if item.last_draw is none and item.preparation is none { expect after.kitchen.is_untouched(at) }
  }
}

test "no note says that a step takes none of something" {
  listed = "豚肉 100g / 玉ねぎ 1個 / 砂糖 大さじ2 / ★酒 / ★塩"
  start = each("", "豚肉と玉ねぎを焼く。", "★を混ぜておく。")
  verb = each("加える", "混ぜる", "盛る", "取っておく", "捨てる", "保存する")
  names = [
    "豚肉", "肉", "塩", "★", "★の半量", "残りの★", "塩少々", "塩0g", "材料", "調味料", "それ",
  ]
  for first in names {
    for second in names {
      found = printed(listed, "{start}{first}と{second}を{verb}。")
      expect found.filter(note => note.contains("takes 0 of")) == []
    }
  }
}

test "any text can be checked or is refused" (listed: Text, steps: Text) {
  _ = check.check(samples.full_dictionary, samples.submission(listed, steps)) catch _ { return }
}

test "what a bare portion means doesn't double with each clause" {
  steps = "豚肉を切る。" + "半量大さじ1と☆と下味をつける。".repeat(47)
  found = notes_on(samples.submission("豚肉", steps))
  expect found.size == 47 and found.all(note => note.kind == :undefined_group)
}
