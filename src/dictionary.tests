import ./samples

fn error_in(text: Str) -> Error? {
  _ = parse(text) catch e { return e }
  none
}

test "aliases share a main name, however they're typed" {
  dictionary = parse("[seasonings]\nしょうゆ　醤油 ｼｮｳﾕ  # soy sauce\n")
  expect dictionary.food_named(each("しょうゆ", "醤油", "ショウユ")) == "しょうゆ"
  expect dictionary.kinds["しょうゆ"] == :seasoning
  expect dictionary.food_named("SOY") is none
}

test "a verb is known in all of its forms" {
  dictionary = parse("[actions]\ndiscard: 捨てる")
  expect dictionary.words["捨てずに"]
    == :verb(Verb { word: "捨てる", action: :discard, form: :negative })
}

test "a verb that's written out wins over another verb's form" {
  dictionary = parse(
    "[actions]\n{each("prepare: 取る\nset_aside: 取っておく", "set_aside: 取っておく\nprepare: 取る")}"
  )
  expect dictionary.words["取っておき"]
    == :verb(Verb { word: "取っておく", action: :set_aside, form: :stem })
}

test "a unit can be defined by another" {
  dictionary = parse("[units]\nml cc\n小さじ: 5 cc\n大さじ: 3 小さじ")
  expect dictionary.units["大さじ"] == Unit { base: "ML", size: fraction.of(15) }
}

test "a mistake is reported with its line" {
  (text, message) = each(
    ("\n塩", "expected a [section]"),
    ("\n[spices]", "there's no section [spices]"),
    ("[actions]\nfry: 揚げる", "there's no action fry"),
    ("[actions]\n揚げる", "expected a colon"),
    ("[actions]\ncook:", "expected words on both sides of the colon"),
    ("[foods]\n卵: 玉子", "this section's entries have no colon"),
    ("[families]\n肉: 豚肉", "豚肉 isn't a food above"),
    ("[portions]\n3/2: 多め", "a portion can't be more than 1"),
    ("[portions]\n1/0: 半量", "expected a number above zero, and found 1/0"),
    ("[units]\n大さじ: 15 cc", "CC isn't a unit above"),
  )
  expect error_in(text) == Error { line_number: 2, message }
}

test "a word can't have two meanings" {
  text = each("[foods]\n卵 玉\n玉ねぎ 玉", "[actions]\nadd: 戻す\nprepare: 戻す", "[foods]\n卵\n卵")
  expect parse(text) fails Error { line_number: 3, .. }
}

expect samples.full_dictionary.food_named("玉葱") == "玉ねぎ"
