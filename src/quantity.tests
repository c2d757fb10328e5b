import ./samples

// Returns the quantity at the start of the text, and what's left.
fn read_start(text: Str) -> (Quantity, Text)? {
  chars = line.Line.new(1, text).chars
  found = try read_quantity(samples.full_dictionary, chars, 0)
  (found.value, text_of(chars[found.end..]))
}

fn measure(base: Str, numerator: u64, denominator: u64 = 1) -> Quantity {
  :measure(Measure { base, size: fraction.of(numerator, denominator) })
}

test "a measure is converted to its base unit" {
  expect read_start("大さじ1と1/2を") == (measure("ML", 45, 2), "を")
  expect read_start("小さじ½") == (measure("ML", 5, 2), "")
  expect read_start("０．５ｋｇ") == (measure("G", 500), "")
  expect read_start("1個半") == (measure("個", 3, 2), "")
  expect read_start("1/2カップ") == (measure("ML", 100), "")
}

test "a fraction with no unit is a share" {
  expect read_start(each("2/3を", "3分の2を", "2/3量を", "2/3の量を"))
    == (Quantity.share(fraction.of(2, 3)), "を")
}

test "other numbers don't give an exact amount" {
  expect read_start(each("2〜3個", "大さじ1強", "0g")) == (Quantity.rough, "")
  expect read_start(each("2、3分煮る", "180℃煮る", "0/2煮る")) == (Quantity.other, "煮る")
  expect read_start("1、2を") == (Quantity.number(1), "、2を")
  expect read_start("1と2を") == (Quantity.number(1), "と2を")
  expect read_start(each("1/0", "大さじ", "")) is none
}
