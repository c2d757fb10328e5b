expect of(2, 6) == of(1, 3)
expect "{of(1, 3).plus(of(1, 6))}" == "1/2"
expect "{of(0, 7)}" == "0"
expect of(1, 3).complement() == of(2, 3)
expect of(1, 3).over(of(2, 3)) == of(1, 2)

test "numbers are read exactly" {
  expect parse("0.1") == of(1, 10)
  expect parse("2/4") == of(1, 2)
  expect parse("12") == of(12)
  expect parse(each("", "1/0", "1.", ".5", "-1", "1/2/3", "1.2.3", "a")) is none
}

test "halving a hundred times loses nothing" {
  var left = of(1), used = of(0)
  for _ in 0..100 {
    left = left.times(of(1, 2))
    used = used.plus(left)
  }

  expect "{left}" == "1/1267650600228229401496703205376"
  expect used.plus(left).is_one()
}
