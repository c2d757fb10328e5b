// Numbers and their units, as they're written in an ingredient list or a step.
import ./dictionary { Dictionary, Unit }
import ./fraction { Fraction }
import ./line { text_of }

pub data Measure { base: Text, size: Fraction }

pub type Quantity =
  | measure(Measure)  // 大さじ1と1/2, 200g
  | rough             // 2〜3個, 大さじ1強
  | share(Fraction)   // 1/3, 3分の1
  | number(Int)       // 2, which may be a step
  | other             // 5分, 1cm

// Something that was read, and the position just after it.
pub data Found<T> { value: T, end: Int }

data Number { value: Fraction, is_whole: Bool, is_range: Bool = false }

pub fn read_quantity(dictionary: Dictionary, chars: [Char], at: Int) -> Found<Quantity>? {
  // A spoon or a cup comes before its number.
  if read_unit(dictionary, chars, at) is some(unit) and unit.value.base is not none {
    number = try read_range(chars, unit.end)
    return with_unit(number.value, unit.value, chars, number.end)
  }

  range = try read_range(chars, at)
  if read_unit(dictionary, chars, range.end) is some(unit) {
    return with_unit(range.value, unit.value, chars, unit.end)
  }

  // With no unit, "1、2" is two steps.
  number = try read_number(chars, at)
  size = number.value.value
  if number.value.is_whole {
    whole = "{size}".to_int() else return Found { value: :other, end: number.end }
    return Found { value: :number(whole), end: number.end }
  }

  if size.is_zero() { return Found { value: :other, end: number.end } }
  Found {
    value: :share(size),
    end: skip(chars, number.end, "量") else skip(chars, number.end, "の量") else number.end,
  }
}

fn with_unit(number: Number, unit: Unit, chars: [Char], end: Int) -> Found<Quantity> {
  base = unit.base else return Found { value: :other, end }
  half_end = if skip(chars, end, "半分") is none { skip(chars, end, "半") } else { none }
  count = if half_end is none { number.value } else { number.value.plus(fraction.of(1, 2)) }

  // 強 and 弱 mean a little more or less, unless they're about the heat.
  if chars.get(end) is some('強' | '弱') and chars.get(end + 1) != '火' {
    return Found { value: :rough, end: end + 1 }
  }

  if number.is_range or count.is_zero() { return Found { value: :rough, end } }
  Found { value: :measure(Measure { base, size: count.times(unit.size) }), end: half_end else end }
}

fn read_unit(dictionary: Dictionary, chars: [Char], at: Int) -> Found<Unit>? {
  for end in reverse at + 1..min(chars.size, at + dictionary.longest_word) + 1 {
    if dictionary.units.get(text_of(chars[at..end])) is some(unit) {
      return Found { value: unit, end }
    }
  }

  none
}

// Reads a number, a mixed number such as 1と1/2, or a range such as 2~3.
fn read_range(chars: [Char], at: Int) -> Found<Number>? {
  first = try read_number(chars, at)
  second = read_number(chars, first.end + 1) else return first
  match chars[first.end] {
    '~' | '-' | '、' => Found { value: Number { ..second.value, is_range: true }, end: second.end }
    'と' | '・' | ' ' | '+' if first.value.is_whole and not second.value.is_whole => Found {
      value: Number { value: first.value.value.plus(second.value.value), is_whole: false },
      end: second.end,
    }
    else => first
  }
}

// Reads 3, 0.5, 2/3 or 3分の2.
fn read_number(chars: [Char], at: Int) -> Found<Number>? {
  first_end = try skip_digits(chars, at)
  first = text_of(chars[at..first_end])
  for link in ["/", ".", "分の"] {
    start = skip(chars, first_end, link) else continue
    end = skip_digits(chars, start) else continue
    second = text_of(chars[start..end])
    written = if link == "分の" { "{second}/{first}" } else { "{first}{link}{second}" }
    return Found { value: Number { value: try fraction.parse(written), is_whole: false }, end }
  }

  Found { value: Number { value: try fraction.parse(first), is_whole: true }, end: first_end }
}

// Returns where the digits at this position end, or none if there are none.
pub fn skip_digits(chars: [Char], at: Int) -> Int? {
  var end = at
  while chars.get(end) is some('0'..='9') { end += 1 }
  if end > at { end } else { none }
}

// Returns the position after `word`, if that's what is at this position.
pub fn skip(chars: [Char], at: Int, word: Str) -> Int? {
  var end = at
  for c in word.chars {
    if chars.get(end) != c { return none }
    end += 1
  }

  end
}
