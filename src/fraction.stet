// Exact fractions that aren't negative. They have no size limit, so nothing is ever rounded.
import big { Nat }

pub type Fraction { pub readonly numerator: Nat, pub readonly denominator: Nat }
  claim @denominator.value() > 0

pub spec fn Fraction.top(self) -> Int { @numerator.value() }
pub spec fn Fraction.bottom(self) -> Int { @denominator.value() }

// Whether this fraction has the value top / bottom.
pub spec fn Fraction.is_ratio(self, top: Int, bottom: Int) -> Bool {
  @top() * bottom == top * @bottom()
}

// Returns the fraction in its lowest terms, so that `==` compares values.
pub fn ratio(numerator: Nat, denominator: Nat) -> Fraction {
  require not denominator.is_zero()
  claim result.is_ratio(numerator.value(), denominator.value())

  divisor = numerator.gcd(denominator)
  Fraction {
    numerator: divide_exactly(numerator, divisor),
    denominator: divide_exactly(denominator, divisor),
  }
}

fn divide_exactly(number: Nat, divisor: Nat) -> Nat {
  claim divisor.value() > 0 and result.value() * divisor.value() == number.value()

  division = number.div_rem(divisor) else panic("a common divisor isn't zero")
  if not division.remainder.is_zero() { panic("a common divisor leaves no remainder") }
  division.quotient
}

pub fn of(numerator: u64, denominator: u64 = 1) -> Fraction {
  require denominator > 0
  claim result.is_ratio(numerator, denominator)

  ratio(Nat.from_u64(numerator), Nat.from_u64(denominator))
}

pub fn Fraction.is_zero(self) -> Bool {
  claim result == (@top() == 0)

  @numerator.is_zero()
}

pub fn Fraction.is_one(self) -> Bool {
  claim result == (@top() == @bottom())

  @numerator.compare(@denominator) == 0
}

pub fn Fraction.exceeds(self, other: Fraction) -> Bool {
  claim result == (@top() * other.bottom() > other.top() * @bottom())

  @numerator.mul(other.denominator).compare(other.numerator.mul(@denominator)) > 0
}

pub fn Fraction.plus(self, other: Fraction) -> Fraction {
  claim result.is_ratio(
    @top() * other.bottom() + other.top() * @bottom(),
    @bottom() * other.bottom(),
  )

  ratio(
    @numerator.mul(other.denominator).add(other.numerator.mul(@denominator)),
    @denominator.mul(other.denominator),
  )
}

pub fn Fraction.times(self, other: Fraction) -> Fraction {
  claim result.is_ratio(@top() * other.top(), @bottom() * other.bottom())

  ratio(@numerator.mul(other.numerator), @denominator.mul(other.denominator))
}

pub fn Fraction.over(self, other: Fraction) -> Fraction {
  require not other.is_zero()
  claim result.is_ratio(@top() * other.bottom(), @bottom() * other.top())

  ratio(@numerator.mul(other.denominator), @denominator.mul(other.numerator))
}

// Returns one minus this fraction.
pub fn Fraction.complement(self) -> Fraction {
  require @numerator.compare(@denominator) <= 0
  claim result.is_ratio(@bottom() - @top(), @bottom())

  rest = @denominator.checked_sub(@numerator) else panic("the fraction is at most one")
  ratio(rest, @denominator)
}

// Reads "3", "0.5" or "2/3". Returns none for anything else, and for a zero denominator.
pub fn parse(text: Str) -> Fraction? {
  if text.cut('/') is (top, some(bottom)) {
    denominator = try Nat.parse_decimal(bottom)
    if denominator.is_zero() { return none }
    return ratio(try Nat.parse_decimal(top), denominator)
  }

  if text.cut('.') is (units, some(places)) {
    if units.is_empty() or places.is_empty() { return none }
    return ratio(try Nat.parse_decimal("{units}{places}"), Nat.from_u64(10).pow(places.size))
  }

  ratio(try Nat.parse_decimal(text), Nat.from_u64(1))
}

pub Fraction is Shown {
  fn text(self) -> Text {
    if @denominator.to_u64() == 1 { "{@numerator}" } else { "{@numerator}/{@denominator}" }
  }
}
