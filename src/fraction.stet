// Exact fractions of any size, so that reading a number or converting its unit never rounds.
import big { Integer }

pub type Positive = Int where it > 0

// A fraction isn't kept in its lowest terms, so compare two with `equals` and not with `==`.
pub data Fraction { numerator: Integer, denominator: Integer }
  where not denominator.negative and not denominator.is_zero()

pub spec fn Fraction.top(self) -> Int { @numerator.value() }
pub spec fn Fraction.bottom(self) -> Int { @denominator.value() }

pub fn Fraction.new(numerator: Int, denominator: Positive = 1) -> Fraction {
  claim result.top() == numerator and result.bottom() == denominator

  Fraction { numerator: Integer.from_int(numerator), denominator: Integer.from_int(denominator) }
}

// Reads ASCII digits with an optional decimal point, such as "12" or "0.25".
pub fn Fraction.parse(decimal: Str) -> Fraction? {
  (whole, after_point) = decimal.cut('.')
  places = after_point else ""
  digits = "{whole}{places}"
  numerator = try big.Nat.parse_decimal(digits, max_digits: digits.size)
  Fraction { numerator: numerator.to_integer(), denominator: ten_to_the(places.size) }
}

fn ten_to_the(exponent: Size) -> Integer { Integer.from_int(10).pow(exponent) }

pub fn Fraction.times_ten_to_the(self, exponent: Int) -> Fraction {
  if exponent >= 0 {
    Fraction { ..self, numerator: @numerator.mul(ten_to_the(exponent)) }
  } else {
    Fraction { ..self, denominator: @denominator.mul(ten_to_the(-exponent)) }
  }
}

pub fn Fraction.plus(self, other: Fraction) -> Fraction {
  claim result.top() == @top() * other.bottom() + other.top() * @bottom()
  claim result.bottom() == @bottom() * other.bottom()

  Fraction {
    numerator: @numerator.mul(other.denominator).add(other.numerator.mul(@denominator)),
    denominator: @denominator.mul(other.denominator),
  }
}

pub fn Fraction.minus(self, other: Fraction) -> Fraction {
  claim result.top() == @top() * other.bottom() - other.top() * @bottom()
  claim result.bottom() == @bottom() * other.bottom()

  @plus(other.negated())
}

pub fn Fraction.times(self, other: Fraction) -> Fraction {
  claim result.top() == @top() * other.top() and result.bottom() == @bottom() * other.bottom()

  Fraction {
    numerator: @numerator.mul(other.numerator),
    denominator: @denominator.mul(other.denominator),
  }
}

// Returns none unless the divisor is above zero.
pub fn Fraction.over(self, divisor: Fraction) -> Fraction? {
  if divisor.is_at_most(Fraction(0)) { return none }
  @times(Fraction { numerator: divisor.denominator, denominator: divisor.numerator })
}

pub fn Fraction.negated(self) -> Fraction { Fraction { ..self, numerator: @numerator.neg() } }
pub fn Fraction.abs(self) -> Fraction { Fraction { ..self, numerator: @numerator.abs() } }

pub fn Fraction.is_at_most(self, other: Fraction) -> Bool {
  claim result == (@top() * other.bottom() <= other.top() * @bottom())

  @numerator.mul(other.denominator).compare(other.numerator.mul(@denominator)) <= 0
}

pub fn Fraction.equals(self, other: Fraction) -> Bool {
  claim result == (@top() * other.bottom() == other.top() * @bottom())

  @minus(other).numerator.is_zero()
}

const shown_digits = 4

pub Fraction is Shown {
  // A fraction that no decimal can express ends in an ellipsis.
  fn text(self) -> Text {
    // If the decimal ends at all, it has fewer places than the denominator has bits.
    places = @denominator.magnitude.bit_length() + shown_digits
    scaled = @numerator.mul(ten_to_the(places)).magnitude
    division = scaled.div_rem(@denominator.magnitude) else panic("a denominator isn't zero")
    digits = division.quotient.decimal().pad_start(places + 1, '0')
    (whole, after_point) = (digits[..digits.size - places], digits[digits.size - places..])
    sign = if @numerator.negative { "-" } else { "" }
    if division.remainder.is_zero() {
      return "{sign}{whole}.{after_point}".without_trailing_zeros()
    }

    "{sign}{whole}.{after_point.first_bytes(after_point.skip(0, "0") + shown_digits)}…"
  }
}

test "a fraction is shown exactly if it can be" {
  expect "{Fraction(100)} {Fraction(0)} {Fraction(-1, 64)}" == "100 0 -0.015625"
  expect "{Fraction(4, 3)} {Fraction(1, 300)}" == "1.3333… 0.003333…"
}

test "arithmetic is exact" {
  expect Fraction(1, 10).plus(Fraction(2, 10)).equals(Fraction(3, 10))
  expect Fraction(15).times_ten_to_the(-3).equals(Fraction(3, 200))
  expect Fraction(1).over(Fraction(3)) is some(third) and third.equals(Fraction(2, 6))
  expect Fraction(1).over(Fraction(0)) is none
}

test "a decimal keeps every digit" {
  expect Fraction.parse("2.50") is some(parsed) and parsed.equals(Fraction(5, 2))
  long = "1.{"0".repeat(6000)}1"
  expect Fraction.parse(long) is some(nearly_one) and not nearly_one.equals(Fraction(1))
  expect Fraction.parse(each("", ".", "-1", "1.2.3", "x")) is none
}
