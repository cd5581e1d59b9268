// Exact fractions of any size, which is how the library reports points.
import big { Nat }

// A fraction that's 0 or more. It's kept in lowest terms, so `==` compares values.
pub type Fraction { pub readonly numerator: Nat, pub readonly denominator: Nat }
  claim @denominator.value() > 0

pub Fraction is Equal

pub fn Fraction.new(numerator: Nat, denominator: Nat) -> Fraction {
  require not denominator.is_zero()
  claim result.numerator.value() * denominator.value()
    == numerator.value() * result.denominator.value()

  common = numerator.gcd(denominator)
  Fraction {
    numerator: divide_exactly(numerator, common),
    denominator: divide_exactly(denominator, common),
  }
}

// Divides by a number that's known to leave no remainder, and panics rather than round.
pub fn divide_exactly(dividend: Nat, divisor: Nat) -> Nat {
  claim result.value() * divisor.value() == dividend.value()

  division = dividend.div_rem(divisor) else panic("the divisor isn't zero")
  if not division.remainder.is_zero() { panic("the division leaves no remainder") }
  division.quotient
}

// Returns -1, 0 or 1, as this is less than, equal to or greater than `other`.
pub fn Fraction.compare(self, other: Fraction) -> Int {
  claim (result >= 0) == @is_at_least(other), (result <= 0) == other.is_at_least(self)

  @numerator.mul(other.denominator).compare(other.numerator.mul(@denominator))
}

pub spec fn Fraction.is_at_least(self, other: Fraction) -> Bool {
  @numerator.value() * other.denominator.value() >= other.numerator.value() * @denominator.value()
}

// Returns the fraction with two decimal places, as in "33.33".
pub fn Fraction.rounded(self, rounding: Round) -> Text {
  hundredths = @numerator.to_integer().mul_int(100).div_rounded(@denominator.to_integer(), rounding)
    else panic("a denominator isn't zero")
  digits = hundredths.decimal().pad_start(3, '0')
  "{digits[..digits.size - 2]}.{digits[digits.size - 2..]}"
}

// A fraction prints exactly, as in "33 1/3".
pub Fraction is Shown {
  fn text(self) -> Text {
    parts = @numerator.div_rem(@denominator) else panic("a denominator isn't zero")
    if parts.remainder.is_zero() { return parts.quotient.decimal() }
    rest = "{parts.remainder}/{@denominator}"
    if parts.quotient.is_zero() { rest } else { "{parts.quotient} {rest}" }
  }
}
