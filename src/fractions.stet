// Exact fractions, and how they're printed.
import big { Integer, Nat }

pub data Fraction { numerator: Integer, denominator: Nat } where not denominator.is_zero()

pub fn Fraction.of(numerator: Int, denominator: u64) -> Fraction {
  Fraction { numerator: Integer.from_int(numerator), denominator: Nat.from_u64(denominator) }
}

// Returns this fraction times `above / below`, in lowest terms.
pub fn Fraction.scaled(self, above: Nat, below: Nat) -> Fraction {
  require not below.is_zero()

  magnitude = @numerator.magnitude.mul(above)
  denominator = @denominator.mul(below)
  common = magnitude.gcd(denominator)
  Fraction {
    numerator: Integer.from_sign_and_magnitude(
      @numerator.negative,
      exact_quotient(magnitude, common),
    ),
    denominator: exact_quotient(denominator, common),
  }
}

// Divides a number by one of its factors.
pub fn exact_quotient(number: Nat, factor: Nat) -> Nat {
  claim result.value() * factor.value() == number.value()

  division = number.div_rem(factor) else panic("a factor isn't 0")
  if not division.remainder.is_zero() { panic("a division that should be exact left a remainder") }
  division.quotient
}

// A whole number is printed with no denominator.
pub fn Fraction.decimal(self) -> Text {
  digits = @numerator.decimal()
  if @denominator.to_u64() == 1 { digits } else { "{digits}/{@denominator}" }
}

expect Fraction.of(-691, 2730).decimal() == "-691/2730"
expect Fraction.of(0, 1).decimal() == "0"
expect Fraction.of(-1, 30).scaled(Nat.from_u64(35), Nat.from_u64(14)) == Fraction.of(-1, 12)
