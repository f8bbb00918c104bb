// Exact fractions, and how they're printed.
import big { Integer, Nat }

pub data Fraction { numerator: Integer, denominator: Nat } where not denominator.is_zero()

pub fn Fraction.of(numerator: Int, denominator: u64) -> Fraction {
  Fraction { numerator: Integer.from_int(numerator), denominator: Nat.from_u64(denominator) }
}

// A whole number is printed with no denominator.
pub fn Fraction.decimal(self) -> Text {
  digits = @numerator.decimal()
  if @denominator.to_u64() == 1 { digits } else { "{digits}/{@denominator}" }
}

expect Fraction.of(-691, 2730).decimal() == "-691/2730"
expect Fraction.of(0, 1).decimal() == "0"
