// Exact fractions, and how they're printed.
import big { Nat }
import ./digits
import ./wholes { Whole }

pub data Fraction { numerator: Whole, denominator: Nat } where not denominator.is_zero()

pub spec fn Fraction.is_just(self, numerator: Int, denominator: Int) -> Bool {
  @numerator.value() == numerator and @denominator.value() == denominator
}

pub fn Fraction.of(numerator: Int, denominator: u64) -> Fraction {
  claim result.is_just(numerator, denominator)

  Fraction { numerator: Whole.of(numerator), denominator: Nat.from_u64(denominator) }
}

// A whole number is printed with no denominator.
pub spec fn Fraction.written(self) -> [u8] {
  below = if @denominator.value() == 1 { [] } else { ['/'] + decimal(@denominator.value()) }
  signed_decimal(@numerator.value()) + below + ['\n']
}

pub fn Fraction.line(self) -> List<u8> {
  claim result == @written()

  ending = if @denominator.to_u64() == 1 { "\n" } else { "/{@denominator.decimal()}\n" }
  var text = List<u8>()
  text.reserve_exact(4 * @numerator.size() + ending.size + 2)
  digits.append_signed(edit text, @numerator)
  text.extend(ending)
  text
}

expect Fraction.of(-691, 2730).line() == "-691/2730\n".bytes
expect Fraction.of(0, 1).line() == "0\n".bytes
