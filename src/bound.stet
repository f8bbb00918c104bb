// An upper bound on the size of a Bernoulli number's numerator.
//
// Euler showed that |B(n)| = 2 * zeta(n) * n! / (2 pi)^n for an even n. Since zeta(n) < 2 and
// pi > 333/106, the numerator's magnitude is below
//
//     4 * denominator * n! * (53/333)^n.
//
// That much is taken from the textbooks. The code works this out in whole numbers, and only ever
// rounds up, so that there's no floating-point error to allow for.
import big { Nat }
import ./indexes { EvenIndex, Exponent }

const mantissa_bits = 30

pub spec fn factorial(n: Int) -> Int {
  claim result >= 1

  if n <= 0 { 1 } else { n * factorial(n - 1) }
}

// Whether `number` is more than the bound above.
pub spec fn exceeds_bound(number: Int, index: Int, denominator: Int) -> Bool {
  number * Int(333).power(index) > 4 * denominator * factorial(index) * Int(53).power(index)
}

// Returns a number of bits that's enough for the numerator of B(index).
pub fn numerator_bits(index: EvenIndex, denominator: Nat) -> Size {
  claim exceeds_bound(1 << result, index, denominator.value())

  proof power_of_two_is_shift(denominator.bit_length())
  growth = growth_bits(index)
  proof shift_of_sum(growth, denominator.bit_length())
  proof shift_of_sum(growth + denominator.bit_length(), 2)
  growth + denominator.bit_length() + 2
}

// Returns a number of bits that's enough for four times the numerator of any B(n) up to B(last), if
// it has one of these denominators.
pub fn shared_bits(last: EvenIndex, denominators: [Nat]) -> Size {
  claim every n in 1..last + 1 {
    every denominator in denominators { exceeds_bound(1 << result, n, 4 * denominator.value()) }
  }

  growth = growth_bits(last)
  widest = denominators.map(denominator => denominator.bit_length()).max() else 0
  prove every n in 1..last + 1 {
    every denominator in denominators {
      exceeds_bound(1 << (growth + widest + 4), n, 4 * denominator.value())
    }
  } by {
    width_adds_to_growth(growth, n, denominator, widest)
  }

  growth + widest + 4
}

// Returns a power of two that's at least n! * (53/333)^n for each n up to `last`, as its exponent.
fn growth_bits(last: EvenIndex) -> Size {
  claim every n in 1..last + 1 { covers_growth(result, n) }

  var estimate = UpperEstimate.one()
  for done in 0..last {
    invariant estimate.is_above(exact_growth(done))

    // The exponent never falls, so it still covers the earlier products.
    invariant every n in 1..done + 1 { covers_growth(estimate.exponent, n) }

    next = estimate.grown(done + 1)
    proof stays_above(estimate, next, done + 1, exact_growth(done), exact_growth(done + 1))
    proof exponent_is_above(next, exact_growth(done + 1))
    estimate = next
  }

  estimate.exponent
}

spec fn covers_growth(bits: Int, n: Int) -> Bool {
  bits >= 0 and factorial(n) * Int(53).power(n) <= (1 << bits) * Int(333).power(n)
}

// The coefficient that B(j) makes in the formula for the exponent k is
// B(j) * k! / (j! * (k + 1 - j)!). So its magnitude is below
//
//     4 * (53/333)^j * k! / (k + 1 - j)!.
//
// This says whether `number` is at least `scale` times that.
pub spec fn covers_coefficient(number: Int, k: Int, j: Int, scale: Int) -> Bool {
  number * (Int(333).power(j) * factorial(k + 1 - j))
    >= 4 * scale * (Int(53).power(j) * factorial(k))
}

// Returns a number of bits that's enough for each coefficient, for j = 2, 4 and so on to k.
pub fn coefficient_bits(k: Exponent) -> List<Size> {
  claim result.size == k / 2
  claim every i, bits in result { covers_coefficient(1 << bits, k, 2 * i + 2, 1) }

  var found = List<Size>(), estimate = UpperEstimate.one()
  for j in 1..k + 1 {
    invariant estimate.is_above(exact_falling(k, j - 1))

    factor = if j == 1 { 1 } else { k + 2 - j }
    next = estimate.grown(factor)
    proof stays_above(estimate, next, factor, exact_falling(k, j - 1), exact_falling(k, j))
    proof exponent_is_above(next, exact_falling(k, j))
    prove covers_coefficient(1 << (next.exponent + 2), k, j, 1)
    estimate = next
    if j % 2 == 0 { found.push(estimate.exponent + 2) }
  }

  found
}

// This is mantissa * 2^(exponent - mantissa_bits), for the leading bits of a product. It's only
// ever rounded up.
type UpperEstimate { mantissa: Int, exponent: Size } where 0 < mantissa <= 1 << mantissa_bits

fn UpperEstimate.one() -> UpperEstimate {
  UpperEstimate { mantissa: 1 << mantissa_bits, exponent: 0 }
}

// Multiplies by factor * 53/333.
inline fn UpperEstimate.grown(self, factor: Size) -> UpperEstimate {
  require factor > 0
  claim result.scaled() * 333 >= @scaled() * 53 * factor and result.exponent >= @exponent

  product = (@mantissa * 53 * factor).ceil_div(333)
  excess = max(product.bit_width() - mantissa_bits, 0)
  proof shift_of_sum(@exponent, excess)
  UpperEstimate { mantissa: ((product - 1) >> excess) + 1, exponent: @exponent + excess }
}

// This is the estimate times 2^mantissa_bits, which is a whole number.
spec fn UpperEstimate.scaled(self) -> Int { @mantissa * (1 << @exponent) }

spec fn UpperEstimate.is_above(self, exact: Ratio) -> Bool {
  exact.above * (1 << mantissa_bits) <= @scaled() * exact.below
}

spec data Ratio { above: Int, below: Int }

// This is n! * (53/333)^n.
spec fn exact_growth(n: Int) -> Ratio {
  Ratio { above: factorial(n) * Int(53).power(n), below: Int(333).power(n) }
}

// This is (53/333)^j * k! / (k + 1 - j)!, or 1 if j is 0.
spec fn exact_falling(k: Int, j: Int) -> Ratio {
  Ratio {
    above: Int(53).power(j) * factorial(k),
    below: Int(333).power(j) * factorial(min(k + 1 - j, k)),
  }
}

// If an estimate and an exact product both grow by factor * 53/333, the estimate is still above.
proof fn stays_above(
  estimate: UpperEstimate,
  next: UpperEstimate,
  factor: Int,
  exact: Ratio,
  next_exact: Ratio,
) {
  require factor >= 0, exact.below > 0, next_exact.below > 0, estimate.is_above(exact)
  require next.scaled() * 333 >= estimate.scaled() * 53 * factor
  require next_exact.above * exact.below * 333 == exact.above * next_exact.below * 53 * factor
  claim next.is_above(next_exact)

  (was, now, one) = (estimate.scaled(), next.scaled(), 1 << mantissa_bits)
  mul_monotonic(exact.above * one, was * exact.below, next_exact.below * 53 * factor)
  mul_monotonic(was * 53 * factor, now * 333, exact.below * next_exact.below)
}

proof fn exponent_is_above(estimate: UpperEstimate, exact: Ratio) {
  require exact.below > 0, estimate.is_above(exact)
  claim exact.above <= (1 << estimate.exponent) * exact.below
}

proof fn width_adds_to_growth(growth: Int, n: Int, denominator: Nat, width: Int) {
  require n >= 0, covers_growth(growth, n), denominator.bit_length() <= width
  claim exceeds_bound(1 << (growth + width + 4), n, 4 * denominator.value())

  power_of_two_is_shift(denominator.bit_length())
  shift_of_sum(denominator.bit_length(), width - denominator.bit_length())
  shift_of_sum(growth, width)
}

proof fn power_of_two_is_shift(n: Int) {
  require n >= 0
  claim big.power(2, n) == 1 << n

  if n > 0 { power_of_two_is_shift(n - 1) }
}

pub proof fn more_covers(number: Int, more: Int, k: Int, j: Int, scale: Int) {
  require number <= more, covers_coefficient(number, k, j, scale)
  claim covers_coefficient(more, k, j, scale)
}

pub proof fn covers_in_proportion(number: Int, k: Int, j: Int, scale: Int, more: Int) {
  require scale >= 0, covers_coefficient(number, k, j, 1), number * scale <= more
  claim covers_coefficient(more, k, j, scale)

  more_covers(number * scale, more, k, j, scale)
}
