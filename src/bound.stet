// An upper bound on the size of a Bernoulli number's numerator.
//
// Euler showed that |B(n)| = 2 * zeta(n) * n! / (2 pi)^n for an even n. Since zeta(n) < 2 and
// pi > 333/106, the numerator's magnitude is below
//
//     4 * denominator * n! * (53/333)^n.
//
// That much is taken from the textbooks. The code works this out in whole numbers, and only ever
// rounds up, so that there's no floating-point error to allow for.
import big { Nat }
import ./indexes { EvenIndex, Exponent }

const mantissa_bits = 30

pub spec fn factorial(n: Int) -> Int {
  claim result >= 1

  if n <= 0 { 1 } else { n * factorial(n - 1) }
}

// Whether `number` is more than the bound above.
pub spec fn exceeds_bound(number: Int, index: Int, denominator: Int) -> Bool {
  number * Int(333).power(index) > 4 * denominator * factorial(index) * Int(53).power(index)
}

// Returns a number of bits that's enough for the numerator of B(index).
pub fn numerator_bits(index: EvenIndex, denominator: Nat) -> Size {
  claim exceeds_bound(1 << result, index, denominator.value())

  proof power_of_two_is_shift(denominator.bit_length())
  growth = growth_bits(index)
  proof shift_of_sum(growth, denominator.bit_length())
  proof shift_of_sum(growth + denominator.bit_length(), 2)
  growth + denominator.bit_length() + 2
}

// Returns a number of bits that's enough for four times the numerator of any B(n) up to B(last), if
// it has one of these denominators.
pub fn shared_bits(last: EvenIndex, denominators: [Nat]) -> Size {
  claim every n in 1..last + 1 {
    every denominator in denominators { exceeds_bound(1 << result, n, 4 * denominator.value()) }
  }

  growth = growth_bits(last)
  widest = denominators.map(denominator => denominator.bit_length()).max() else 0
  prove every n in 1..last + 1 {
    every denominator in denominators {
      exceeds_bound(1 << (growth + widest + 4), n, 4 * denominator.value())
    }
  } by {
    width_adds_to_growth(growth, n, denominator, widest)
  }

  growth + widest + 4
}

// Returns a power of two that's at least n! * (53/333)^n for each n up to `last`, as its exponent.
fn growth_bits(last: EvenIndex) -> Size {
  claim every n in 1..last + 1 { covers_growth(result, n) }

  var mantissa = 1 << mantissa_bits, exponent = 0
  for done in 0..last {
    invariant 0 < mantissa <= 1 << mantissa_bits and exponent >= 0

    // The product so far is at most mantissa * 2^(exponent - mantissa_bits).
    invariant is_above_growth(mantissa, exponent, done)

    // The exponent never falls, so it still covers the earlier products.
    invariant every n in 1..done + 1 { covers_growth(exponent, n) }

    product = (mantissa * 53 * (done + 1)).ceil_div(333)
    excess = max(product.bit_width() - mantissa_bits, 0)
    rounded = ((product - 1) >> excess) + 1
    proof rounding_up_stays_above(mantissa, exponent, done, rounded, excess)
    (mantissa, exponent) = (rounded, exponent + excess)
    proof exponent_covers_growth(mantissa, exponent, done + 1)
  }

  exponent
}

spec fn covers_growth(bits: Int, n: Int) -> Bool {
  bits >= 0 and factorial(n) * Int(53).power(n) <= (1 << bits) * Int(333).power(n)
}

// The coefficient that B(j) makes in the formula for the exponent k is
// B(j) * k! / (j! * (k + 1 - j)!). So its magnitude is below
//
//     4 * (53/333)^j * k! / (k + 1 - j)!.
//
// This says whether `number` is at least `scale` times that.
pub spec fn covers_coefficient(number: Int, k: Int, j: Int, scale: Int) -> Bool {
  number * (Int(333).power(j) * factorial(k + 1 - j))
    >= 4 * scale * (Int(53).power(j) * factorial(k))
}

// Returns a number of bits that's enough for each coefficient, for j = 2, 4 and so on to k.
pub fn coefficient_bits(k: Exponent) -> List<Size> {
  claim result.size == k / 2
  claim every i, bits in result { covers_coefficient(1 << bits, k, 2 * i + 2, 1) }

  var found = List<Size>(), mantissa = 1 << mantissa_bits, exponent = 0
  for j in 1..k + 1 {
    invariant 0 < mantissa <= 1 << mantissa_bits and exponent >= 0

    // The bound for j - 1 is never rounded down.
    invariant is_above_falling(mantissa, exponent, k, j - 1)

    product = (mantissa * 53 * if j == 1 { 1 } else { k + 2 - j }).ceil_div(333)
    excess = max(product.bit_width() - mantissa_bits, 0)
    rounded = ((product - 1) >> excess) + 1
    proof falling_stays_below(mantissa, exponent, k, j, rounded, excess)
    (mantissa, exponent) = (rounded, exponent + excess)
    proof exponent_covers_coefficient(mantissa, exponent, k, j)
    if j % 2 == 0 { found.push(exponent + 2) }
  }

  found
}

// Whether mantissa * 2^(exponent - mantissa_bits) is at least above/below.
spec fn is_above(mantissa: Int, exponent: Int, above: Int, below: Int) -> Bool {
  exponent >= 0 and above * (1 << mantissa_bits) <= mantissa * ((1 << exponent) * below)
}

spec fn is_above_growth(mantissa: Int, exponent: Int, n: Int) -> Bool {
  is_above(mantissa, exponent, factorial(n) * Int(53).power(n), Int(333).power(n))
}

spec fn is_above_falling(mantissa: Int, exponent: Int, k: Int, j: Int) -> Bool {
  is_above(
    mantissa,
    exponent,
    Int(53).power(j) * factorial(k),
    Int(333).power(j) * factorial(min(k + 1 - j, k)),
  )
}

proof fn rounding_up_stays_above(mantissa: Int, exponent: Int, n: Int, rounded: Int, excess: Int) {
  require n >= 0, excess >= 0, is_above_growth(mantissa, exponent, n)
  require mantissa * 53 * (n + 1) <= rounded * (1 << excess) * 333
  claim is_above_growth(rounded, exponent + excess, n + 1)

  shift_of_sum(exponent, excess)
  growth = factorial(n) * Int(53).power(n) * (1 << mantissa_bits)
  scale = (1 << exponent) * Int(333).power(n)
  prove growth * (53 * (n + 1)) <= mantissa * scale * (53 * (n + 1))
}

proof fn exponent_covers_growth(mantissa: Int, exponent: Int, n: Int) {
  require n >= 0, mantissa <= 1 << mantissa_bits, is_above_growth(mantissa, exponent, n)
  claim covers_growth(exponent, n)
}

proof fn width_adds_to_growth(growth: Int, n: Int, denominator: Nat, width: Int) {
  require n >= 0, covers_growth(growth, n), denominator.bit_length() <= width
  claim exceeds_bound(1 << (growth + width + 4), n, 4 * denominator.value())

  power_of_two_is_shift(denominator.bit_length())
  shift_of_sum(denominator.bit_length(), width - denominator.bit_length())
  shift_of_sum(growth, width)
}

proof fn falling_stays_below(
  mantissa: Int,
  exponent: Int,
  k: Int,
  j: Int,
  rounded: Int,
  excess: Int,
) {
  spec factor = if j == 1 { 1 } else { k + 2 - j }

  require 1 <= j <= k, excess >= 0, is_above_falling(mantissa, exponent, k, j - 1)
  require mantissa * 53 * factor <= rounded * (1 << excess) * 333

  claim is_above_falling(rounded, exponent + excess, k, j)

  shift_of_sum(exponent, excess)
  prove factorial(min(k + 2 - j, k)) == factor * factorial(k + 1 - j)
  scale = (1 << exponent) * Int(333).power(j - 1) * factorial(k + 1 - j)
  mul_monotonic(mantissa * 53 * factor, rounded * (1 << excess) * 333, scale)
  prove Int(53).power(j) * factorial(k) * (1 << mantissa_bits)
    <= rounded * (1 << excess) * 333 * scale
}

proof fn exponent_covers_coefficient(mantissa: Int, exponent: Int, k: Int, j: Int) {
  require 1 <= j <= k, mantissa <= 1 << mantissa_bits, is_above_falling(mantissa, exponent, k, j)
  claim covers_coefficient(1 << (exponent + 2), k, j, 1)
}

proof fn power_of_two_is_shift(n: Int) {
  require n >= 0
  claim big.power(2, n) == 1 << n

  if n > 0 { power_of_two_is_shift(n - 1) }
}

pub proof fn more_covers(number: Int, more: Int, k: Int, j: Int, scale: Int) {
  require number <= more, covers_coefficient(number, k, j, scale)
  claim covers_coefficient(more, k, j, scale)
}

pub proof fn covers_in_proportion(number: Int, k: Int, j: Int, scale: Int, more: Int) {
  require scale >= 0, covers_coefficient(number, k, j, 1), number * scale <= more
  claim covers_coefficient(more, k, j, scale)

  more_covers(number * scale, more, k, j, scale)
}
