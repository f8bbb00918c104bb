// A slow way to find Bernoulli numbers, for tests to compare with. It shares nothing with the
// program: it uses no primes, and reduces the fraction by a greatest common divisor.
import big { Integer, Nat }

// No limb may be further than this from 0.
pub const max_limb = 5_100

pub data Ratio { numerator: Integer, denominator: Nat }

// Returns B(0) to B(last), from the rule that the sum of C(n+1, k) * B(k) for k from 0 to n is 0.
pub fn numbers_up_to(last: Size) -> List<Ratio> {
  // Every denominator divides (last + 1)!, so the numbers are whole when they're multiplied by it.
  var scale = Integer.from_int(1)
  for factor in 1..=last + 1 { scale = scale.mul_int(factor) }

  var scaled: List<Integer> = [scale]
  for n in 1..=last {
    var total = Integer.from_int(0), binomial = Integer.from_int(1)
    for k, earlier in scaled {
      total = total.add(binomial.mul(earlier))
      binomial = divided(binomial.mul_int(n + 1 - k), Integer.from_int(k + 1))
    }

    scaled.push(divided(total.neg(), binomial))
  }

  scaled.map(whole => {
    common = whole.magnitude.gcd(scale.magnitude).to_integer()
    Ratio { numerator: divided(whole, common), denominator: divided(scale, common).magnitude }
  })
}

// Returns the coefficients that B(2), B(4) and so on make in the formula for the exponent k, from
// `numbers_up_to(k)` or more. They're C(k + 1, j) / (k + 1) * B(j).
pub fn coefficients(k: Size, numbers: [Ratio]) -> List<Ratio> {
  var found = List<Ratio>(), binomial = Integer.from_int(1)
  for j in 1..=k {
    binomial = divided(binomial.mul_int(k + 2 - j), Integer.from_int(j))
    if j % 2 == 1 { continue }
    above = numbers[j].numerator.mul(binomial)
    below = numbers[j].denominator.to_integer().mul_int(k + 1)
    common = above.magnitude.gcd(below.magnitude).to_integer()
    found.push(Ratio {
      numerator: divided(above, common),
      denominator: divided(below, common).magnitude,
    })
  }

  found
}

fn divided(number: Integer, divisor: Integer) -> Integer {
  division = number.div_rem_truncated(divisor) else panic("the divisor isn't 0")
  expect division.remainder.is_zero()
  division.quotient
}

pub fn remainder(number: Nat, divisor: Size) -> Int {
  division = number.div_rem(Nat.from_u64(u64(divisor))) else panic("the divisor isn't 0")
  division.remainder.to_integer().to_int() else panic("a remainder is below its divisor")
}

// Returns the remainder of the numerator, with its sign, from 0 to the divisor - 1.
pub fn Ratio.numerator_remainder(self, divisor: Size) -> Int {
  sign = if @numerator.negative { -1 } else { 1 }
  (sign * remainder(@numerator.magnitude, divisor)).floor_mod(divisor)
}

// Whether `found` is this fraction modulo a prime, by the definition: the prime divides the
// numerator less `found` times the denominator.
pub fn Ratio.has_remainder(self, found: Int, prime: Size) -> Bool {
  0 <= found < prime
    and (@numerator_remainder(prime) - found * remainder(@denominator, prime)) % prime == 0
}

test "the plain method finds B(12)" {
  expect numbers_up_to(12)[12]
    == Ratio { numerator: Integer.from_int(-691), denominator: Nat.from_u64(2730) }
}

// Returns the value of some digits in base 10,000, with the lowest first.
pub fn value_of(limbs: [i16]) -> Integer {
  var total = Integer.from_int(0)
  for limb in reverse limbs { total = total.mul_int(10_000).add_int(limb) }
  total
}
