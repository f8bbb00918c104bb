// The remainder of a Bernoulli number's numerator modulo one prime.
//
// Voronoi's congruence, with the multiplier 2, says that if B(n) = N/D for an even n, then
//
//     (2^n - 1) * N = n * D * (1^(n-1) + 3^(n-1) + … + (p-2)^(n-1))   modulo any odd prime p.
//
// The sum is taken along chains of halvings, an idea from David Harvey's "A multimodular algorithm
// for computing Bernoulli numbers" (2010).
import big { Nat }
import ./halving { Chains }
import ./indexes { EvenIndex }
import ./modular { Divisor, Modulus, Word }
import ./primes

// The congruence says nothing about N if the prime divides 2^n - 1. By Fermat's little theorem,
// that includes every odd prime that divides D.
pub spec fn suitable(index: Int, prime: Int) -> Bool {
  prime % 2 == 1 and Int(2).power(index) % prime != 1
}

pub fn is_suitable(index: EvenIndex, prime: Divisor) -> Bool {
  claim result == suitable(index, prime)

  prime % 2 == 1 and Modulus(prime).power(2, index) != 1
}

// Returns the remainder of the numerator's magnitude. `denominator` is that of B(index).
pub fn numerator_remainder(index: EvenIndex, denominator: Nat, prime: Divisor) -> Word {
  proved require suitable(index, prime)

  modulus = Modulus(prime)
  scale = modulus.multiply(index, modulus.reduce_limbs(denominator.limbs))
  right_side = modulus.multiply(scale, odd_power_sum(modulus, (index - 1) % (prime - 1)))
  remainder = modulus.divide(right_side, modulus.power(2, index) - 1)
  if indexes.is_negative(index) { modulus.negate(remainder) } else { remainder }
}

// Returns the sum of the powers of the odd numbers below a prime.
//
// Just one of y and p - y is odd, and their odd powers are opposites. So it's enough to visit
// either one of each such pair, and to subtract its power if it's even. The pairs form a cyclic
// group, which halving divides into cycles of equal length.
fn odd_power_sum(modulus: Modulus, exponent: Size) -> Word {
  require exponent % 2 == 1

  pair_count = modulus.value / 2
  length = cycle_length(modulus)
  cycle_count = pair_count / length
  step = cycle_generator(modulus, cycle_count)
  chains = Chains(modulus, exponent)

  var total: Word = 0, start: Word = 1
  for _ in 0..cycle_count {
    total = modulus.add(total, chains.sum(start, length))
    start = modulus.multiply(start, step)
  }

  total
}

// Returns how many halvings it takes to come back to the same pair.
fn cycle_length(modulus: Modulus) -> Word {
  var length = modulus.value / 2
  for factor in primes.prime_factors(length) {
    while length % factor == 0 and power_is_one_or_minus_one(modulus, 2, length / factor) {
      length /= factor
    }
  }

  length
}

// Returns a number whose first `cycle_count` powers are all in different cycles.
fn cycle_generator(modulus: Modulus, cycle_count: Word) -> Word {
  pair_count = modulus.value / 2
  factors = primes.prime_factors(cycle_count)
  for base in 1..modulus.value {
    if not factors.any(factor => power_is_one_or_minus_one(modulus, base, pair_count / factor)) {
      return base
    }
  }

  panic("every prime has a primitive root")
}

fn power_is_one_or_minus_one(modulus: Modulus, base: Word, exponent: Size) -> Bool {
  power = modulus.power(base, exponent)
  power == 1 or power == modulus.value - 1
}
