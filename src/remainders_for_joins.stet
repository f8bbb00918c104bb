// The remainder of a Bernoulli number's numerator modulo each prime that's joined, or a spare.
//
// Voronoi's congruence, with the multiplier 2, says that if B(n) = N/D for an even n, then
//
//     (2^n - 1) * N = n * D * (1^(n-1) + 3^(n-1) + … + (p-2)^(n-1))   modulo any odd prime p.
//
// The sum is taken along chains of halvings, an idea from David Harvey's "A multimodular algorithm
// for computing Bernoulli numbers" (2010).
import big { Nat }
import ./cycles
import ./diagonals
import ./halving { Chains }
import ./indexes { EvenIndex }
import ./modular { Divisor, Modulus, Prime, Word }
import ./rows

// This many primes are set up together.
const batch_size = 128

// The congruence says nothing about N if the prime divides 2^n - 1. By Fermat's little theorem,
// that includes every odd prime that divides D.
pub spec fn suitable(index: Int, prime: Int) -> Bool {
  prime % 2 == 1 and Int(2).power(index) % prime != 1
}

pub fn is_suitable(index: EvenIndex, prime: Divisor) -> Bool {
  claim result == suitable(index, prime)

  prime % 2 == 1 and Modulus(prime).power(2, index) != 1
}

// Returns the candidates that are suitable, in the same order.
pub fn suitable_among(index: EvenIndex, candidates: [Prime]) -> List<Prime> {
  claim result == candidates.filter(prime => suitable(index, prime))

  powers = modular.powers_of_two(candidates.map(prime => Modulus(prime)), index)
  var found = List<Prime>()
  found.reserve_exact(candidates.size)
  for i, prime in candidates {
    if prime % 2 == 1 and powers[i] != 1 { found.push(prime) }
  }

  found
}

// Returns the remainder of the numerator, with its sign. `denominator` is that of B(index).
pub fn numerator_remainder(index: EvenIndex, denominator: Nat, prime: Divisor) -> Word {
  proved require suitable(index, prime)

  modulus = Modulus(prime)
  scale = modulus.multiply(index, modulus.reduce_limbs(denominator.limbs))
  right_side = modulus.multiply(scale, odd_power_sum(modulus, (index - 1) % (prime - 1)))
  modulus.divide(right_side, modulus.power(2, index) - 1)
}

// Returns the remainders of the numerator's magnitude. This is several times as fast as
// `numerator_remainder`, and uses all cores.
pub fn magnitude_remainders(index: EvenIndex, denominator: Nat, primes: [Prime]) -> List<u32> {
  proved require every prime in primes { suitable(index, prime) }

  var found = List<u32>.filled(primes.size, 0)
  found.parallel_chunks(batch_size, (first, edit batch) => {
    fill_batch(index, denominator, primes[first..][..batch.size], edit batch)
  })

  found
}

fn fill_batch(index: EvenIndex, denominator: Nat, primes: [u32], edit found: [u32]) {
  proved require every prime in primes { suitable(index, prime) }

  exponents = primes.map(prime => u32(index - 1) % (prime - 1))
  quotients = diagonals.quotients(primes, exponents)

  var moduli = List<Modulus>(), divisors = List<u32>()
  for i, prime in primes {
    modulus = Modulus(prime)
    quotient = quotients[i] else diagonals.Ratio {
      above: odd_power_sum(modulus, exponents[i]),
      below: modulus.power(2, index) - 1,
    }

    scale = modulus.multiply(index, modulus.reduce_limbs(denominator.limbs))
    found[i] = u32(modulus.multiply(scale, quotient.above))
    divisors.push(u32(quotient.below))
    moduli.push(modulus)
  }

  for i, inverse in rows.powers(primes, divisors, primes.map(prime => prime - 2)) {
    remainder = moduli[i].multiply(found[i], inverse)
    found[i] = u32(if indexes.is_negative(index) { moduli[i].negate(remainder) } else { remainder })
  }
}

// Returns the sum of the powers of the odd numbers below a prime.
//
// Just one of y and p - y is odd, and their odd powers are opposites. So it's enough to visit
// either one of each such pair, and to subtract its power if it's even.
fn odd_power_sum(modulus: Modulus, exponent: Size) -> Word {
  require exponent % 2 == 1

  found = cycles.find([u32(modulus.value)], [2])[0]
  chains = Chains(modulus, exponent)

  var total: Word = 0, start: Word = 1
  for _ in 0..found.count {
    total = modulus.add(total, chains.sum(start, found.length))
    start = modulus.multiply(start, found.generator)
  }

  total
}
