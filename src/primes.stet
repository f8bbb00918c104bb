// Testing, listing and factoring by primes that fit in a word.
import masks
import big/limbs
import cpu/simd512
import ./modular { Divisor, Prime, Word, word_limit }

pub spec fn prime(number: Int) -> Bool {
  number >= 2 and every divisor in 2..number { number % divisor != 0 }
}

pub spec fn product(numbers: [Int]) -> Int {
  claim if every number in numbers { number >= 1 } { result >= 1 }

  last = numbers.last() else return 1
  product(numbers[..numbers.size - 1]) * last
}

pub spec fn is_increasing(numbers: [Prime]) -> Bool {
  every j in 0..numbers.size {
    every i in 0..j { numbers[i] < numbers[j] }
  }
}

pub fn is_prime(number: Word) -> Bool {
  claim result == prime(number)

  number >= 2 and least_factor(number) == number
}

fn least_factor(number: Divisor) -> Divisor {
  claim result <= number and number % result == 0
  claim every divisor in 2..result { number % divisor != 0 }

  var trial = 2
  while trial * trial <= number {
    if number % trial == 0 { return trial }
    trial += 1
  }

  prove every divisor in 2..number { number % divisor != 0 } by {
    factors_come_in_pairs(number, divisor, trial)
  }

  number
}

pub data PrimePower { prime: Divisor, power: Divisor }

// Sixteen odd primes. A number is a multiple of one just if its wrapped product with the inverse is
// at most the largest quotient.
type Trials { primes: [u32; 16], inverses: [u32; 16], largest_quotients: [u32; 16] }
  claim every k in 0..16 {
    @primes[k] >= 3
      and @primes[k] * @inverses[k] % (1 << 32) == 1
      and @largest_quotients[k] * @primes[k] < 1 << 32
  }

// These reach past the square root of any word.
const all_trials: List<Trials> = odd_primes_between(3, 47_000).chunks(16).map(few => Trials(few))

// The last prime fills any lanes that are left.
fn Trials.new(some_primes: [Divisor]) -> Trials {
  var primes = [u32(0); 16], inverses = [u32(0); 16], largest_quotients = [u32(0); 16]
  for k in 0..16 {
    odd = u32(some_primes[min(k, some_primes.size - 1)])
    primes[k] = odd
    inverses[k] = inverse_of(odd)
    largest_quotients[k] = u32.max_value() / odd
  }

  Trials { primes, inverses, largest_quotients }
}

fn inverse_of(odd: u32) -> u32 {
  require odd % 2 == 1
  claim odd * result % (1 << 32) == 1

  0 -% u32.wrap(limbs.montgomery_inverse(u64(odd)))
}

// Visits each power of a prime that divides `number`, so that 12 gives 2, 4 and 3.
pub simd fn each_prime_power(number: Word, visit: fn(PrimePower)) {
  require number >= 1
  claim terminates

  simd512.enable()
  var rest = u32(number) >> number.trailing_zeros()
  for twos in 1..=number.trailing_zeros() { visit(PrimePower { prime: 2, power: 1 << twos }) }

  for trials in all_trials {
    if trials.primes[0] * trials.primes[0] > rest { break }

    var divisors =
      u64(masks.bitmask_x16(k => rest *% trials.inverses[k] <= trials.largest_quotients[k]))
    while divisors != 0 {
      invariant rest >= 1
      decreases divisors

      k = masks.first_set_bit(divisors)
      var power = 1
      while rest *% trials.inverses[k] <= trials.largest_quotients[k] {
        invariant rest >= 1
        decreases rest

        proof wrapped_quotient_is_exact(
          rest,
          trials.primes[k],
          trials.inverses[k],
          rest *% trials.inverses[k],
        )
        rest = rest *% trials.inverses[k]
        power *= trials.primes[k]
        visit(PrimePower { prime: trials.primes[k], power })
      }

      divisors = masks.clear_first_set_bit(divisors)
    }
  }

  if rest > 1 { visit(PrimePower { prime: rest, power: rest }) }
}

// Returns the odd primes in `low..high`, in order, by a sieve of just that range.
pub fn odd_primes_between(low: Divisor, high: Int) -> List<Divisor> {
  require low <= high <= word_limit
  claim every found in result { low <= found < high and found % 2 == 1 and prime(found) }
  claim every number in low..high {
    if number % 2 == 1 and prime(number) { result.has(number) }
  }

  claim every j in 0..result.size {
    every i in 0..j { result[i] < result[j] }
  }

  first = low + 1 - low % 2
  is_composite = sieve(first, high)
  var found = List<Divisor>()
  for i in 0..is_composite.size {
    invariant every earlier in found {
      low <= earlier < first + 2 * i and earlier < high and earlier % 2 == 1 and prime(earlier)
    }

    invariant every done in 0..i { is_composite[done] or found.has(first + 2 * done) }

    if not is_composite[i] { found.push(first + 2 * i) }
  }

  found
}

// Says which of the odd numbers in `first..high` aren't primes. Item i is for `first + 2 * i`.
fn sieve(first: Int, high: Int) -> List<Bool> {
  require first % 2 == 1, 3 <= first <= high + 1, high <= word_limit
  claim result.size == (high - first + 1) / 2
  claim every i in 0..result.size { result[i] == not prime(first + 2 * i) }

  var is_composite = List.filled((high - first + 1) / 2, false)
  root = high.isqrt()
  for half in 1..(root + 1) / 2 {
    invariant every i in 0..is_composite.size {
      is_composite[i] == has_small_factor(first + 2 * i, half)
    }

    cross_out(edit is_composite, first, 2 * half + 1)
  }

  prove every i in 0..is_composite.size { is_composite[i] == not prime(first + 2 * i) } by {
    small_factors_decide(first + 2 * i, max((root + 1) / 2, 1))
  }

  is_composite
}

inline fn cross_out(edit is_composite: [Bool], first: Int, factor: Divisor) {
  require first % 2 == 1, 3 <= first <= word_limit + 1, factor % 2 == 1
  claim every i in 0..is_composite.size {
    is_composite[i] == ((old is_composite)[i] or is_small_factor(factor, first + 2 * i))
  }

  // Start at the first odd multiple in the range, but not below the factor's square.
  partner = max(first.ceil_div(factor), factor) | 1
  prove partner % 2 == 1
    and max(first.ceil_div(factor), factor) <= partner <= max(first.ceil_div(factor), factor) + 1
  prove every i in 0..(factor * partner - first) / 2 { not is_small_factor(factor, first + 2 * i) }

  var at = (factor * partner - first) / 2
  spec var multiple = partner
  while at < is_composite.size {
    invariant at >= 0
      and first + 2 * at == factor * multiple
      and multiple >= factor
      and multiple % 2 == 1
    invariant every i in 0..is_composite.size {
      is_composite[i]
        == ((old is_composite)[i] or (i < at and is_small_factor(factor, first + 2 * i)))
    }

    prove every i in at + 1..at + factor { not is_small_factor(factor, first + 2 * i) } by {
      odd_multiples_are_apart(first + 2 * i, factor, multiple)
    }

    is_composite[at] = true
    at += factor
    spec multiple += 2
  }
}

spec fn is_small_factor(factor: Int, number: Int) -> Bool {
  factor >= 2 and number % factor == 0 and factor * factor <= number
}

// Whether one of the odd numbers below `2 * halves` is such a factor.
spec fn has_small_factor(number: Int, halves: Int) -> Bool {
  halves > 1 and (is_small_factor(2 * halves - 1, number) or has_small_factor(number, halves - 1))
}

proof fn odd_multiples_are_apart(number: Int, factor: Int, multiple: Int) {
  require factor >= 2, multiple >= 0, multiple % 2 == 1, number % 2 == 1
  require factor * multiple < number < factor * (multiple + 2)
  claim number % factor != 0
}

proof fn small_factors_decide(number: Int, halves: Int) {
  require number >= 3, number % 2 == 1, halves >= 1, number < (2 * halves + 1) * (2 * halves + 1)
  claim has_small_factor(number, halves) == not prime(number)

  if not has_small_factor(number, halves) {
    prove every divisor in 2..2 * halves + 1 { not is_small_factor(divisor, number) } by {
      odd_factors_are_enough(number, halves, divisor)
    }

    prove every divisor in 2..number { number % divisor != 0 } by {
      prove if number % divisor == 0 { is_small_factor(min(divisor, number / divisor), number) }
    }
  }
}

proof fn odd_factors_are_enough(number: Int, halves: Int, divisor: Int) {
  require number % 2 == 1, 2 <= divisor <= 2 * halves
  claim if is_small_factor(divisor, number) { has_small_factor(number, halves) }

  if divisor <= 2 * halves - 2 { odd_factors_are_enough(number, halves - 1, divisor) }
}

// A factor that's above the square root has a partner that's below it.
proof fn factors_come_in_pairs(number: Int, divisor: Int, limit: Int) {
  require 2 <= divisor < number < limit * limit, limit >= 2
  claim if number % divisor == 0 and divisor >= limit {
    2 <= number / divisor < limit and number % (number / divisor) == 0
  }
}

proof fn wrapped_quotient_is_exact(number: Int, odd: Int, inverse: Int, quotient: Int) {
  require 0 <= number < 1 << 32, odd >= 0, inverse >= 0, odd * inverse % (1 << 32) == 1
  require quotient == number * inverse % (1 << 32), quotient * odd < 1 << 32
  claim quotient * odd == number
}

// This is Euclid's lemma.
pub proof fn divides_no_product(divisor: Int, a: Int, b: Int) {
  require prime(divisor), a.floor_mod(divisor) != 0, b.floor_mod(divisor) != 0
  claim (a * b).floor_mod(divisor) != 0

  divides_no_small_multiple(divisor, a.floor_mod(divisor), b.floor_mod(divisor))
}

// If the prime divided a * b, then it would also divide the smaller (divisor % a) * b.
proof fn divides_no_small_multiple(divisor: Int, a: Int, b: Int) {
  require prime(divisor), 0 < a < divisor, 0 < b < divisor
  claim a * b % divisor != 0
  decreases a

  if a > 1 {
    divides_no_small_multiple(divisor, divisor % a, b)
    if a * b % divisor == 0 {
      division_is_unique(divisor % a * b, divisor, b - divisor / a * (a * b / divisor), 0)
    }
  }
}

pub proof fn divides_no_power(divisor: Int, base: Int, exponent: Int) {
  require prime(divisor), base.floor_mod(divisor) != 0, exponent >= 0
  claim base.power(exponent).floor_mod(divisor) != 0

  if exponent > 0 {
    divides_no_power(divisor, base, exponent - 1)
    divides_no_product(divisor, base, base.power(exponent - 1))
  }
}
