// Testing, listing and factoring by primes that fit in a word.
import masks
import big/limbs
import cpu/simd512
import ./modular { Divisor, Word, word_limit }

pub spec fn prime(number: Int) -> Bool {
  number >= 2 and every divisor in 2..number { number % divisor != 0 }
}

pub fn is_prime(number: Word) -> Bool {
  claim result == prime(number)

  number >= 2 and least_factor(number) == number
}

fn least_factor(number: Divisor) -> Divisor {
  claim result <= number and number % result == 0
  claim every divisor in 2..result { number % divisor != 0 }

  var trial = 2
  while trial * trial <= number {
    if number % trial == 0 { return trial }
    trial += 1
  }

  prove every divisor in 2..number { number % divisor != 0 } by {
    factors_come_in_pairs(number, divisor, trial)
  }

  number
}

pub data PrimePower { prime: Divisor, power: Divisor }

// Sixteen odd primes. A number is a multiple of one just if its wrapped product with the inverse is
// at most the largest quotient.
type Trials { primes: [u32; 16], inverses: [u32; 16], largest_quotients: [u32; 16] }

// These reach past the square root of any word.
const all_trials: List<Trials> = odd_primes_between(3, 47_000).chunks(16).map(few => Trials(few))

fn Trials.new(some_primes: [Divisor]) -> Trials {
  var trials = Trials { primes: [0; 16], inverses: [0; 16], largest_quotients: [0; 16] }
  for k, prime in some_primes {
    trials.primes[k] = u32(prime)
    trials.inverses[k] = 0 -% u32.wrap(limbs.montgomery_inverse(u64(prime)))
    trials.largest_quotients[k] = u32.max_value() / u32(prime)
  }

  trials
}

// Visits each power of a prime that divides `number`, so that 12 gives 2, 4 and 3.
pub simd fn each_prime_power(number: Word, visit: fn(PrimePower)) {
  require number >= 1

  simd512.enable()
  var rest = u32(number) >> number.trailing_zeros()
  for twos in 1..=number.trailing_zeros() { visit(PrimePower { prime: 2, power: 1 << twos }) }

  for trials in all_trials {
    if trials.primes[0] * trials.primes[0] > rest { break }

    var divisors =
      u64(masks.bitmask_x16(k => rest *% trials.inverses[k] <= trials.largest_quotients[k]))
    while divisors != 0 {
      k = masks.first_set_bit(divisors)
      var power = 1
      while rest *% trials.inverses[k] <= trials.largest_quotients[k] {
        rest = rest *% trials.inverses[k]
        power *= trials.primes[k]
        visit(PrimePower { prime: trials.primes[k], power })
      }

      divisors = masks.clear_first_set_bit(divisors)
    }
  }

  if rest > 1 { visit(PrimePower { prime: rest, power: rest }) }
}

// Returns the odd primes in `low..high`, in order, by a sieve of just that range.
pub fn odd_primes_between(low: Divisor, high: Int) -> List<Divisor> {
  require low <= high <= word_limit
  claim every found in result { low <= found < high }
  claim every j in 0..result.size {
    every i in 0..j { result[i] < result[j] }
  }

  // Item i stands for the number `first + 2 * i`.
  first = low + 1 - low % 2
  var is_composite = List.filled((high - first + 1) / 2, false)
  for factor in 3..=high.isqrt() by 2 {
    // Start at the first odd multiple in the range, but not below the factor's square.
    start = factor * (max(first.ceil_div(factor), factor) | 1)
    for i in (start - first) / 2..is_composite.size by factor { is_composite[i] = true }
  }

  var found = List<Divisor>()
  for i in 0..is_composite.size {
    if not is_composite[i] { found.push(first + 2 * i) }
  }

  found
}

// A factor that's above the square root has a partner that's below it.
proof fn factors_come_in_pairs(number: Int, divisor: Int, limit: Int) {
  require 2 <= divisor < number < limit * limit, limit >= 2
  claim if number % divisor == 0 and divisor >= limit {
    2 <= number / divisor < limit and number % (number / divisor) == 0
  }
}
