// Testing, listing and factoring by primes that fit in a word.
import ./modular { Divisor, Word, word_limit }

pub spec fn prime(number: Int) -> Bool {
  number >= 2 and every divisor in 2..number { number % divisor != 0 }
}

pub fn is_prime(number: Word) -> Bool {
  claim result == prime(number)

  number >= 2 and least_factor(number) == number
}

fn least_factor(number: Divisor) -> Divisor {
  claim result <= number and number % result == 0
  claim every divisor in 2..result { number % divisor != 0 }

  var trial = 2
  while trial * trial <= number {
    if number % trial == 0 { return trial }
    trial += 1
  }

  prove every divisor in 2..number { number % divisor != 0 } by {
    factors_come_in_pairs(number, divisor, trial)
  }

  number
}

// Returns each prime that divides `number`, once, from the lowest up.
pub fn prime_factors(number: Word) -> List<Divisor> {
  require number >= 1
  claim terminates

  var factors = List<Divisor>(), rest = number
  while rest > 1 {
    factor = least_factor(rest)
    factors.push(factor)
    rest /= factor
    while rest > 1 and rest % factor == 0 { rest /= factor }
  }

  factors
}

// Returns the odd primes in `low..high`, in order, by a sieve of just that range.
pub fn odd_primes_between(low: Divisor, high: Int) -> List<Divisor> {
  require low <= high <= word_limit
  claim every found in result { low <= found < high }
  claim every j in 0..result.size {
    every i in 0..j { result[i] < result[j] }
  }

  // Item i stands for the number `first + 2 * i`.
  first = low + 1 - low % 2
  var is_composite = List.filled((high - first + 1) / 2, false)
  for factor in 3..=high.isqrt() by 2 {
    // Start at the first odd multiple in the range, but not below the factor's square.
    start = factor * (max(first.ceil_div(factor), factor) | 1)
    for i in (start - first) / 2..is_composite.size by factor { is_composite[i] = true }
  }

  var found = List<Divisor>()
  for i in 0..is_composite.size {
    if not is_composite[i] { found.push(first + 2 * i) }
  }

  found
}

// A factor that's above the square root has a partner that's below it.
proof fn factors_come_in_pairs(number: Int, divisor: Int, limit: Int) {
  require 2 <= divisor < number < limit * limit, limit >= 2
  claim if number % divisor == 0 and divisor >= limit {
    2 <= number / divisor < limit and number % (number / divisor) == 0
  }
}
