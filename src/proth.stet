// Primes just below 2^49 that have the roots of 1 that a transform needs.
//
// Proth's theorem says that c * 2^25 + 1, with c below 2^25, is prime if some number's power
// (p - 1)/2 is -1. If c is 2 modulo 3 and p is prime, then 3 is such a number.
part proofs/proth

import parallel
import cpu/simd512
import ./primes
import ./rows { Moduli, lanes, repeated, row }
import ./wide

const twos = 25

// This is the largest c that's tried, and the others are 3 apart.
const first_multiplier = (1 << 24) - 2

// This is the gap between the numbers that are tried.
pub const spacing = 3 << twos

// Each thread tries this many at a time, and about one in 11 is prime.
const window_size = 256

pub type WidePrime = Int where 1 << 48 < it < 1 << 49

pub spec fn is_decreasing(numbers: [Int]) -> Bool {
  every j in 0..numbers.size {
    every i in 0..j { numbers[i] > numbers[j] }
  }
}

// Returns the largest `count` of these primes, from the largest down.
pub fn largest(count: Size) -> List<WidePrime> {
  claim result.size == count and is_decreasing(result)
  claim every number in result { primes.prime(number) }

  var found = List<WidePrime>(), windows_done = 0
  while found.size < count {
    windows = (12 * (count - found.size)).ceil_div(window_size)

    // There are a quarter of a million, and the largest exponent takes about a tenth of them.
    if 6 * (windows_done + windows) * window_size > first_multiplier {
      panic("the wide primes are enough for every exponent")
    }

    for i, window in parallel.filled_by(windows, i => primes_in(windows_done + i)) {
      invariant are_primes_among(found, 0, (windows_done + i) * window_size)

      found.extend(window)
    }

    windows_done += windows
  }

  found.truncate(count)
  found
}

inline fn candidate(place: Int) -> Int { (first_multiplier - 3 * place) * (1 << twos) + 1 }

// Whether these are primes, in order, from among the candidates in the places `from..to`.
spec fn are_primes_among(numbers: [Int], from: Int, to: Int) -> Bool {
  highest = first_multiplier - 3 * from
  lowest = first_multiplier - 3 * (to - 1)
  is_decreasing(numbers) and every number in numbers {
    lowest <= number / (1 << twos) <= highest and primes.prime(number)
  }
}

// The floats pick out the primes, and each of those is then tested again in whole numbers.
fn primes_in(window: Size) -> List<WidePrime> {
  claim are_primes_among(result, window * window_size, (window + 1) * window_size)

  var found = List<WidePrime>()
  for i, is_likely in likely_primes(window) {
    invariant are_primes_among(found, window * window_size, window * window_size + i)

    if not is_likely { continue }
    number = WidePrime(candidate(window * window_size + i))
    if passes_test(number) { found.push(number) }
  }

  found
}

pub fn passes_test(number: wide.Modulus) -> Bool {
  require number % (1 << twos) == 1
  claim if result { primes.prime(number) }

  proof proths_theorem(number)
  wide.power(3, number / 2, number) == number - 1
}

simd fn likely_primes(window: Size) -> [Bool; window_size] {
  simd512.enable()
  var found = [false; window_size]
  for first in 0..window_size by lanes {
    var halves = [0; lanes]
    for k in 0..lanes { halves[k] = candidate(window * window_size + first + k) / 2 }

    powers = Moduli(row(k => F64(2 * halves[k] + 1))).power(repeated(3.0), halves)
    for k in 0..lanes { found[first + k] = powers[k] == -1.0 }
  }

  found
}

// Returns a root of 1 whose order is exactly `order`, modulo each of these primes.
pub simd fn root_of_one(moduli: Moduli, order: Size) -> rows.Row {
  require order.is_power_of_two(), order <= 1 << twos

  simd512.enable()
  var exponents = [0; lanes]
  for k in 0..lanes {
    exponents[k] = rows.to_int(moduli.values[k]) >> order.trailing_zeros()
  }

  moduli.power(repeated(3.0), exponents)
}
