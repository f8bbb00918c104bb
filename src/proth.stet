// Primes just below 2^49 that have the roots of 1 that a transform needs.
//
// Proth's theorem says that c * 2^25 + 1, with c below 2^25, is prime if some number's power
// (p - 1)/2 is -1. If c is 2 modulo 3 and p is prime, then 3 is such a number.
import parallel
import cpu/simd512
import ./rows { Moduli, lanes, repeated, row }

const twos = 25

// This is the largest c that's tried, and the others are 3 apart.
const first_multiplier = (1 << 24) - 2

// Each thread tries this many at a time, and about one in 11 is prime.
const window_size = 256

pub type WidePrime = Int where 1 << 48 < it < 1 << 49

// Returns the largest `count` of these primes, from the largest down.
pub fn largest(count: Size) -> List<WidePrime> {
  var found = List<WidePrime>(), windows_done = 0
  while found.size < count {
    windows = (12 * (count - found.size)).ceil_div(window_size)

    // There are a quarter of a million. An answer that needs more has over 10^11 digits.
    if 6 * (windows_done + windows) * window_size > first_multiplier { out_of_memory() }

    found.append(parallel.filled_by(windows, i => primes_in(windows_done + i)).flatten())
    windows_done += windows
  }

  found.truncate(count)
  found
}

simd fn primes_in(window: Size) -> List<WidePrime> {
  simd512.enable()
  var found = List<WidePrime>()
  for first in window * window_size..(window + 1) * window_size by lanes {
    var halves = [0; lanes]
    for k in 0..lanes {
      halves[k] = (first_multiplier - 3 * (first + k)) << (twos - 1)
    }

    powers = Moduli(row(k => F64(2 * halves[k] + 1))).power(repeated(3.0), halves)
    for k in 0..lanes {
      if powers[k] == -1.0 { found.push(2 * halves[k] + 1) }
    }
  }

  found
}

// Returns a root of 1 whose order is exactly `order`, modulo each of these primes.
pub simd fn root_of_one(moduli: Moduli, order: Size) -> rows.Row {
  require order.is_power_of_two(), order <= 1 << twos

  simd512.enable()
  var exponents = [0; lanes]
  for k in 0..lanes {
    exponents[k] = rows.to_int(moduli.values[k]) >> order.trailing_zeros()
  }

  moduli.power(repeated(3.0), exponents)
}
