// The largest primes are only chosen for indexes that take hours. But any index can use them, so
// this checks them on one whose numerator is known, and then compares the grids with the chains.
import /src/denominators
import /src/indexes { EvenIndex }
import /src/modular { Divisor, Prime }
import /src/primes
import /src/remainders_for_joins

fn check(prime: Divisor, remainder: Int) {
  if remainder != 2_577_687_858_367 % prime { panic("B(34) is wrong modulo {prime}") }
}

// The index has to be 2 modulo 4, so that the numerator is its own magnitude.
fn compare_with_chains(index: EvenIndex, low: Divisor) {
  denominator = denominators.denominator(index)
  near = primes.odd_primes_between(low, low + 160).map(prime => Prime(prime))
  chosen = remainders_for_joins.suitable_among(index, near)
  for i, remainder in remainders_for_joins.magnitude_remainders(index, denominator, chosen) {
    if remainder != remainders_for_joins.numerator_remainder(index, denominator, chosen[i]) {
      panic("a grid and the chains differ for B({index}) modulo {chosen[i]}")
    }
  }
}

fn main() {
  denominator = denominators.denominator(34)

  // The first two are on either side of the point where the chains start to reduce each sum.
  for prime in [429_496_709, 429_496_751, 2_147_483_629] {
    if not remainders_for_joins.is_suitable(34, prime) { panic("{prime} should suit B(34)") }
    check(prime, remainders_for_joins.numerator_remainder(34, denominator, prime))
  }

  // A grid's weights get a fourth byte at the first of these, and the grids end at the second.
  for limit in [16_711_423, 1 << 29] {
    near = primes.odd_primes_between(limit - 120, limit + 60).map(prime => Prime(prime))
    chosen = remainders_for_joins.suitable_among(34, near)
    if chosen != near { panic("the primes near {limit} should suit B(34)") }
    for i, remainder in remainders_for_joins.magnitude_remainders(34, denominator, chosen) {
      check(chosen[i], remainder)
    }
  }

  // A large index uses the grids right up to their limit. Only the second of these has triples.
  for index in [99_999_998, 99_999_994] {
    for low in [100_000_000, 300_000_000, (1 << 29) - 160] { compare_with_chains(index, low) }
  }
}
