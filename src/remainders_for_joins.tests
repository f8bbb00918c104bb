import ./denominators
import ./plain
import ./primes

fn expect_true_remainder(index: EvenIndex, number: plain.Ratio, prime: Divisor) {
  expect numerator_remainder(index, number.denominator, prime) == number.numerator_remainder(prime)
}

test "every suitable prime gives the true remainder, even one that's below the index" {
  numbers = plain.numbers_up_to(80)
  for prime in primes.odd_primes_between(3, 700) {
    for index in 2..=80 by 2 {
      if is_suitable(index, prime) { expect_true_remainder(index, numbers[index], prime) }
    }
  }
}

// These divide 2^k - 1 or 2^k + 1 for a small k.
test "a prime with many short cycles gives the true remainder" {
  expect_true_remainder(50, plain.numbers_up_to(50)[50], each(8_191, 43_691, 65_537, 178_481))
}

test "no prime that divides the denominator is suitable" {
  numbers = plain.numbers_up_to(80)
  for index in 2..=80 by 2 {
    for prime in 2..=index + 1 {
      if primes.is_prime(prime) and plain.remainder(numbers[index].denominator, prime) == 0 {
        expect not is_suitable(index, prime)
      }
    }
  }
}

test "nor is any other prime that divides 2^index - 1" {
  expect primes.odd_primes_between(3, 1000).filter(prime => not is_suitable(22, prime))
    == [3, 23, 89, 683]
}

test "a list of candidates loses just those" {
  candidates = ([2] + primes.odd_primes_between(3, 1000)).map(prime => Prime(prime))
  expect suitable_among(22, candidates) == candidates.filter(p => p is not 2 | 3 | 23 | 89 | 683)
}

fn expect_same_remainders(index: EvenIndex, candidates: [Divisor]) {
  denominator = denominators.denominator(index)
  chosen = candidates.filter(prime => is_suitable(index, prime)).map(prime => Prime(prime))
  sign = if index % 4 == 0 { -1 } else { 1 }
  expect magnitude_remainders(index, denominator, chosen) == chosen.map(
    prime => u32((sign * numerator_remainder(index, denominator, prime)).floor_mod(prime))
  )
}

test "the grids give the same remainders as the chains" (half_index: u16, low: u16) {
  expect_same_remainders(
    2 * Int(half_index) + 2,
    primes.odd_primes_between(Int(low) + 3, Int(low) + 100),
  )
}

test "so they do for more than one batch, and for primes whose rectangles are cut in pieces" {
  expect_same_remainders(each(2, 1_000, 5_040), primes.odd_primes_between(3, 1_000))
  expect_same_remainders(each(2, 1_202, 10_000), primes.odd_primes_between(2_000_000, 2_000_030))
}
