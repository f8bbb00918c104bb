test "primes and their near misses" {
  expect [2, 3, 5, 65_537, word_limit - 1].all(number => is_prime(number))
  expect not [0, 1, 4, 9, 561, 46_337 * 46_337].any(number => is_prime(number))
}

test "the sieve finds 9,591 odd primes below 100,000" {
  expect odd_primes_between(2, 100_000).size == 9_591
}

test "the sieve agrees with trial division" (width: u8) {
  low = each(2, 3, 4, 9, 120, 46_337 * 46_337 - 20, word_limit - 255)
  var expected = List<Divisor>()
  for number in max(low, 3)..low + width {
    if is_prime(number) { expected.push(number) }
  }

  expect odd_primes_between(low, low + width) == expected
}

fn prime_powers(number: Word) -> List<PrimePower> {
  var found = List<PrimePower>()
  each_prime_power(number, factor => found.push(factor))
  found
}

fn powers_in(number: Word) -> List<Divisor> { prime_powers(number).map(factor => factor.power) }

test "factoring lists each power of a prime once" {
  expect powers_in(1) == []
  expect powers_in(97) == [97]
  expect powers_in(360) == [2, 4, 8, 3, 9, 5]
  expect powers_in(word_limit - 2) == [2, 3, 9, 7, 11, 31, 151, 331]
  expect powers_in(word_limit - 1) == [word_limit - 1]
  expect powers_in(46_337 * 46_337) == [46_337, 46_337 * 46_337]
}

test "the factors are primes that multiply to the number" (number: Divisor) {
  var product = 1
  for factor in prime_powers(number) {
    expect is_prime(factor.prime)
    product *= factor.prime
  }

  expect product == number
}
