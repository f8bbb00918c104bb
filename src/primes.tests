test "primes and their near misses" {
  expect [2, 3, 5, 65_537, word_limit - 1].all(number => is_prime(number))
  expect not [0, 1, 4, 9, 561, 46_337 * 46_337].any(number => is_prime(number))
}

test "the sieve finds 9,591 odd primes below 100,000" {
  expect odd_primes_between(2, 100_000).size == 9_591
}

test "the sieve agrees with trial division" (width: u8) {
  low = each(2, 3, 4, 9, 120, 46_337 * 46_337 - 20, word_limit - 255)
  var expected = List<Divisor>()
  for number in max(low, 3)..low + width {
    if is_prime(number) { expected.push(number) }
  }

  expect odd_primes_between(low, low + width) == expected
}

test "factoring lists each prime once" {
  expect prime_factors(1) == []
  expect prime_factors(97) == [97]
  expect prime_factors(360) == [2, 3, 5]
  expect prime_factors(word_limit - 2) == [2, 3, 7, 11, 31, 151, 331]
}
