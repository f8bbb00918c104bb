import ./plain
import ./primes
import ./remainders_for_mod { Congruence }

test "every prime above the index + 1 gives the fraction's remainder" {
  numbers = plain.numbers_up_to(130)
  for prime in primes.odd_primes_between(5, 300) + [65_537, 99_999_989] {
    last = min(130, prime - 3)
    found = up_to(last, prime)
    expect found.size == last / 2
    for i, remainder in found { expect numbers[2 * i + 2].has_remainder(remainder, prime) }
  }
}

test "sums of several blocks give Voronoi's remainders, up to the last index that has one" {
  prime = each(2_053, 4_111)
  congruence = Congruence(prime)
  for i, remainder in up_to(prime - 3, prime) {
    expect congruence.remainder(2 * i + 2) == remainder
  }
}

test "the largest terms add up exactly" {
  modulus = Modulus(99_999_989)
  count = each(0, 1, block_size, block_size + 1, 3 * block_size)
  expect outer_products(modulus, List.filled(2 * count, Term(modulus.value - 1)), count) == count
}
