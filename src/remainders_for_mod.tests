import ./denominators
import ./plain
import ./remainders_for_joins

fn primes_below(limit: Int) -> List<Divisor> { [2] + primes.odd_primes_between(3, limit) }

fn expect_remainder(found: MaybeRemainder, number: plain.Ratio, prime: Int) {
  expect (found is none) == (plain.remainder(number.denominator, prime) == 0)
  if found is some(remainder) { expect number.has_remainder(remainder, prime) }
}

test "every small prime gives the fraction's remainder, whether it's above or below the index" {
  numbers = plain.numbers_up_to(130)
  for prime in primes_below(300) {
    for index, number in numbers { expect_remainder(of(index, prime), number, prime) }
  }
}

test "so does a prime whose weights end at or near the end of a block or a stretch" {
  prime = each(1_021, 1_031, 12_289, 65_537, 131_071, 131_101, 786_433)
  congruence = Congruence(prime)
  numbers = plain.numbers_up_to(70)
  for index in 2..=70 by 2 {
    expect_remainder(congruence.remainder(index), numbers[index], prime)
  }
}

test "so does any prime that the multiplier 2 doesn't suit" {
  numbers = plain.numbers_up_to(100)
  for index in 2..=100 by 2 {
    for prime in primes.odd_primes_between(3, 20_000) {
      if not remainders_for_joins.is_suitable(index, prime) {
        expect_remainder(of(index, prime), numbers[index], prime)
      }
    }
  }
}

test "a large index has the remainder that the chains give" (index: EvenIndex, low: u16) {
  denominator = denominators.denominator(index)
  for prime in primes.odd_primes_between(Int(low) + 3, Int(low) + 40) {
    below = plain.remainder(denominator, prime)
    found = of(index, prime)
    expect (found is none) == (below == 0)
    if remainders_for_joins.is_suitable(index, prime) {
      expect found.map(remainder => remainder * below % prime)
        == remainders_for_joins.numerator_remainder(index, denominator, prime)
    }
  }
}

test "it finds the irregular primes below 160" {
  irregular = primes_below(160).filter(prime => {
    List.filled_by(max(prime - 3, 0) / 2, i => 2 * i + 2).any(index => of(index, prime) == 0)
  })

  expect irregular == [37, 59, 67, 101, 103, 131, 149, 157]
}

test "a primitive root's powers have every remainder but 0" {
  for prime in primes_below(500) {
    modulus = Modulus(prime)
    root = primitive_root(modulus)
    expect Set.of(List.filled_by(prime - 1, i => modulus.power(root, i))).size == prime - 1
  }
}

test "the largest weights and powers add up exactly" {
  modulus = Modulus(99_999_989)
  (weight, size) = (each(i8(-128), 127), each(0, 1, block_size, block_size + 1, 3 * block_size))
  ratio = each(1, 12_345_678, modulus.value - 1)
  expected = List.filled_by(size, i => Int(weight) * modulus.power(ratio, i)).sum()
  expect polynomial_at(modulus, List.filled(size, weight), ratio)
    == expected.floor_mod(modulus.value)
}
