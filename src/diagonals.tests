import ./primes

fn plain_sum(modulus: Modulus, exponent: Word) -> Word {
  var total = 0
  for number in 1..modulus.value by 2 { total += modulus.power(number, exponent) }
  total % modulus.value
}

// Whether the exponent has no factor in common with the length of a cycle, and steps change
// weights.
fn has_grid(modulus: Modulus, exponent: Word) -> Bool {
  class_size = if exponent % 3 == 0 and modulus.value % 3 == 1 { 6 } else { 2 }
  var length = 1
  while modulus.power(2, class_size * length) != 1 { length += 1 }
  length.gcd(exponent) == 1
    and modulus.power(2, exponent) != 1
    and modulus.power(2, class_size / 2 * (exponent + 1)) != 1
}

test "a grid gives what Voronoi's congruence does" {
  exponent = each(1, 3, 5, 99_999, 720_719)
  tried = (primes.odd_primes_between(3, 400) + [8_191, 43_691]).filter(
    prime => Modulus(prime).power(2, exponent + 1) != 1
  )

  found = quotients(tried.map(p => u32(p)), tried.map(p => u32(exponent % (p - 1))))
  for i, prime in tried {
    modulus = Modulus(prime)
    if has_grid(modulus, exponent) { expect found[i] is not none }
    if found[i] is some(ratio) {
      expect modulus.divide(ratio.above, ratio.below)
        == modulus.divide(plain_sum(modulus, exponent), modulus.power(2, exponent + 1) - 1)
    }
  }
}

test "an inverse is found just where there is one" (number: Word, modulus: modular.Divisor) {
  found = inverse(number, modulus)
  expect (found is not none) == (number.gcd(modulus) == 1)
  if found is some(x) { expect x * number % modulus == 1 }
}
