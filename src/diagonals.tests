import ./primes

fn plain_sum(modulus: Modulus, exponent: Word) -> Word {
  var total = 0
  for number in 1..modulus.value by 2 { total += modulus.power(number, exponent) }
  total % modulus.value
}

// Whether the powers of 2 have different powers, and a step down changes the weight.
fn has_grid(modulus: Modulus, exponent: Word) -> Bool {
  var order = 1
  while modulus.power(2, order) != 1 { order += 1 }
  order.gcd(exponent) == 1 and modulus.power(2, exponent + 1) != 1
}

test "a grid has the plain sum" {
  exponent = each(1, 5, 99_999, 720_719)
  tried = primes.odd_primes_between(3, 400) + [8_191, 43_691]
  sums = odd_power_sums(tried.map(p => u32(p)), tried.map(p => u32(exponent % (p - 1))))
  for i, prime in tried {
    modulus = Modulus(prime)
    expect (sums[i] is not none) == has_grid(modulus, exponent)
    if sums[i] is some(sum) {
      expect modulus.divide(sum.above, sum.below) == plain_sum(modulus, exponent)
    }
  }
}

test "an inverse is found just where there is one" (number: Word, modulus: modular.Divisor) {
  found = inverse(number, modulus)
  expect (found is not none) == (number.gcd(modulus) == 1)
  if found is some(x) { expect x * number % modulus == 1 }
}
