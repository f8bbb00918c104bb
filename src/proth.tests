fn power(base: Int, exponent: Int, modulus: Int) -> Int {
  if exponent == 0 { return 1 }
  half = i128(power(base, exponent / 2, modulus))
  Int(half * half % modulus * (if exponent % 2 == 1 { base } else { 1 }) % modulus)
    .floor_mod(modulus)
}

// This is Miller and Rabin's test, and these bases make it exact below 3 * 10^18.
fn is_prime(number: Int) -> Bool {
  shift = (number - 1).trailing_zeros()
  [2, 3, 5, 7, 11, 13, 17, 19, 23].all(base => {
    power(base, (number - 1) >> shift, number) == 1
      or shift.any_below(i => power(base, (number - 1) >> (i + 1), number) == number - 1)
  })
}

test "they're all the primes of their form, from the largest down" {
  found = largest(60)
  var expected = List<Int>(), multiplier = first_multiplier
  while expected.size < 60 {
    if is_prime((multiplier << twos) + 1) { expected.push((multiplier << twos) + 1) }
    multiplier -= 3
  }

  expect found == expected
}

test "a root of 1 has its order" {
  order = each(2, 1_024, 1 << twos)
  primes = largest(lanes)
  for k, root in root_of_one(Moduli(row(k => F64(primes[k]))), order) {
    expect power(root.to_int_clamped(), order / 2, primes[k]) == primes[k] - 1
  }
}
