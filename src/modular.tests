import big
import ./helpers { natural }

test "the largest values don't overflow" {
  modulus = Modulus(word_limit - 1)
  expect modulus.multiply(word_limit - 2, word_limit - 2) == 1
  expect modulus.add(word_limit - 2, word_limit - 2) == word_limit - 3
  expect modulus.reduce(Int.max_value()) == 1
}

test "a power agrees with the library's" (value: Divisor, base: Word, exponent: u32) {
  expected = big.pow_mod(natural(base), natural(exponent), natural(value))
  expect expected == natural(Modulus(value).power(base, exponent))
}

test "multiplying undoes dividing by a prime" (a: Word, b: Word) {
  modulus = Modulus(each(2, 3, 65_537, word_limit - 1))
  divisor = b % (modulus.value - 1) + 1
  expect modulus.multiply(modulus.divide(a, divisor), divisor) == a % modulus.value
}

test "a long number's remainder agrees with the library's" (value: Divisor, limbs: List<u64>) {
  expected = big.Nat.from_limbs(limbs).div_rem(natural(value))?.remainder
  expect expected == natural(Modulus(value).reduce_limbs(limbs))
}
