test "the largest values don't overflow" {
  modulus = (1 << 49) - 1
  expect multiply(modulus - 1, modulus - 1, modulus) == 1
  expect power(modulus - 1, (1 << 56) - 1, modulus) == modulus - 1
}
