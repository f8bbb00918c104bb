import ./modular { Divisor, Modulus, Word, word_limit }

fn expect_powers(cases: [(Divisor, Word, Word)]) {
  expect powers(cases.map(c => u32(c.0)), cases.map(c => u32(c.1)), cases.map(c => u32(c.2)))
    == cases.map(((value, base, exponent)) => u32(Modulus(value).power(base, exponent)))
}

test "each lane has its own power" (cases: List<(Divisor, Word, Word)>) { expect_powers(cases) }

test "the largest bases and exponents, in more than one block" {
  numbers: List<Word> = [word_limit - 1, word_limit - 2, 1 << 30, 0, 1, 2, 3, 4]
  value: Divisor = each(2, 3, word_limit - 1)
  expect_powers(numbers.flat_map(base => numbers.map(exponent => (value, base, exponent)))[1..])
}

test "a product is exact up to the largest modulus" (a: Int, b: Int, offset: u16) {
  value = (1 << 49) - Int(offset)
  (x, y) = (each(a % (2 * value), 2 * value - 1), each(b % (2 * value), 1 - 2 * value))
  found = Moduli(repeated(F64(value))).multiply(repeated(F64(x)), repeated(F64(y)))[0]
  expect found.abs() <= F64(value)
  expect (i128(x) * y - found.to_int_clamped()) % value == 0
}
