import ./modular { word_limit }

// Follows the chain one number at a time, and raises each to the power.
fn plain_sum(modulus: Modulus, exponent: Size, start: Word, length: Size) -> Word {
  var number = start, total = 0
  for _ in 0..length {
    power = modulus.power(number, exponent)
    total += if number % 2 == 1 { power } else { -power }
    number = if number % 2 == 1 { (number + modulus.value) / 2 } else { number / 2 }
  }

  total.floor_mod(modulus.value)
}

fn expect_plain_sum(value: Word, exponent: Size, start: Word, length: Size) {
  modulus = Modulus(value)
  expect Chains(modulus, exponent).sum(start, length) == plain_sum(modulus, exponent, start, length)
}

test "a short chain has the plain sum" (seed: Word, exponent: u32, start: Word, length: u8) {
  value = max(seed | 1, 3)
  expect_plain_sum(value, exponent, start % (value - 1) + 1, length)
}

test "the smallest and the largest modulus" {
  value = each(3, word_limit - 1)
  expect_plain_sum(value, 999, each(1, value - 1), each(0, 1, 31, 32, 33, 100))
}
