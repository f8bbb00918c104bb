import ./modular { word_limit }

// Follows the chain one number at a time, and raises each to the power.
fn plain_sum(modulus: Modulus, exponent: Size, start: Word, length: Size) -> Word {
  var number = start, total = 0
  for _ in 0..length {
    power = modulus.power(number, exponent)
    total += if number % 2 == 1 { power } else { -power }
    number = if number % 2 == 1 { (number + modulus.value) / 2 } else { number / 2 }
  }

  total.floor_mod(modulus.value)
}

fn expect_plain_sum(value: Word, exponent: Size, start: Word, length: Size) {
  modulus = Modulus(value)
  expect Chains(modulus, exponent).sum(start, length) == plain_sum(modulus, exponent, start, length)
}

test "a short chain has the plain sum" (seed: Word, exponent: u32, start: Word, length: u8) {
  value = max(seed | 1, 3)
  expect_plain_sum(value, exponent, start % (value - 1) + 1, length)
}

test "the smallest and the largest modulus" {
  value = each(3, word_limit - 1)
  expect_plain_sum(value, 999, each(1, value - 1), each(0, 1, 31, 32, 33, 100))
}

const shortest_for_lanes = min_words_per_lane * lane_count * word_bits

test "a chain that's long enough for lanes has the plain sum" (seed: Word, start: Word, extra: u8) {
  value = max(seed | 1, 3)
  expect_plain_sum(value, 5, start % (value - 1) + 1, shortest_for_lanes + 5 * Int(extra))
}

test "lanes are right on both sides of the widest modulus that needs no reductions" {
  value = each(3, max_narrow_modulus, max_narrow_modulus + 2, word_limit - 1)
  expect_plain_sum(value, 999, each(1, value - 1), shortest_for_lanes + each(-1, 0, 1023))
}

// Real tables almost never give eight large entries in a row, so this test makes them up.
test "a lane doesn't overflow when every table entry is as large as it can be" {
  value = each(max_narrow_modulus, max_narrow_modulus + 2, 500_000_001, word_limit - 1)
  chains = Chains { ..Chains(Modulus(value), 999), tables: [[u32(value - 1); 16]; nibbles] }
  var expected = Place { number: 1, total: 0 }
  for _ in 0..100 * lane_count { expected = chains.after_word(expected) }
  expect chains.after_lanes(1, 100) == expected
}
