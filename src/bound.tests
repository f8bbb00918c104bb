import ./denominators { denominator }
import ./plain

test "the bound is above each true numerator, and wastes few bits" {
  numbers = plain.numbers_up_to(200)
  for index in 2..=200 by 2 {
    number = numbers[index]
    spare_bits = numerator_bits(index, number.denominator) - number.numerator.magnitude.bit_length()
    expect 0 <= spare_bits <= 9
  }
}

// The numerator of B(1,000,000) is 2.095… * 10^4,767,553, which takes 15,837,470 bits.
test "the bound is still close after a million roundings" {
  expect 0 <= numerator_bits(1_000_000, denominator(1_000_000)) - 15_837_470 <= 45
}

test "the bound is above each true coefficient, and wastes few bits" {
  numbers = plain.numbers_up_to(200)
  k = each(0, 1, 2, 3, 10, 101, 199, 200)
  bits = coefficient_bits(k)
  expect bits.size == k / 2
  for i, ratio in plain.coefficients(k, numbers) {
    expect ratio.numerator.magnitude.compare(ratio.denominator.shl(bits[i])) < 0
    expect ratio.numerator.magnitude.shl(12).compare(ratio.denominator.shl(bits[i])) > 0
  }
}
