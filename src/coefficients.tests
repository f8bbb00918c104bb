import ./plain

fn expect_plain_coefficients(k: Index, numbers: [plain.Ratio]) {
  expect for_exponent(k)
      .map(c => (plain.value_of(c.numerator.limbs), plain.value_of(c.denominator.limbs)))
    == plain.coefficients(k, numbers)
      .map(ratio => (ratio.numerator, ratio.denominator.to_integer()))
}

test "the coefficients are those of the plain method" {
  numbers = plain.numbers_up_to(300)
  for k in 0..=50 { expect_plain_coefficients(k, numbers) }

  // These take more than one band.
  for k in [199, 255, 300] { expect_plain_coefficients(k, numbers) }
}

test "the spare prime catches any one wrong numerator" {
  wrong = each(0..lanes)
  factors = denominators.of_coefficients(40)
  spare = Reducer(proth.largest(1)[0])
  expected = remainders_from(0, 40, factors, [spare.modulus; lanes]).chunk(1, lanes)

  var numerators = for_exponent(40)[lanes..2 * lanes].map(coefficient => coefficient.numerator)
  expect checked(numerators, expected, spare, lanes, factors).size == lanes
  numerators[wrong] = numerators[wrong].plus(Whole.of(1))
  expect checked(numerators, expected, spare, lanes, factors) fails FailedCheck { .. }
}
