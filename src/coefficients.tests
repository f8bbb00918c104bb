import ./plain

fn expect_plain_coefficients(k: Exponent, numbers: [plain.Ratio]) {
  expect for_exponent(k)
      .map(c => (plain.value_of(c.numerator.limbs), plain.value_of(c.denominator.limbs)))
    == plain.coefficients(k, numbers)
      .map(ratio => (ratio.numerator, ratio.denominator.to_integer()))
}

test "the coefficients are those of the plain method" {
  numbers = plain.numbers_up_to(300)
  for k in 0..=50 { expect_plain_coefficients(k, numbers) }

  // These take more than one band.
  for k in [199, 255, 300] { expect_plain_coefficients(k, numbers) }
}

test "the largest exponent has fewer primes than the scripts try in joins and series" {
  k = indexes.max_exponent
  bits = batch_bits(k, denominators.of_coefficients(k))
  expect selection.select_wide(bits, batch_joining.leaf_size).primes.size < 32_768
}

fn Plan.tables(self) -> List<List<Row>> { remainder_tables(@k, @factors, @forest.primes, @bands) }

test "the spare prime catches any one wrong numerator" {
  wrong = each(0..lanes)
  plan = Plan(40)
  (expected, reducer) = (plan.spare_remainders(), Reducer(plan.spare))

  var numerators = for_exponent(40)[lanes..2 * lanes].map(coefficient => coefficient.numerator)
  expect plan.checked(numerators, 1, expected, reducer).size == lanes
  numerators[wrong] = numerators[wrong].plus(Whole.of(1))
  expect plan.checked(numerators, 1, expected, reducer) fails FailedCheck { .. }
}

// The exponent takes two bands, and leaves the last batch short.
test "one wrong remainder stops the coefficients, wherever it is" {
  plan = Plan(255)
  tables = plan.tables()
  expect plan.bands.size == 2 and plan.coefficients(tables).size == 127

  for at, band in plan.bands {
    for i in [band.first * lanes, min(band.end * lanes, 127) - 1] {
      for prime in [0, band.primes - 1] {
        var damaged = copy tables
        damaged[at][(prime / lanes * band.size() - band.first) * lanes + i][prime % lanes] += 1.0
        expect plan.coefficients(damaged) fails FailedCheck(check) and check.index == 2 * i + 2
      }
    }
  }
}
