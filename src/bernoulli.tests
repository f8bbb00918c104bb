import ./plain

test "the first 301 numbers are those of the plain method" {
  for index, expected in plain.numbers_up_to(300) {
    expect number(index)
      == Fraction { numerator: expected.numerator, denominator: expected.denominator }
  }
}

test "the spare prime catches any one wrong remainder" {
  denominator = denominators.denominator(100)
  chosen = selection.select(100, denominator)
  found = chosen.primes.map(prime => u32(numerator_remainder(100, denominator, prime)))
  check(100, joining.join(chosen.primes, found), denominator, chosen.spare)

  for i, prime in chosen.primes {
    var damaged = copy found
    damaged[i] = (damaged[i] + 1) % prime
    expect check(
      100,
      joining.join(chosen.primes, damaged),
      denominator,
      chosen.spare,
    ) fails FailedCheck { index: 100, .. }
  }
}

test "the spare prime catches too few primes" {
  denominator = denominators.denominator(100)
  chosen = selection.select(100, denominator)
  few = chosen.primes[..chosen.primes.size - 3]
  magnitude = joining.join(few, few.map(prime => u32(numerator_remainder(100, denominator, prime))))
  expect check(100, magnitude, denominator, chosen.spare) fails FailedCheck { index: 100, .. }
}
