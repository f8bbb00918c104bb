import ./modular { Prime }
import ./plain

// B(100) is negative.
fn joined(chosen: [Prime], found: [u32]) -> Fraction {
  magnitude = joining.join(chosen, found, joining.inverse_cofactors(chosen))
  Fraction { numerator: magnitude.negated(), denominator: denominators.denominator(100) }
}

test "the first 301 numbers are those of the plain method" {
  for index, expected in plain.numbers_up_to(300) {
    found = number(index)
    expect plain.value_of(found.numerator.limbs) == expected.numerator
    expect found.denominator == expected.denominator
    expect denominator_alone(index) == expected.denominator
  }
}

test "the spare prime catches any one wrong remainder" {
  denominator = denominators.denominator(100)
  chosen = selection.select(100, denominator)
  found = remainders_for_joins.magnitude_remainders(100, denominator, chosen.primes)
  check(100, joined(chosen.primes, found), chosen.spare)

  for i, prime in chosen.primes {
    var damaged = copy found
    damaged[i] = (damaged[i] + 1) % prime
    expect check(100, joined(chosen.primes, damaged), chosen.spare) fails FailedCheck {
      index: 100,
      ..,
    }
  }
}

test "the spare prime catches too few primes" {
  denominator = denominators.denominator(100)
  chosen = selection.select(100, denominator)
  few = chosen.primes[..chosen.primes.size - 3]
  fraction = joined(few, remainders_for_joins.magnitude_remainders(100, denominator, few))
  expect check(100, fraction, chosen.spare) fails FailedCheck { index: 100, .. }
}

test "the spare prime catches a wrong sign" {
  index = each(2, 4, 100, 102)
  Fraction { numerator, denominator } = number(index)
  spare = selection.select(index, denominator).spare
  opposite = Fraction { numerator: numerator.negated(), denominator }
  expect check(index, opposite, spare) fails FailedCheck { .. }
}
