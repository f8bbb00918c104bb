import ./modular { Prime }
import ./plain

fn join(primes: [Prime], found: [u32]) -> Whole {
  joining.join(primes, found, joining.inverse_cofactors(primes))
}

test "the first 301 numbers are those of the plain method" {
  for index, expected in plain.numbers_up_to(300) {
    found = number(index)
    expect found.is_negative == expected.numerator.negative
    expect plain.value_of(found.magnitude.limbs) == expected.numerator.abs()
    expect found.denominator == expected.denominator
  }
}

test "the spare prime catches any one wrong remainder" {
  denominator = denominators.denominator(100)
  chosen = selection.select(100, denominator)
  found = chosen.primes.map(prime => u32(numerator_remainder(100, denominator, prime)))
  check(100, join(chosen.primes, found), denominator, chosen.spare)

  for i, prime in chosen.primes {
    var damaged = copy found
    damaged[i] = (damaged[i] + 1) % prime
    expect check(100, join(chosen.primes, damaged), denominator, chosen.spare) fails FailedCheck {
      index: 100,
      ..,
    }
  }
}

test "the spare prime catches too few primes" {
  denominator = denominators.denominator(100)
  chosen = selection.select(100, denominator)
  few = chosen.primes[..chosen.primes.size - 3]
  magnitude = join(few, few.map(prime => u32(numerator_remainder(100, denominator, prime))))
  expect check(100, magnitude, denominator, chosen.spare) fails FailedCheck { index: 100, .. }
}
