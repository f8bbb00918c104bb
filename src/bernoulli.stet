// Assembles a Bernoulli number from its remainders modulo small primes.
import big { Integer, Nat }
import ./bound
import ./denominators
import ./fractions { Fraction }
import ./indexes { EvenIndex, Index }
import ./joining
import ./modular { Divisor }
import ./remainders { numerator_remainder, suitable }
import ./selection

// Only a bug or faulty hardware can cause this.
pub data FailedCheck { index: Index, spare: Int }

pub FailedCheck is Shown {
  fn text(self) -> LogLine {
    "B({@index}) failed its check modulo the spare prime {@spare}"
  }
}

// Returns B(index), in lowest terms.
pub fn number(index: Index) -> Fraction {
  if index == 0 { return Fraction.of(1, 1) }
  if index == 1 { return Fraction.of(-1, 2) }
  if index % 2 == 1 { return Fraction.of(0, 1) }

  even_number(index)
}

fn even_number(index: EvenIndex) -> Fraction {
  // The denominator follows the divisibility rule.
  claim if succeeds {
    result.denominator.value() == denominators.product_by_rule(index, index)
  }

  // The primes that are joined multiply to more than the bound on the numerator.
  claim before joining.join(primes, _) {
    bound.exceeds_bound(
      selection.product(primes),
      index,
      denominators.product_by_rule(index, index),
    )
  }

  // No numerator is returned unless it has the remainder that the spare prime calls for.
  claim if succeeds {
    agrees_with_spare(index, result.numerator.magnitude, result.denominator)
  }

  denominator = denominators.denominator(index)
  chosen = selection.select(index, denominator)
  found = remainders.numerator_remainders(index, denominator, chosen.primes)
  magnitude = joining.join(chosen.primes, found)
  check(index, magnitude, denominator, chosen.spare)

  numerator = Integer.from_sign_and_magnitude(indexes.is_negative(index), magnitude)
  Fraction { numerator, denominator }
}

spec fn agrees_with_spare(index: EvenIndex, magnitude: Nat, denominator: Nat) -> Bool {
  spare = selection.select(index, denominator).spare
  magnitude.value() % spare == numerator_remainder(index, denominator, spare)
}

fn check(index: EvenIndex, magnitude: Nat, denominator: Nat, spare: Divisor) {
  proved require suitable(index, spare)
  claim succeeds == (magnitude.value() % spare == numerator_remainder(index, denominator, spare))

  division = magnitude.div_rem(Nat.from_u64(u64(spare))) else panic("a prime isn't 0")
  expected = numerator_remainder(index, denominator, spare)
  if division.remainder.to_u64() != u64(expected) { fail FailedCheck { index, spare } }
}
