// Assembles a Bernoulli number from its remainders modulo small primes.
import big { Nat }
import parallel
import ./bound
import ./denominators
import ./fractions { Fraction }
import ./indexes { EvenIndex, Index }
import ./joining
import ./modular { Divisor }
import ./primes
import ./reducing { Reducer }
import ./remainders { numerator_remainder, suitable }
import ./selection
import ./wholes { Whole }

// Only a bug or faulty hardware can cause this.
pub data FailedCheck { index: Index, spare: Int }

pub FailedCheck is Shown {
  fn text(self) -> LogLine {
    "B({@index}) failed its check modulo the spare prime {@spare}"
  }
}

// Returns B(index), in lowest terms.
pub fn number(index: Index) -> Fraction {
  if index == 0 { return Fraction.of(1, 1) }
  if index == 1 { return Fraction.of(-1, 2) }
  if index % 2 == 1 { return Fraction.of(0, 1) }

  even_number(index)
}

fn even_number(index: EvenIndex) -> Fraction {
  // The denominator follows the divisibility rule.
  claim if succeeds {
    result.denominator.value() == denominators.product_by_rule(index, index)
  }

  // The primes that are joined multiply to more than the bound on the numerator.
  claim before joining.join(joined, _, _) {
    bound.exceeds_bound(primes.product(joined), index, denominators.product_by_rule(index, index))
  }

  // They're suitable primes, they're all different, and the spare isn't one of them.
  claim before joining.join(joined, _, _) {
    primes.is_increasing(joined) and every prime in joined {
      primes.prime(prime) and suitable(index, prime) and prime != spare_for(index)
    }
  }

  // No numerator is returned unless it has the remainder that the spare prime calls for.
  claim if succeeds {
    agrees_with_spare(index, result.magnitude, result.denominator)
  }

  denominator = denominators.denominator(index)
  chosen = selection.select(index, denominator)

  // The cofactors don't depend on the remainders, so their long division needn't keep cores
  // waiting.
  (inverses, found) = parallel.both_complete(
    () => joining.inverse_cofactors(chosen.primes),
    () => remainders.numerator_remainders(index, denominator, chosen.primes),
  )

  magnitude = joining.join(chosen.primes, found, inverses)
  check(index, magnitude, denominator, chosen.spare)
  Fraction { is_negative: indexes.is_negative(index), magnitude, denominator }
}

spec fn spare_for(index: EvenIndex) -> Divisor {
  selection.select(index, denominators.denominator(index)).spare
}

spec fn agrees_with_spare(index: EvenIndex, magnitude: Whole, denominator: Nat) -> Bool {
  spare = spare_for(index)
  magnitude.value().floor_mod(spare) == numerator_remainder(index, denominator, spare)
}

fn check(index: EvenIndex, magnitude: Whole, denominator: Nat, spare: Divisor) {
  proved require suitable(index, spare)
  claim succeeds
    == (magnitude.value().floor_mod(spare) == numerator_remainder(index, denominator, spare))

  expected = numerator_remainder(index, denominator, spare)
  if Reducer(spare).remainder(magnitude) != expected { fail FailedCheck { index, spare } }
}
