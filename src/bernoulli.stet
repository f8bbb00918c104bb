// Assembles a Bernoulli number from its remainders modulo small primes.
import big { Nat }
import parallel
import ./bound
import ./denominators
import ./fractions { Fraction }
import ./indexes { EvenIndex, Index }
import ./joining
import ./modular { Divisor }
import ./primes
import ./reducing { Reducer }
import ./remainders_for_joins { numerator_remainder, suitable }
import ./selection

// Only a bug or faulty hardware can cause this.
pub data FailedCheck { index: Index, spare: Int }

pub FailedCheck is Shown {
  fn text(self) -> LogLine {
    "B({@index}) failed its check modulo the spare prime {@spare}"
  }
}

// Returns B(index), in lowest terms.
pub fn number(index: Index) -> Fraction {
  // The first two numbers and the zeros are the known ones.
  claim if index == 0 { succeeds and result.is_just(1, 1) }
  claim if index == 1 { succeeds and result.is_just(-1, 2) }
  claim if index > 1 and index % 2 == 1 { succeeds and result.is_just(0, 1) }

  // Each of the others has the denominator of the divisibility rule, and a numerator with the
  // remainder that the spare prime calls for.
  claim if succeeds and index > 0 and index % 2 == 0 {
    result.denominator.value() == denominators.product_by_rule(index, index)
      and agrees_with_spare(index, result, spare_for(index))
  }

  claim if fails FailedCheck(failure) { failure.index == index }

  if index == 0 { return Fraction.of(1, 1) }
  if index == 1 { return Fraction.of(-1, 2) }
  if index % 2 == 1 { return Fraction.of(0, 1) }

  even_number(index)
}

// Returns just the denominator of B(index), which takes no remainders.
pub fn denominator_alone(index: Index) -> Nat {
  claim result.value() == denominator_of(index)

  if indexes.takes_work(index) { return denominators.denominator(index) }
  Nat.from_u64(if index == 1 { 2 } else { 1 })
}

pub spec fn denominator_of(index: Index) -> Int {
  if index == 1 {
    2
  } else if index % 2 == 1 {
    1
  } else {
    denominators.product_by_rule(index, index)
  }
}

fn even_number(index: EvenIndex) -> Fraction {
  claim if succeeds {
    result.denominator.value() == denominators.product_by_rule(index, index)
      and agrees_with_spare(index, result, spare_for(index))
  }

  claim if fails FailedCheck(failure) { failure.index == index }

  // The primes that are joined multiply to more than the bound on the numerator.
  claim before joining.join(joined, _, _) {
    bound.exceeds_bound(primes.product(joined), index, denominators.product_by_rule(index, index))
  }

  // They're suitable primes, they're all different, and the spare isn't one of them.
  claim before joining.join(joined, _, _) {
    primes.is_increasing(joined) and every prime in joined {
      primes.prime(prime) and suitable(index, prime) and prime != spare_for(index)
    }
  }

  denominator = denominators.denominator(index)
  chosen = selection.select(index, denominator)

  // The cofactors don't depend on the remainders, so their long division needn't keep cores
  // waiting.
  (inverses, found) = parallel.both_complete(
    () => joining.inverse_cofactors(chosen.primes),
    () => remainders_for_joins.magnitude_remainders(index, denominator, chosen.primes),
  )

  magnitude = joining.join(chosen.primes, found, inverses)
  numerator = if indexes.is_negative(index) { magnitude.negated() } else { magnitude }
  fraction = Fraction { numerator, denominator }
  check(index, fraction, chosen.spare)
  fraction
}

// Checks a number that was built from wide primes. The spare's remainder owes nothing to their
// series.
pub fn checked(index: EvenIndex, take fraction: Fraction) -> Fraction {
  proved require fraction.denominator.value() == denominators.product_by_rule(index, index)
  claim if succeeds { is_checked(index, result) }
  claim if fails FailedCheck(failure) { failure.index == index }

  check(index, fraction, selection.word_spare(index))
  fraction
}

// Whether this is one of the known numbers, or has the denominator of the divisibility rule and has
// passed the check of the spare for either kind of primes.
pub spec fn is_checked(index: Index, fraction: Fraction) -> Bool {
  if index == 0 { return fraction.is_just(1, 1) }
  if index == 1 { return fraction.is_just(-1, 2) }
  if index % 2 == 1 { return fraction.is_just(0, 1) }
  fraction.denominator.value() == denominators.product_by_rule(index, index)
    and (agrees_with_spare(index, fraction, spare_for(index))
      or agrees_with_spare(index, fraction, selection.word_spare(index)))
}

spec fn spare_for(index: EvenIndex) -> Divisor {
  selection.select(index, denominators.denominator(index)).spare
}

// The spare's remainder doesn't depend on the rule for the signs, so it checks that too.
spec fn agrees_with_spare(index: EvenIndex, fraction: Fraction, spare: Divisor) -> Bool {
  suitable(index, spare)
    and fraction.numerator.value().floor_mod(spare)
      == numerator_remainder(index, fraction.denominator, spare)
}

fn check(index: EvenIndex, fraction: Fraction, spare: Divisor) {
  proved require suitable(index, spare)
  claim succeeds == agrees_with_spare(index, fraction, spare)
  claim if fails FailedCheck(failure) { failure.index == index }

  expected = numerator_remainder(index, fraction.denominator, spare)
  if Reducer(spare).remainder(fraction.numerator) != expected { fail FailedCheck { index, spare } }
}
