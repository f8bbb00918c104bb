// The terms of a polynomial with fractions for coefficients, and its values modulo a second spare
// prime. These are for checks that share no method with the code that found the terms.
import parallel
import ./coefficients { Coefficient }
import ./primes
import ./proth
import ./reducing { Reducer }
import ./wholes { Whole }
import ./wide { Residue }

// It's too small to be a `proth.WidePrime`, so no numerator is built from it.
pub const spare = (8_388_566 << 25) + 1

claim primes.prime(spare) and spare < 1 << 48 by {
  prove is_spare_prime == proth.passes_test(spare)
}

const is_spare_prime: Bool = proth.passes_test(spare)

pub data Term { coefficient: Coefficient, power: Size }

// The sum of the terms at x is exactly `above(terms, x) / below(terms)`.
pub spec fn above(terms: [Term], x: Int) -> Int {
  if terms.size == 0 { return 0 }
  Term { coefficient, power } = terms[0]
  coefficient.numerator.value() * x.power(power) * below(terms[1..])
    + above(terms[1..], x) * coefficient.denominator.value()
}

pub spec fn below(terms: [Term]) -> Int {
  first = terms.first() else return 1
  first.coefficient.denominator.value() * below(terms[1..])
}

// A fraction modulo the spare.
pub data Ratio { above: Residue, below: Residue }

// Some terms, from the highest power down, and their coefficients modulo the spare.
pub type Polynomial { pub readonly terms: List<Term>, reduced: List<Ratio> }
  claim @reduced.size == @terms.size
  claim every i, term in @terms {
    @reduced[i].above == term.coefficient.numerator.value().floor_mod(spare)
      and @reduced[i].below == term.coefficient.denominator.value().floor_mod(spare)
  }

const reducer = Reducer(spare)

pub fn remainder(number: Whole) -> Residue {
  claim result == number.value().floor_mod(spare)

  reducer.remainder(number)
}

pub fn Polynomial.new(take terms: List<Term>) -> Polynomial {
  claim result.terms == old terms

  reduced = parallel.map(terms, term => {
    Ratio {
      above: remainder(term.coefficient.numerator),
      below: remainder(term.coefficient.denominator),
    }
  })

  Polynomial { terms, reduced }
}

// Returns the value at n, modulo the spare.
pub fn Polynomial.at(self, n: Whole) -> Ratio {
  claim result.above == above(@terms, n.value()).floor_mod(spare)
  claim result.below == below(@terms).floor_mod(spare)

  x = remainder(n)
  var sum = Ratio { above: 0, below: 1 }, weight: Residue = 1, power = 0
  for i, term in reverse @terms {
    invariant power >= 0 and weight == n.value().power(power).floor_mod(spare)
    invariant sum.above == above(@terms[i..], n.value()).floor_mod(spare)
    invariant sum.below == below(@terms[i..]).floor_mod(spare)

    gap = Size(term.power - power)
    proof higher_power(n.value(), power, gap, spare)
    (weight, power) = (wide.multiply(weight, wide.power(x, gap, spare), spare), term.power)

    own = @reduced[i]
    scaled = wide.multiply(own.above, weight, spare)
    sum = Ratio {
      above: wide.reduce(i128(scaled) * sum.below + i128(sum.above) * own.below, spare),
      below: wide.multiply(own.below, sum.below, spare),
    }
  }

  sum
}

proof fn higher_power(x: Int, power: Int, gap: Int, modulus: Int) {
  require power >= 0, gap >= 0, modulus > 0
  claim x.floor_mod(modulus).power(gap) >= 0
  claim x.power(power + gap).floor_mod(modulus)
    == (
      x.power(power).floor_mod(modulus) * x.floor_mod(modulus).power(gap).floor_mod(modulus)
    ).floor_mod(modulus)

  if gap > 0 { higher_power(x, power, gap - 1, modulus) }
}
