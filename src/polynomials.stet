// The terms of a polynomial with fractions for coefficients, and its values modulo a spare prime.
// These are for checks that share no method with the code that found the terms.
import parallel
import ./coefficients { Coefficient }
import ./reducing { Reducer }
import ./spares
import ./wholes { Whole }
import ./wide { Modulus, Remainder }

pub data Term { coefficient: Coefficient, power: Size }

// The sum of the terms at x is exactly `above(terms, x) / below(terms)`.
pub spec fn above(terms: [Term], x: Int) -> Int {
  if terms.size == 0 { return 0 }
  Term { coefficient, power } = terms[0]
  coefficient.numerator.value() * x.power(power) * below(terms[1..])
    + above(terms[1..], x) * coefficient.denominator.value()
}

pub spec fn below(terms: [Term]) -> Int {
  first = terms.first() else return 1
  first.coefficient.denominator.value() * below(terms[1..])
}

// A fraction modulo a spare.
pub data Ratio { above: Remainder, below: Remainder }

// Some terms, from the highest power down, and their coefficients modulo the usual spare.
pub type Polynomial { pub readonly terms: List<Term>, reduced: List<Ratio> }
  claim are_reduced(@reduced, @terms, spares.usual)

spec fn are_reduced(reduced: [Ratio], terms: [Term], spare: Modulus) -> Bool {
  reduced.size == terms.size and every i, term in terms {
    reduced[i].above == term.coefficient.numerator.value().floor_mod(spare)
      and reduced[i].below == term.coefficient.denominator.value().floor_mod(spare)
  }
}

pub fn Polynomial.new(take terms: List<Term>) -> Polynomial {
  claim result.terms == old terms

  reduced = reduce(terms, spares.usual)
  Polynomial { terms, reduced }
}

fn reduce(terms: [Term], spare: Modulus) -> List<Ratio> {
  claim are_reduced(result, terms, spare)

  reducer = Reducer(spare)
  parallel.map(terms, term => {
    Ratio {
      above: reducer.remainder(term.coefficient.numerator),
      below: reducer.remainder(term.coefficient.denominator),
    }
  })
}

// Returns the value at n, modulo a spare. Any but the usual one has to reduce the terms again.
pub fn Polynomial.at(self, n: Whole, spare: Modulus) -> Ratio {
  claim result.above == above(@terms, n.value()).floor_mod(spare)
  claim result.below == below(@terms).floor_mod(spare)

  if spare == spares.usual { return value_at(@terms, @reduced, n, spare) }
  value_at(@terms, reduce(@terms, spare), n, spare)
}

fn value_at(terms: [Term], reduced: [Ratio], n: Whole, spare: Modulus) -> Ratio {
  proved require are_reduced(reduced, terms, spare)
  claim result.above == above(terms, n.value()).floor_mod(spare)
  claim result.below == below(terms).floor_mod(spare)

  x = Reducer(spare).remainder(n)
  var sum = Ratio { above: 0, below: 1 }, weight: Remainder = 1, power = 0
  for i, term in reverse terms {
    invariant power >= 0 and weight == n.value().power(power).floor_mod(spare)
    invariant sum.above == above(terms[i..], n.value()).floor_mod(spare)
    invariant sum.below == below(terms[i..]).floor_mod(spare)

    gap = Size(term.power - power)
    proof higher_power(n.value(), power, gap, spare)
    (weight, power) = (wide.multiply(weight, wide.power(x, gap, spare), spare), term.power)

    own = reduced[i]
    scaled = wide.multiply(own.above, weight, spare)
    sum = Ratio {
      above: wide.reduce(i128(scaled) * sum.below + i128(sum.above) * own.below, spare),
      below: wide.multiply(own.below, sum.below, spare),
    }
  }

  sum
}

proof fn higher_power(x: Int, power: Int, gap: Int, modulus: Int) {
  require power >= 0, gap >= 0, modulus > 0
  claim x.floor_mod(modulus).power(gap) >= 0
  claim x.power(power + gap).floor_mod(modulus)
    == (
      x.power(power).floor_mod(modulus) * x.floor_mod(modulus).power(gap).floor_mod(modulus)
    ).floor_mod(modulus)

  if gap > 0 { higher_power(x, power, gap - 1, modulus) }
}
