// Faulhaber's formula for S(n) = 1^k + 2^k + … + n^k, which is
//
//     the sum of C(k+1, j) / (k+1) * B(j) * n^(k+1-j), for j from 0 to k,
//
// with +1/2 in place of B(1).
import big { Integer, Nat }
import parallel
import ./bernoulli
import ./fractions { Fraction, exact_quotient }
import ./indexes { Index }

type Term { coefficient: Fraction, power: Size }

// A polynomial in n. The highest power comes first, and no coefficient is 0.
pub type Formula { terms: List<Term> } where terms.size > 0

pub fn formula(exponent: Index) -> Formula {
  degree = exponent + 1
  binomials = binomial_row(degree)
  terms = parallel.filled_by(degree, j => {
    number = if j == 1 { Fraction.of(1, 2) } else { bernoulli.number(j) }
    Term { coefficient: number.scaled(binomials[j], natural(degree)), power: degree - j }
  })

  Formula { terms: terms.filter(term => not term.coefficient.numerator.is_zero()) }
}

// Returns C(n, 0) to C(n, n).
fn binomial_row(n: Size) -> List<Nat> {
  var row: List<Nat> = [natural(1)]
  for j in 0..n {
    row.push(exact_quotient(row[j].mul(natural(n - j)), natural(j + 1)))
  }

  row
}

// Returns S(n).
pub fn Formula.total(self, n: Nat) -> Nat {
  var common = natural(1)
  for term in @terms {
    denominator = term.coefficient.denominator
    common = common.mul(exact_quotient(denominator, common.gcd(denominator)))
  }

  scaled = scaled_sum(@terms, common, n, 0)
  if scaled.negative { panic("a sum of powers isn't negative") }
  exact_quotient(scaled.magnitude, common)
}

// Returns the sum of the terms, times `common` and divided by n^lowest_power. Halving the list
// keeps the factors of each product about the same size, which is much faster for a long n.
fn scaled_sum(terms: [Term], common: Nat, n: Nat, lowest_power: Size) -> Integer {
  if terms is [term] {
    scale = exact_quotient(common, term.coefficient.denominator)
    return term.coefficient.numerator.mul(scale.mul(n.pow(term.power - lowest_power)).to_integer())
  }

  half = terms.size / 2
  middle_power = terms[half - 1].power
  high = scaled_sum(terms[..half], common, n, middle_power)
  low = scaled_sum(terms[half..], common, n, lowest_power)
  high.mul(n.pow(middle_power - lowest_power).to_integer()).add(low)
}

// Writes the formula so that an algebra system can read it, as in `1/2*n^2 + 1/2*n`.
pub fn Formula.text(self) -> Text {
  parallel.filled_by(@terms.size, i => @terms[i].text(is_first: i == 0)).join("")
}

// The first coefficient is 1/(k+1), so it never needs a sign.
fn Term.text(self, is_first: Bool) -> Text {
  sign = if is_first { "" } else if @coefficient.numerator.negative { " - " } else { " + " }
  size = Fraction { ..@coefficient, numerator: @coefficient.numerator.abs() }
  factor = if size == Fraction.of(1, 1) { "" } else { "{size.decimal()}*" }
  if @power == 1 { "{sign}{factor}n" } else { "{sign}{factor}n^{@power}" }
}

fn natural(number: Size) -> Nat { Nat.from_u64(u64(number)) }
