// Faulhaber's formula for S(n) = 1^k + 2^k + … + n^k, which is
//
//     the sum of C(k+1, j) / (k+1) * B(j) * n^(k+1-j), for j from 0 to k,
//
// with +1/2 in place of B(1).
import big { Nat }
import parallel
import ./bernoulli
import ./fractions { Fraction, exact_quotient }
import ./indexes { Index }

type Term { coefficient: Fraction, power: Size }

// A polynomial in n. The highest power comes first, and no coefficient is 0.
pub type Formula { terms: List<Term> } where terms.size > 0

pub fn formula(exponent: Index) -> Formula {
  degree = exponent + 1
  binomials = binomial_row(degree)
  terms = parallel.filled_by(degree, j => {
    number = if j == 1 { Fraction.of(1, 2) } else { bernoulli.number(j) }
    Term { coefficient: number.scaled(binomials[j], natural(degree)), power: degree - j }
  })

  Formula { terms: terms.filter(term => not term.coefficient.numerator.is_zero()) }
}

// Returns C(n, 0) to C(n, n).
fn binomial_row(n: Size) -> List<Nat> {
  var row: List<Nat> = [natural(1)]
  for j in 0..n {
    row.push(exact_quotient(row[j].mul(natural(n - j)), natural(j + 1)))
  }

  row
}

// Writes the formula so that an algebra system can read it, as in `1/2*n^2 + 1/2*n`.
pub fn Formula.text(self) -> Text {
  parallel.filled_by(@terms.size, i => @terms[i].text(is_first: i == 0)).join("")
}

// The first coefficient is 1/(k+1), so it never needs a sign.
fn Term.text(self, is_first: Bool) -> Text {
  sign = if is_first { "" } else if @coefficient.numerator.negative { " - " } else { " + " }
  size = Fraction { ..@coefficient, numerator: @coefficient.numerator.abs() }
  factor = if size == Fraction.of(1, 1) { "" } else { "{size.decimal()}*" }
  if @power == 1 { "{sign}{factor}n" } else { "{sign}{factor}n^{@power}" }
}

fn natural(number: Size) -> Nat { Nat.from_u64(u64(number)) }
