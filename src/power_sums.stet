// Faulhaber's formula for S(n) = 1^k + 2^k + … + n^k, which is
//
//     the sum of C(k+1, j) / (k+1) * B(j) * n^(k+1-j), for j from 0 to k,
//
// with +1/2 in place of B(1).
import parallel
import ./coefficients { Coefficient }
import ./digits
import ./indexes { Exponent }
import ./primes
import ./products { both }
import ./polynomials { Polynomial, Term, above, below }
import ./reducing { Reducer }
import ./spares { usual }
import ./wholes { Whole }
import ./wide

// A total's terms are added as fractions in up to this many runs, and the runs as whole numbers.
const max_runs = 16

// A wrong formula can only pass its check if its error has a root here, modulo the spare. Any large
// number would do, and these are the digits of the square root of 2.
const sample = 141_421_356_237_309

// Only a bug or faulty hardware can cause this.
pub type FailedSum = formula | total(spare: Int)

pub FailedSum is Shown {
  fn text(self) -> LogLine {
    match self {
      :formula => "the formula failed its check modulo the spare prime {usual}"
      :total(spare) => "the total failed its check modulo the spare prime {spare}"
    }
  }
}

// A polynomial in n. The highest power comes first, and no coefficient is 0.
pub type Formula { pub readonly exponent: Exponent, polynomial: Polynomial }
  claim has_faulhabers_terms(@polynomial.terms, @exponent)
  claim grows_by_the_power(@polynomial.terms, @exponent)

// The first two terms are n^(k+1)/(k+1) and n^k/2. The others have every second power from there
// down, and coefficients that have passed their own checks.
spec fn has_faulhabers_terms(terms: [Term], k: Exponent) -> Bool {
  terms.size == min(k + 1, 2) + k / 2
    and is_one_over(terms[0], k + 1, power: k + 1)
    and (k == 0 or is_one_over(terms[1], 2, power: k))
    and (every i in 2..terms.size { terms[i].power == k + 3 - 2 * i })
    and coefficients.are_checked(terms[min(k + 1, 2)..].map(term => term.coefficient), k)
}

spec fn is_one_over(term: Term, denominator: Int, power: Int) -> Bool {
  term.coefficient.numerator.value() == 1
    and term.coefficient.denominator.value() == denominator
    and term.power == power
}

// S(x) - S(x - 1) is x^k, modulo the usual spare, at the sample. With no constant term, only the
// true formula grows like that everywhere.
spec fn grows_by_the_power(terms: [Term], k: Int) -> Bool {
  below(terms).floor_mod(usual) != 0
    and (above(terms, sample) - above(terms, sample - 1)).floor_mod(usual)
      == (Int(sample).power(k) * below(terms)).floor_mod(usual)
}

pub fn formula(exponent: Exponent) -> Formula {
  claim if succeeds { result.exponent == exponent }

  Formula(exponent, coefficients.for_exponent(exponent))
}

fn Formula.new(exponent: Exponent, take found: List<Coefficient>) -> Formula {
  proved require coefficients.are_checked(found, exponent)
  claim if succeeds { result.exponent == exponent }

  var terms: List<Term> = [one_over(exponent + 1, power: exponent + 1)]
  if exponent > 0 { terms.push(one_over(2, power: exponent)) }
  spec first_terms = terms
  for at, coefficient in take found {
    invariant terms.size == first_terms.size + at and terms[..first_terms.size] == first_terms
    invariant every i in 0..at {
      terms[2 + i].coefficient == (old found)[i] and terms[2 + i].power == exponent - 1 - 2 * i
    }

    terms.push(Term { coefficient, power: exponent - 1 - 2 * at })
  }

  prove terms[first_terms.size..].map(term => term.coefficient) == old found
  polynomial = Polynomial(terms)
  check_growth(polynomial, exponent)
  Formula { exponent, polynomial }
}

fn one_over(denominator: Int, power: Size) -> Term {
  Term {
    coefficient: Coefficient { numerator: Whole.of(1), denominator: Whole.of(denominator) },
    power,
  }
}

// The first spare's remainders come from the same series and denominators as the others. This check
// uses neither.
fn check_growth(polynomial: Polynomial, exponent: Exponent) {
  claim succeeds == grows_by_the_power(polynomial.terms, exponent)

  now = polynomial.at(Whole.of(sample), usual)
  before = polynomial.at(Whole.of(sample - 1), usual)
  expected = wide.multiply(wide.power(sample, exponent, usual), now.below, usual)
  prove expected == (Int(sample).power(exponent) * below(polynomial.terms)).floor_mod(usual)
  if now.below == 0 or (now.above - before.above).floor_mod(usual) != expected {
    fail FailedSum.formula
  }
}

// Returns S(n).
pub fn Formula.total(self, n: Whole) -> Whole {
  claim if succeeds { @is_total(n, result) }

  // Every prime divides 0, so none could check this, but there's nothing to add up.
  if n.is_zero() { return Whole.of(0) }

  total = unchecked_total(@polynomial.terms, n)
  @check_total(n, total)
  total
}

// S(0) is 0. Any other total is the formula's value at n, modulo a spare that divides neither n nor
// a denominator.
pub spec fn Formula.is_total(self, n: Whole, total: Whole) -> Bool {
  if n.value() == 0 { return total.value() == 0 }
  spare = spares.for_total(n)
  spares.is_spare(spare)
    and n.value().floor_mod(spare) != 0
    and below(@polynomial.terms).floor_mod(spare) != 0
    and (total.value() * below(@polynomial.terms)).floor_mod(spare)
      == above(@polynomial.terms, n.value()).floor_mod(spare)
}

// A slip of under 46 bits never passes for the total, however many times it's then multiplied by n.
pub proof fn multiplied_slips_are_caught(
  sums: Formula,
  n: Whole,
  total: Whole,
  wrong: Whole,
  slip: Int,
  times: Int,
) {
  require sums.is_total(n, total), n.value() > 0, 0 < slip.abs() < 1 << 46, times >= 0
  require wrong.value() == total.value() + slip * n.value().power(times)
  claim not sums.is_total(n, wrong)

  spec spare = spares.for_total(n)

  // The spare divides none of the three factors of the gap between the two sides of the check.
  primes.divides_no_power(spare, n.value(), times)

  // The slip is smaller than the spare.
  primes.divides_no_product(spare, slip, n.value().power(times))
  primes.divides_no_product(spare, slip * n.value().power(times), below(sums.polynomial.terms))
}

fn Formula.check_total(self, n: Whole, total: Whole) {
  require not n.is_zero()
  claim succeeds == @is_total(n, total)

  spare = spares.for_total(n)
  expected = @polynomial.at(n, spare)
  found = wide.multiply(Reducer(spare).remainder(total), expected.below, spare)
  prove found == (total.value() * below(@polynomial.terms)).floor_mod(spare)
  if expected.below == 0 or found != expected.above { fail FailedSum.total(spare) }
}

fn unchecked_total(terms: [Term], n: Whole) -> Whole {
  // Every run but the first has the same size, which is a power of 2.
  run_size = 1 << ((terms.size - 1) / max_runs).bit_width()
  count = terms.size.ceil_div(run_size)
  powers = Powers(n, 2 * low_half(max(terms.size, 2)))
  runs = parallel.filled_by(count, i => {
    end = terms.size - (count - 1 - i) * run_size
    fraction_sum(terms[max(end - run_size, 0)..end], powers)
  })

  (common, scales) = wholes.cofactors_of(runs.map(run => run.coefficient.denominator))
  lowest = powers.of(runs[count - 1].power)
  scaled = whole_sum(runs, scales.map(scale => scale.times(lowest)), powers)
  if scaled.is_negative() { panic("a sum of powers isn't negative") }
  scaled.exact_quotient(common)
}

// Item i is n^(2^i).
type Powers { squares: List<Whole> }

fn Powers.new(n: Whole, highest: Size) -> Powers {
  var squares: List<Whole> = [n]
  for i in 1..highest.bit_width() { squares.push(squares[i - 1].times(squares[i - 1])) }
  Powers { squares }
}

fn Powers.of(self, exponent: Size) -> Whole {
  if exponent == 0 { return Whole.of(1) }
  bit = exponent.bit_width() - 1
  if exponent == 1 << bit { @squares[bit] } else { @squares[bit].times(@of(exponent - (1 << bit))) }
}

// Cutting a list near its middle keeps the factors of each product about the same size. With a
// power of 2 after the cut, the halves are nearly always a square of n apart.
fn low_half(size: Size) -> Size { 1 << ((size - 1).bit_width() - 1) }

// Returns one term that has the same value as these. Its coefficient isn't in lowest terms.
fn fraction_sum(terms: [Term], powers: Powers) -> Term {
  if terms is [term] { return term }
  if terms is [high, low] { return added(high, low, powers) }

  cut = terms.size - low_half(terms.size)
  added(fraction_sum(terms[..cut], powers), fraction_sum(terms[cut..], powers), powers)
}

fn added(high: Term, low: Term, powers: Powers) -> Term {
  (a, b) = (high.coefficient, low.coefficient)
  scale = b.denominator.times(powers.of(high.power - low.power))
  numerator = a.numerator.times(scale).plus(b.numerator.times(a.denominator))
  Term {
    coefficient: Coefficient { numerator, denominator: a.denominator.times(b.denominator) },
    power: low.power,
  }
}

// Returns the sum of each term's numerator times its scale, divided by the lowest power of n.
fn whole_sum(terms: [Term], scales: [Whole], powers: Powers) -> Whole {
  if terms is [term] { return term.coefficient.numerator.times(scales[0]) }

  cut = terms.size - low_half(terms.size)
  (high, low) = both(
    terms.sum(term => term.coefficient.numerator.size()),
    () => whole_sum(terms[..cut], scales[..cut], powers)
      .times(powers.of(terms[cut - 1].power - terms[terms.size - 1].power)),
    () => whole_sum(terms[cut..], scales[cut..], powers),
  )

  high.plus(low)
}

pub fn Formula.size(self) -> Size {
  // This many terms are printed, so none of Faulhaber's is left out.
  claim result == min(@exponent + 1, 2) + @exponent / 2

  @polynomial.terms.size
}

// The first `count` terms, written so that an algebra system can read them, as in
// `1/2*n^2 + 1/2*n`.
pub spec fn Formula.written(self, count: Int) -> [u8] {
  if count <= 0 { [] } else { @written(count - 1) + @written_term(count - 1) }
}

// The first coefficient is 1/(k+1), so it never needs a sign.
pub spec fn Formula.written_term(self, i: Int) -> [u8] {
  term = @polynomial.terms.get(i) else return []
  sign = if term.coefficient.numerator.value() < 0 { " - " } else { " + " }
  if i == 0 { unsigned(term) } else { sign.bytes + unsigned(term) }
}

spec fn unsigned(term: Term) -> [u8] {
  top = term.coefficient.numerator.value().abs()
  bottom = term.coefficient.denominator.value().abs()
  fraction = if bottom == 1 { decimal(top) } else { decimal(top) + "/" + decimal(bottom) }
  power = if term.power == 1 { "n".bytes } else { "n^".bytes + decimal(term.power) }
  if top == 1 and bottom == 1 { power } else { fraction + "*" + power }
}

pub fn Formula.append_term(self, edit text: List<u8>, i: Size) {
  claim text == old text + @written_term(i)

  term = @polynomial.terms[i]
  if i > 0 {
    text.extend(if term.coefficient.numerator.is_negative() { " - " } else { " + " })
  }

  append_unsigned(edit text, term)
  proof wholes.top_limb_decides(term.coefficient.numerator)
}

fn append_unsigned(edit text: List<u8>, term: Term) {
  claim text == old text + unsigned(term) and term.coefficient.numerator.is_balanced()

  Term { coefficient, power } = term
  is_whole = coefficient.denominator.is_one_or_minus_one()
  if not (is_whole and coefficient.numerator.is_one_or_minus_one()) {
    digits.append(edit text, coefficient.numerator)
    if not is_whole {
      text.push('/')
      digits.append(edit text, coefficient.denominator)
    }

    text.push('*')
  }

  proof wholes.top_limb_decides(coefficient.numerator)
  text.extend(if power == 1 { "n" } else { "n^{power}" })
}
