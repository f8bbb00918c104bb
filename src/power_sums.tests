import big { Nat }
import ./helpers { natural }
import ./plain
import ./proth

fn Formula.text(self) -> Text {
  var text = List<u8>()
  for i in 0..@size() { @append_term(edit text, i) }
  text.utf8_lossy()
}

fn Formula.total_at(self, n: Nat) -> Nat {
  total = @total(Whole.parse("{n}"))
  expect not total.is_negative()
  value(total)
}

fn value(number: Whole) -> Nat { plain.value_of(number.limbs).magnitude }

test "the formulas from the textbooks" {
  expect formula(0).text() == "n"
  expect formula(1).text() == "1/2*n^2 + 1/2*n"
  expect formula(2).text() == "1/3*n^3 + 1/2*n^2 + 1/6*n"
  expect formula(3).text() == "1/4*n^4 + 1/2*n^3 + 1/4*n^2"
  expect formula(4).text() == "1/5*n^5 + 1/2*n^4 + 1/3*n^3 - 1/30*n"
}

test "a coefficient of 1 or -1 is left out" {
  expect formula(10).text() == "1/11*n^11 + 1/2*n^10 + 5/6*n^9 - n^7 + n^5 - 1/2*n^3 + 5/66*n"
}

test "every coefficient is in lowest terms" {
  for term in formula(each(11, 59, 60)).polynomial.terms {
    expect value(term.coefficient.numerator).gcd(value(term.coefficient.denominator)) == natural(1)
  }
}

// A polynomial of degree k + 1 is fixed by k + 2 of its values, so this checks each whole formula.
test "each total is the powers added one by one" {
  for exponent in 0..=40 {
    sums = formula(exponent)
    var expected = Nat.zero()
    for n in 0..=exponent + 1 {
      expect sums.total_at(natural(n)) == expected
      expected = expected.add(natural(n + 1).pow(exponent))
    }
  }
}

type SmallExponent = Int where 0 <= it <= 20

test "a total grows by the next power, however large n is" (exponent: SmallExponent, n: Nat) {
  sums = formula(exponent)
  next = n.add(natural(1))
  expect sums.total_at(next) == sums.total_at(n).add(next.pow(exponent))
}

test "the sum that Jacob Bernoulli found in half of a quarter of an hour" {
  expect "{formula(10).total_at(natural(1_000))}" == "91409924241424243424241924242500"
}

// With 61 to 66, the first two terms are in every position among the runs and the halves.
test "a total is right however its terms are divided" {
  exponent = each(61, 62, 63, 64, 65, 66, 127, 130)
  var expected = Nat.zero()
  for n in 1..=7 { expected = expected.add(natural(n).pow(exponent)) }
  expect formula(exponent).total_at(natural(7)) == expected
}

type Slip = numerator | sign | denominator | no_denominator | swap

// The first spare would pass these, if the slip were in the series or the denominators.
test "a formula with one wrong coefficient is refused" {
  (exponent, at) = (each(40, 41), each(0, 7, 8, 19))
  var found = coefficients.for_exponent(exponent)
  expect Formula(exponent, found) succeeds

  match each(Slip.all) {
    :numerator => found[at].numerator = found[at].numerator.plus(Whole.of(1))
    :sign => found[at].numerator = found[at].numerator.negated()
    :denominator => found[at].denominator = found[at].denominator.times_int(3)
    :no_denominator => found[at].denominator = Whole.of(0)
    :swap => found.swap(at, 1)
  }

  expect Formula(exponent, found) fails FailedSum.formula
}

test "a total with one wrong limb or the wrong sign is refused" {
  (sums, n) = (formula(each(0, 1, 50)), Whole.parse("123456789012345678901234567890"))
  total = sums.total(n)
  expect sums.check_total(n, total.negated()) fails FailedSum.total(_)
  for at in 0..total.size() {
    var limbs = copy total.limbs
    limbs[at] += 1
    expect sums.check_total(n, Whole.trimmed(limbs)) fails FailedSum.total(_)
  }
}

test "a total is right where n is a multiple of the spare, or one more" {
  n = natural(usual * 3 + each(0, 1))
  expect formula(1).total_at(n) == n.mul(n.add(natural(1))).shr(1)
}

test "a total that's too large by n is refused, even where n is the spare" {
  (sums, n) = (formula(2), Whole.of(each(281_473_567_424_512, 281_473_567_424_513)))
  expect sums.check_total(n, sums.total(n).plus(n)) fails FailedSum.total(_)
}

// The first few primes of the usual spare's form, from that one down.
fn possible_spares() -> List<Int> {
  List.filled_by(100, i => usual - i * (3 << 25)).filter(number => proth.passes_test(number))
}

type Slight = Int where 1 <= it <= 1_000_000

// Each prime goes into n up to twice.
test "a slip that's multiplied by n is refused, whichever primes divide n" (
  exponent: SmallExponent,
  factor: Slight,
  repeats: [u8; 5],
  slip: Slight,
) {
  (sums, divisors) = (formula(exponent), possible_spares())
  var n = Whole.of(factor)
  for i, count in repeats {
    for _ in 0..(Int(count) + 1) % 3 { n = n.times_int(divisors[i]) }
  }

  total = sums.total(n)
  var error = Whole.of(slip)
  for _ in 0..=exponent + 1 {
    expect sums.check_total(n, total.plus(error)) fails FailedSum.total(_)
    error = error.times(n).negated()
  }
}
