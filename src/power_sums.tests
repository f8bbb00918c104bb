test "the formulas from the textbooks" {
  expect formula(0).text() == "n"
  expect formula(1).text() == "1/2*n^2 + 1/2*n"
  expect formula(2).text() == "1/3*n^3 + 1/2*n^2 + 1/6*n"
  expect formula(3).text() == "1/4*n^4 + 1/2*n^3 + 1/4*n^2"
  expect formula(4).text() == "1/5*n^5 + 1/2*n^4 + 1/3*n^3 - 1/30*n"
}

test "a coefficient of 1 or -1 is left out" {
  expect formula(10).text() == "1/11*n^11 + 1/2*n^10 + 5/6*n^9 - n^7 + n^5 - 1/2*n^3 + 5/66*n"
}

test "every coefficient is in lowest terms" {
  for term in formula(each(11, 59, 60)).terms {
    expect term.coefficient.numerator.magnitude.gcd(term.coefficient.denominator) == natural(1)
  }
}

// A polynomial of degree k + 1 is fixed by k + 2 of its values, so this checks each whole formula.
test "each total is the powers added one by one" {
  for exponent in 0..=40 {
    sums = formula(exponent)
    var expected = Nat.zero()
    for n in 0..=exponent + 1 {
      expect sums.total(natural(n)) == expected
      expected = expected.add(natural(n + 1).pow(exponent))
    }
  }
}

type SmallExponent = Int where 0 <= it <= 20

test "a total grows by the next power, however large n is" (exponent: SmallExponent, n: Nat) {
  sums = formula(exponent)
  next = n.add(natural(1))
  expect sums.total(next) == sums.total(n).add(next.pow(exponent))
}

test "the sum that Jacob Bernoulli found in half of a quarter of an hour" {
  expect "{formula(10).total(natural(1_000))}" == "91409924241424243424241924242500"
}
