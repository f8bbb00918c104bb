import ./helpers { natural }
import ./plain

test "the first denominators, as OEIS A002445 lists them" {
  expected = [6, 30, 42, 30, 66, 2730, 6, 510, 798, 330, 138, 2730, 6, 870, 14_322, 510, 6]
  for i, value in expected { expect "{denominator(2 * i + 2)}" == "{value}" }
}

test "a denominator may be too large for a word" {
  expect "{denominator(1_000_000)}" == "936123257411127577818510"
}

// A square's root is its own partner.
test "a divisor that's the square root counts once" {
  expect "{denominator(36)}" == "1919190" and "{denominator(100)}" == "33330"
}

test "each coefficient has the plain method's denominator" {
  numbers = plain.numbers_up_to(130)
  for k in 0..=130 {
    found = of_coefficients(k).map(factors => {
      var product = natural(1)
      for factor in factors { product = product.mul(natural(factor)) }
      product
    })

    expect found == plain.coefficients(k, numbers).map(ratio => ratio.denominator)
  }
}

test "a large one is split into factors that fit" {
  all = of_coefficients(5_040)
  expect all.any(factors => factors.size > 1)
  expect all.all(factors => factors.all(factor => 1 < factor < 1 << 49))
}
