// Why the columns of long multiplication add up to the product.
part of long_products

spec fn value_of_pairs(digits: [Int]) -> Int {
  last = digits.last() else return 0
  value_of_pairs(digits[..digits.size - 1]) + place(2 * (digits.size - 1)) * last
}

// The sum of a[k - j] * b[j].
spec fn column(a: [Int], b: [Int], k: Int) -> Int {
  last = b.last() else return 0
  column(a, b[..b.size - 1], k) + (a.get(k - (b.size - 1)) else 0) * last
}

// The value of the first `count` columns.
spec fn columns_value(a: [Int], b: [Int], count: Int) -> Int {
  if count <= 0 {
    0
  } else {
    columns_value(a, b, count - 1) + place(2 * (count - 1)) * column(a, b, count - 1)
  }
}

proof fn window_has_column(a: [Int], b: [Int], window: [Int], in_window: Int, in_a: Int) {
  require b.size <= in_window < window.size
  require every i, limb in window { limb == (a.get(i + in_a - in_window) else 0) }
  claim column(window, b, in_window) == column(a, b, in_a)

  if b.size > 0 {
    window_has_column(a, b[..b.size - 1], window, in_window, in_a)
  }
}

proof fn one_more_row(a: [Int], b: [Int], count: Int) {
  require b.size > 0, count >= 0

  spec j = b.size - 1
  claim columns_value(a, b, count)
    == columns_value(a, b[..j], count)
      + b[j] * place(2 * j) * value_of_pairs(a[..min(max(count - j, 0), a.size)])

  if count > 0 {
    one_more_row(a, b, count - 1)
    i = count - 1 - j
    if 0 <= i < a.size {
      carrying.places_multiply(2 * i, 2 * j)
      prove value_of_pairs(a[..i + 1]) == value_of_pairs(a[..i]) + place(2 * i) * a[i]
    }
  }
}

proof fn no_rows(a: [Int], count: Int) {
  claim columns_value(a, [], count) == 0

  if count > 0 { no_rows(a, count - 1) }
}

proof fn columns_make_product(a: [Int], b: [Int], count: Int) {
  require count >= a.size + b.size
  claim columns_value(a, b, count) == value_of_pairs(a) * value_of_pairs(b)

  if b.size > 0 {
    columns_make_product(a, b[..b.size - 1], count)
    one_more_row(a, b, count)
  } else {
    no_rows(a, count)
  }
}

proof fn pairs_keep_value(limbs: [Int], digits: [Int]) {
  require digits.size == limbs.size.ceil_div(2)
  require every i, digit in digits { digit == limbs[2 * i] + base * (limbs.get(2 * i + 1) else 0) }
  claim value_of_pairs(digits) == value_of(limbs)
  decreases digits.size

  if digits.size > 0 {
    cut = 2 * (digits.size - 1)
    pairs_keep_value(limbs[..cut], digits[..digits.size - 1])
    value_of_joined(limbs[..cut], limbs[cut..])
  }
}
