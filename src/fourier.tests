fn sample(size: Size) -> List<Pair> {
  List.filled_by(size, i => {
    Pair {
      real: row(k => F64((i * 37 + k) % 19 - 9)),
      imaginary: row(k => F64((i * i + 5 * k) % 23 - 11)),
    }
  })
}

fn is_near(a: Pair, b: Pair) -> Bool {
  gap = a.minus(b)
  gap.real.all(x => x.abs() < 1e-7) and gap.imaginary.all(x => x.abs() < 1e-7)
}

test "a transform has the polynomial's values" {
  size = each(4, 8, 16, 128, 4 * cached_size, 8 * cached_size)
  var values = sample(size)
  forward(edit values)
  for at in [0, 1, 2, 3, size / 3, size - 1] {
    var expected = Pair.zero()
    for pair in reverse sample(size) {
      expected = pair.plus_product(expected, points((size + at) / 4)[at % 4])
    }

    expect is_near(values[at], expected)
  }
}

test "going back gives the coefficients times the size" {
  size = each(4, 8, 16, 128, 4 * cached_size, 8 * cached_size)
  var pairs = sample(size)
  forward(edit pairs)
  backward(edit pairs)
  scale = Complex { real: 1.0 / F64(size), imaginary: 0.0 }
  for i, pair in sample(size) { expect is_near(pairs[i].times(scale), pair) }
}
