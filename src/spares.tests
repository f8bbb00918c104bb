test "each spare that n is multiplied by gives way to a slightly smaller one" {
  var n = Whole.of(each(1, 12_345)), last = usual + 1
  expect for_total(n) == usual
  for _ in 0..30 {
    spare = for_total(n)
    expect last - last / 1_000 < spare < last
    (n, last) = (n.times_int(spare), spare)
  }
}
