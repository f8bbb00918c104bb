test "the first denominators, as OEIS A002445 lists them" {
  expected = [6, 30, 42, 30, 66, 2730, 6, 510, 798, 330, 138, 2730, 6, 870, 14_322, 510, 6]
  for i, value in expected { expect "{denominator(2 * i + 2)}" == "{value}" }
}

test "a denominator may be too large for a word" {
  expect "{denominator(1_000_000)}" == "936123257411127577818510"
}
