test "it agrees with the floats, where both factors are cut in pieces" {
  a = Whole { limbs: List.filled_by(max_piece_size + 9, i => Limb(i * i % 10_001 - 5_000)) }
  b = Whole { limbs: copy a.limbs[..each(0, 1, 70, max_piece_size + 1)] }
  expect times(a, b).minus(a.times(b)).is_zero()
}

test "the largest limbs don't overflow a column" {
  a = Whole { limbs: List<Limb>.filled(max_piece_size, 5_100) }
  b = each(a, a.negated())
  expect times(a, b).minus(a.times(b)).is_zero()
}
