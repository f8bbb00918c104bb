import big { Integer }
import ./plain

fn expect_remainder(limbs: [Limb], modulus: Modulus) {
  expect Integer.from_int(Reducer(modulus).remainder(Whole.trimmed(limbs)))
    == plain.value_of(limbs).div_rem_floor(Integer.from_int(modulus))?.remainder
}

test "a remainder agrees with the library's" (limbs: List<Limb>, offset: u16) {
  expect_remainder(limbs.repeat(each(1, 20)), each(Int(offset) + 2, (1 << 49) - 1 - Int(offset)))
}

test "the largest limbs don't overflow, at either end of a block" {
  size = each(block_size - 1, block_size, block_size + 1, 3 * block_size)
  expect_remainder(List.filled(size, each(Limb.min_value(), Limb.max_value())), (1 << 49) - 1)
}
