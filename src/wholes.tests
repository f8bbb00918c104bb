import big { Integer }
import ./plain { max_limb }

type AnyLimb = i16 where -max_limb <= it <= max_limb

fn whole(limbs: [AnyLimb]) -> Whole {
  var trimmed = limbs.map(limb => Limb(limb))
  carrying.trim(edit trimmed)
  Whole { limbs: trimmed }
}

fn Whole.integer(self) -> Integer {
  expect @limbs.all(limb => -max_limb <= limb <= max_limb)
  plain.value_of(@limbs)
}

fn scale(limbs: Size) -> Integer { Integer.from_int(base).pow(limbs) }

test "a number is made from an Int, or from its digits" (number: Int, long: big.Nat) {
  expect Whole.of(number).integer() == Integer.from_int(number)
  expect Whole.parse("{each("", "0000000")}{long}").integer() == long.to_integer()
}

test "the arithmetic agrees with the library's" (x: List<AnyLimb>, y: List<AnyLimb>) {
  (a, b) = (whole(x), whole(y))
  expect a.plus(b).integer() == a.integer().add(b.integer())
  expect a.minus(b).integer() == a.integer().sub(b.integer())
  expect a.times(b).integer() == a.integer().mul(b.integer())
  expect a.is_negative() == a.integer().negative and a.is_zero() == a.integer().is_zero()
}

test "so does a product with a number of up to 49 bits" (x: List<AnyLimb>, offset: u16) {
  factor = each(Int(offset), (1 << 49) - Int(offset))
  expect whole(x).times_int(factor).integer() == whole(x).integer().mul_int(factor)
}

fn expect_close_quotient(a: Whole, b: Whole, shift: Size) {
  gap = a.scaled_quotient(b, shift).integer().mul(b.integer()).sub(a.integer().mul(scale(shift)))
  expect gap.abs().mul_int(10).compare(b.integer().abs().mul_int(6)) < 0
}

test "a quotient is within 0.6" (x: List<AnyLimb>, y: List<AnyLimb>, shift: u8) {
  if not whole(y).is_zero() { expect_close_quotient(whole(x), whole(y), shift) }
}

test "so it is for the smallest and the largest numbers of a size" {
  size = each(0, 1, 2, 7, 100)
  smallest = Whole { limbs: List<Limb>.filled(size, -max_limb) + [1] }
  largest = Whole { limbs: List<Limb>.filled(size + 1, max_limb) }
  expect_close_quotient(each(smallest, largest), each(smallest, largest), each(0, 1, 2, 3, 150))
}

test "an exact quotient undoes a product" (x: List<AnyLimb>, y: List<AnyLimb>) {
  (a, b) = (whole(x), whole(y))
  if not b.is_zero() { expect a.times(b).exact_quotient(b).integer() == a.integer() }
}
