import big { Integer }
import ./plain { max_limb }

type AnyLimb = i16 where -max_limb <= it <= max_limb

fn whole(limbs: [AnyLimb]) -> Whole {
  var trimmed = limbs.map(limb => Limb(limb))
  carrying.trim(edit trimmed)
  Whole { limbs: trimmed }
}

fn Whole.value(self) -> Integer {
  expect @limbs.all(limb => -max_limb <= limb <= max_limb)
  plain.value_of(@limbs)
}

fn scale(limbs: Size) -> Integer { Integer.from_int(base).pow(limbs) }

test "a number is made from an Int, or from its digits" (number: Int, long: big.Nat) {
  expect Whole.of(number).value() == Integer.from_int(number)
  expect Whole.parse("{each("", "0000000")}{long}").value() == long.to_integer()
}

test "the arithmetic agrees with the library's" (x: List<AnyLimb>, y: List<AnyLimb>) {
  (a, b) = (whole(x), whole(y))
  expect a.plus(b).value() == a.value().add(b.value())
  expect a.minus(b).value() == a.value().sub(b.value())
  expect a.times(b).value() == a.value().mul(b.value())
  expect a.is_negative() == a.value().negative and a.is_zero() == a.value().is_zero()
}

test "so does a remainder" (x: List<AnyLimb>, offset: u16) {
  modulus = each(Int(offset) + 2, (1 << 49) - Int(offset))
  a = whole(x.repeat(each(1, 20)))
  expect Integer.from_int(a.remainder(modulus))
    == a.value().div_rem_floor(Integer.from_int(modulus))?.remainder
}

fn expect_close_quotient(a: Whole, b: Whole, shift: Size) {
  gap = a.scaled_quotient(b, shift).value().mul(b.value()).sub(a.value().mul(scale(shift)))
  expect gap.abs().mul_int(10).compare(b.value().abs().mul_int(6)) < 0
}

test "a quotient is within 0.6" (x: List<AnyLimb>, y: List<AnyLimb>, shift: u8) {
  if not whole(y).is_zero() { expect_close_quotient(whole(x), whole(y), shift) }
}

test "so it is for the smallest and the largest numbers of a size" {
  size = each(0, 1, 2, 7, 100)
  smallest = Whole { limbs: List<Limb>.filled(size, -max_limb) + [1] }
  largest = Whole { limbs: List<Limb>.filled(size + 1, max_limb) }
  expect_close_quotient(each(smallest, largest), each(smallest, largest), each(0, 1, 2, 3, 150))
}

test "an exact quotient undoes a product" (x: List<AnyLimb>, y: List<AnyLimb>) {
  (a, b) = (whole(x), whole(y))
  if not b.is_zero() { expect a.times(b).exact_quotient(b).value() == a.value() }
}
