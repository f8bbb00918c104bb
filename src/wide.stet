// Arithmetic modulo a wide number, which is one of 49 bits, in whole numbers. It's far slower than
// that of `rows`, but it's proved, so it's used to check what the floats have found.

pub type Modulus = Int where 2 <= it < 1 << 49
pub type Remainder = Int where 0 <= it < 1 << 49

pub fn reduce(number: i128, modulus: Modulus) -> Remainder {
  claim result == number.floor_mod(modulus)

  Int(number.floor_mod(modulus))
}

pub fn multiply(a: Remainder, b: Remainder, modulus: Modulus) -> Remainder {
  claim result == a * b % modulus

  Int(i128(a) * b % modulus)
}

pub fn power(base: Remainder, exponent: Size, modulus: Modulus) -> Remainder {
  claim result == base.power(exponent) % modulus

  if exponent == 0 { return 1 }
  root = power(base, exponent / 2, modulus)
  square = multiply(root, root, modulus)
  proof square_and_multiply(base, exponent, modulus)
  if exponent % 2 == 1 { multiply(square, base, modulus) } else { square }
}

proof fn square_and_multiply(base: Int, exponent: Int, modulus: Int) {
  require base >= 0, exponent >= 0, modulus > 0

  spec root = base.power(exponent / 2) % modulus
  spec square = root * root % modulus
  claim base.power(exponent) % modulus
    == if exponent % 2 == 1 { square * base % modulus } else { square }

  power_of_sum(base, exponent / 2, exponent / 2)
}

pub proof fn same_sums(a: Int, b: Int, factor: Int, weight: Int, modulus: Int) {
  require modulus > 0, a.floor_mod(modulus) == b.floor_mod(modulus)
  claim (a + factor * weight.floor_mod(modulus)).floor_mod(modulus)
    == (b + factor * weight).floor_mod(modulus)
}
