// Arithmetic modulo a number that fits in 31 bits, with no division after the setup.
import big

pub const word_limit = 1 << 31

// Two words multiply to less than 2^62, and add up to less than 2^32.
pub type Word = Int where 0 <= it < word_limit
pub type Divisor = Int where 2 <= it < word_limit

// Long lists of primes are kept in this, which has half the size.
pub type Prime = u32 where 2 <= it < word_limit

pub type Modulus { pub readonly value: Divisor, reciprocal: u64 }
  claim @reciprocal == u64.max_value() / u64(@value)

pub fn Modulus.new(value: Divisor) -> Modulus {
  claim result.value == value

  Modulus { value, reciprocal: u64.max_value() / u64(value) }
}

// Returns the remainder of `number`, by Barrett's method.
pub fn Modulus.reduce(self, number: Int) -> Word {
  require number >= 0
  claim result == number % @value

  // The estimate of the quotient is exact, or too low by one.
  quotient = Int(u64(number).mul_high(@reciprocal))
  proof estimate_is_close(number, @value, @reciprocal, quotient)
  rest = number - quotient * @value
  if rest >= @value { rest - @value } else { rest }
}

pub fn Modulus.add(self, a: Word, b: Word) -> Word {
  require a < @value, b < @value
  claim result == (a + b) % @value

  if a + b >= @value { a + b - @value } else { a + b }
}

pub fn Modulus.subtract(self, a: Word, b: Word) -> Word {
  require a < @value, b < @value
  claim result < @value and (result + b) % @value == a

  if a >= b { a - b } else { a - b + @value }
}

pub fn Modulus.negate(self, a: Word) -> Word {
  require a < @value
  claim result < @value and (a + result) % @value == 0

  if a == 0 { 0 } else { @value - a }
}

pub fn Modulus.multiply(self, a: Word, b: Word) -> Word {
  claim result == a * b % @value

  @reduce(a * b)
}

// Returns `a / value` in 32 bits, or up to two less.
pub fn Modulus.fraction(self, a: Word) -> u32 {
  require a < @value

  u32((u64(a) * @reciprocal) >> 32)
}

pub fn Modulus.power(self, base: Word, exponent: Size) -> Word {
  claim result == base.power(exponent) % @value

  var product: Word = 1, square = base, left = exponent
  while left > 0 {
    invariant product < @value
    invariant product * square.power(left) % @value == base.power(exponent) % @value

    proof halve_exponent(product, square, left, @value)

    // Multiplying by 1 costs less than a branch that can't be predicted.
    product = @multiply(product, if left % 2 == 1 { square } else { 1 })
    square = @multiply(square, square)
    left /= 2
  }

  product
}

// Returns 2^exponent modulo each of these. No product waits for the one before it, so this is
// several times as fast as calling `power` for each.
pub fn powers_of_two(moduli: [Modulus], exponent: Size) -> List<Word> {
  claim result.size == moduli.size
  claim every i in 0..moduli.size { result[i] == Int(2).power(exponent) % moduli[i].value }

  if exponent < 63 {
    proof shift_is_power(exponent)
    return moduli.map(modulus => modulus.reduce(1 << exponent))
  }

  roots = powers_of_two(moduli, exponent / 2)
  factor = 1 + exponent % 2
  prove every i in 0..moduli.size {
    roots[i] * roots[i] * factor % moduli[i].value == Int(2).power(exponent) % moduli[i].value
  } by {
    square_and_double(exponent, moduli[i].value)
  }

  List.filled_by(moduli.size, i => moduli[i].reduce(roots[i] * roots[i] * factor))
}

// Returns `a / b`. The modulus has to be a prime that doesn't divide `b`.
pub fn Modulus.divide(self, a: Word, b: Word) -> Word {
  require 0 < b < @value
  claim result == a * (b.power(@value - 2) % @value) % @value

  @multiply(a, @power(b, @value - 2))
}

// Returns the remainder of a number that has these digits in base 2^64, with the lowest first.
pub fn Modulus.reduce_limbs(self, limbs: [u64]) -> Word {
  claim result == big.limbs_value(limbs) % @value

  var rest: Word = 0
  for limb in reverse limbs {
    rest = @reduce((rest << 32) + Int(limb >> 32))
    rest = @reduce((rest << 32) + Int(limb & 0xffff_ffff))
  }

  rest
}

proof fn estimate_is_close(number: Int, value: Int, reciprocal: Int, quotient: Int) {
  require 0 <= number < 1 << 63, value >= 2
  require reciprocal == ((1 << 64) - 1) / value, quotient == number * reciprocal / (1 << 64)
  claim quotient == number / value or quotient == number / value - 1

  prove (1 << 64) - value <= reciprocal * value < 1 << 64
  prove quotient * value <= number < (quotient + 2) * value
}

proof fn halve_exponent(product: Int, base: Int, exponent: Int, value: Int) {
  require product >= 0, base >= 0, exponent >= 0, value > 0

  spec factor = if exponent % 2 == 1 { base } else { 1 }
  claim (product * factor % value) * (base * base % value).power(exponent / 2) % value
    == product * base.power(exponent) % value

  half = exponent / 2
  power_of_product(base, base, half)
  power_of_sum(base, half, half)
  power_of_remainder(base * base, half, value)
}

proof fn square_and_double(exponent: Int, value: Int) {
  require exponent >= 0, value > 0

  spec root = Int(2).power(exponent / 2) % value
  claim root * root * (1 + exponent % 2) % value == Int(2).power(exponent) % value

  power_of_sum(2, exponent / 2, exponent / 2)
}
