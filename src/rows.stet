// Exact modular arithmetic on eight numbers at once, which are held as floats.
//
// A float holds any whole number below 2^53, and a fused multiply-add gives the part of a product
// that rounding loses. Remainders here may be negative, which saves a correction after each step.
import cpu/simd512

pub const lanes = 8

pub type Row = [F64; lanes]

// Adding this to a float of up to 2^51 leaves no room for a fraction, and so rounds it.
const rounder = 6_755_399_441_055_744.0

// A modulus for each lane, of up to 2^49.
pub data Moduli { values: Row, inverses: Row }

pub inline fn Moduli.new(values: Row) -> Moduli {
  Moduli { values, inverses: row(k => 1.0 / values[k]) }
}

pub inline fn row(item: fn(Int) -> F64) -> Row {
  var items = [0.0; lanes]
  for k in 0..lanes { items[k] = item(k) }
  items
}

pub inline fn repeated(item: F64) -> Row { [item; lanes] }

pub inline fn plus(a: Row, b: Row) -> Row { row(k => a[k] + b[k]) }
pub inline fn minus(a: Row, b: Row) -> Row { row(k => a[k] - b[k]) }

// Adds in pairs, so that no addition waits long for the others.
pub inline fn sum(a: Row) -> F64 {
  ((a[0] + a[4]) + (a[2] + a[6])) + ((a[1] + a[5]) + (a[3] + a[7]))
}

pub inline fn to_int(a: F64) -> Int { a.to_int() else panic("a row has only whole numbers") }

// Returns `a * b`, rounded to a whole number.
pub inline fn rounded_product(a: F64, b: F64) -> F64 { a.mul_add(b, rounder) - rounder }

// Returns remainders of `a * b`, which may be up to 2^51 times the modulus. If it's x times that
// limit, they're no further from 0 than (1 + x) / 2 times the modulus.
pub inline fn Moduli.multiply(self, a: Row, b: Row) -> Row {
  row(k => {
    high = a[k] * b[k]
    low = a[k].mul_add(b[k], -high)
    (-rounded_product(high, @inverses[k])).mul_add(@values[k], high) + low
  })
}

// Returns the remainders that are nearest to 0.
pub inline fn Moduli.reduce(self, a: Row) -> Row {
  row(k => (-rounded_product(a[k], @inverses[k])).mul_add(@values[k], a[k]))
}

// Returns the remainders that aren't negative. The moduli have to be words, and the numbers nearer
// to 0 than they are.
pub inline fn Moduli.to_words(self, a: Row) -> [u32; lanes] {
  var words = [u32(0); lanes]
  for k in 0..lanes {
    // This puts the number in the lowest bits of the float.
    words[k] = u32.wrap((a[k] + if a[k] < 0.0 { @values[k] + rounder } else { rounder }).bits())
  }

  words
}

pub inline fn Moduli.power(self, base: Row, exponents: [Int; lanes]) -> Row {
  var product = repeated(1.0), square = base, all_bits = 0, bit = 1
  for k in 0..lanes { all_bits |= exponents[k] }
  while bit <= all_bits {
    product = @multiply(product, row(k => if (exponents[k] & bit) != 0 { square[k] } else { 1.0 }))
    square = @multiply(square, square)
    bit *= 2
  }

  @reduce(product)
}

// The moduli have to be primes that don't divide the numbers.
pub simd fn Moduli.invert(self, a: Row) -> Row {
  simd512.enable()
  var exponents = [0; lanes]
  for k in 0..lanes { exponents[k] = to_int(@values[k]) - 2 }
  @power(a, exponents)
}

// Raises each base to its own power, modulo its own number. That's about twenty times as fast as
// calling `Modulus.power` for each.
pub fn powers(moduli: [u32], bases: [u32], exponents: [u32]) -> List<u32> {
  require bases.size == moduli.size, exponents.size == moduli.size

  var found = List<u32>()
  found.reserve(moduli.size + side_by_side)
  for at in 0..moduli.size by side_by_side {
    found.extend(block_powers(block(moduli, at), block(bases, at), block(exponents, at)))
  }

  found.truncate(moduli.size)
  found
}

// Four rows keep the processor busy while each waits for its last product.
const side_by_side = 4 * lanes

type Block = [u32; side_by_side]

// The last block is padded with twos.
inline fn block(numbers: [u32], at: Size) -> Block {
  var items = [u32(2); side_by_side]
  if at + side_by_side <= numbers.size {
    for k in 0..side_by_side { items[k] = numbers[at + k] }
  } else {
    items[..numbers.size - at].copy_from(numbers[at..])
  }

  items
}

// All of the numbers have to be words.
simd fn block_powers(values: Block, bases: Block, exponents: Block) -> Block {
  simd512.enable()
  var moduli = [Moduli { values: repeated(0.0), inverses: repeated(0.0) }; 4]
  var products = [repeated(1.0); 4], squares = [repeated(0.0); 4], bits = [[u64(0); lanes]; 4]
  for i in 0..4 {
    moduli[i] = Moduli(row(k => F64(values[i * lanes + k])))
    squares[i] = row(k => F64(bases[i * lanes + k]))
    for k in 0..lanes { bits[i][k] = exponents[i * lanes + k] }
  }

  var all_bits = u32(0), bit = u64(1)
  for k in 0..side_by_side { all_bits |= exponents[k] }
  for i in 0..4 { squares[i] = moduli[i].multiply(squares[i], repeated(1.0)) }

  while bit <= all_bits {
    for i in 0..4 {
      factors = row(k => if (bits[i][k] & bit) != 0 { squares[i][k] } else { 1.0 })
      products[i] = moduli[i].multiply(products[i], factors)
      squares[i] = moduli[i].multiply(squares[i], squares[i])
    }

    bit *= 2
  }

  var found = [u32(0); side_by_side]
  for i in 0..4 {
    found[i * lanes..][..lanes].copy_from(moduli[i].to_words(products[i]))
  }

  found
}
