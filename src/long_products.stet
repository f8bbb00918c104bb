// Long multiplication, in whole numbers. It's proved, so it's used to check a result of the floats.
// That only pays where one factor is short.
part proofs/long_products

import cpu/simd512
import ./carrying { Limb, base, place, value_of, value_of_joined }
import ./products { both }
import ./wholes { Whole }

// Two limbs are taken as one digit, which leaves a quarter of the products.
const pair_base = base * base
type Digit = i32 where -(1 << 26) <= it <= 1 << 26

// With up to this many digits in a factor, a column fits in an Int.
const max_digits = 1 << 10
const max_piece_size = 2 * max_digits

// This many columns are added up at a time, in registers.
const block_size = 64

pub fn times(a: Whole, b: Whole) -> Whole {
  claim result.value() == a.value() * b.value()

  Whole.trimmed(product(a.limbs, b.limbs))
}

fn product(a: [Limb], b: [Limb]) -> List<Limb> {
  claim value_of(result) == value_of(a) * value_of(b)

  if a.size < b.size { return product(b, a) }
  if a.size <= max_piece_size { return piece_product(a, b) }

  cut = a.size / 2
  (low, high) = both(a.size, () => product(a[..cut], b), () => product(a[cut..], b))
  proof value_of_joined(a[..cut], a[cut..])
  carrying.shifted_sum(low, high, cut)
}

simd fn piece_product(long: [Limb], short: [Limb]) -> List<Limb> {
  require short.size <= max_piece_size
  claim value_of(result) == value_of(long) * value_of(short)

  simd512.enable()
  (a, b) = (digits_of(long), digits_of(short))
  blocks = (a.size + b.size).ceil_div(block_size)
  var padded = List<Digit>.filled(b.size + blocks * block_size, 0)
  padded[b.size..][..a.size].copy_from(a)

  var limbs = List<Limb>(), carry = 0
  limbs.reserve_exact(2 * blocks * block_size)
  for block in 0..blocks {
    invariant limbs.size == 2 * block * block_size
    invariant value_of(limbs) + place(limbs.size) * carry == columns_value(a, b, block * block_size)

    at = block * block_size
    window = padded[at..][..b.size + block_size]
    for k, sum in block_columns(window, b) {
      invariant limbs.size == 2 * (at + k)
      invariant value_of(limbs) + place(limbs.size) * carry == columns_value(a, b, at + k)

      prove sum == column(a, b, at + k) by { window_has_column(a, b, window, b.size + k, at + k) }
      carry = push_digit(edit limbs, sum + carry)
    }
  }

  top = Whole.of(carry)
  proof value_of_joined(limbs, top.limbs)
  proof columns_make_product(a, b, blocks * block_size)
  limbs.extend(top.limbs)
  limbs
}

inline fn digits_of(limbs: [Limb]) -> List<Digit> {
  claim result.size == limbs.size.ceil_div(2) and value_of_pairs(result) == value_of(limbs)

  var digits = List<Digit>.filled(limbs.size.ceil_div(2), 0)
  for i in 0..limbs.size / 2 {
    digits[i] = Digit(i32(limbs[2 * i]) + i32(limbs[2 * i + 1]) * base)
  }

  if limbs.size % 2 == 1 { digits[limbs.size / 2] = limbs[limbs.size - 1] }
  proof pairs_keep_value(limbs, digits)
  digits
}

// Adds the number's lowest digit as two limbs, and returns the carry.
inline fn push_digit(edit limbs: List<Limb>, number: Int) -> Int {
  claim limbs.size == old limbs.size + 2
  claim value_of(limbs) + place(limbs.size) * result
    == value_of(old limbs) + place(old limbs.size) * number

  carry = (number + pair_base / 2).floor_div(pair_base)
  (high, low) = wholes.split(number - carry * pair_base)
  proof value_of_joined(limbs, [low, high])
  limbs.extend([low, Limb(high)])
  carry
}

inline fn block_columns(window: [Digit], b: [Digit]) -> [Int; block_size] {
  require b.size <= max_digits, window.size == b.size + block_size
  claim every k in 0..block_size { result[k] == column(window, b, b.size + k) }

  var sums = [0; block_size]
  for j, factor in b {
    invariant every k in 0..block_size { sums[k] == column(window, b[..j], b.size + k) }
    invariant every k in 0..block_size { -j * (1 << 52) <= sums[k] <= j * (1 << 52) }

    for k in 0..block_size { sums[k] += Int(window[b.size - j + k]) * Int(factor) }
  }

  sums
}
