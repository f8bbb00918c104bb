import big { Integer }
import random
import ./carrying { base }
import ./plain { max_limb }
import ./reducing { Reducer }
import ./wholes { Whole }
import ./wide

fn value_of(digits: [Int]) -> Integer {
  var total = Integer.from_int(0)
  for digit in reverse digits { total = total.mul_int(base).add_int(digit) }
  total
}

fn expect_value(limbs: [Limb], expected: Integer) {
  expect limbs.all(limb => -max_limb <= limb <= max_limb) and limbs.last() != 0
  expect value_of(limbs.map(limb => Int(limb))) == expected
}

fn expect_columns(a: [Limb], b: [Limb], from: Size, to: Size, max_pairs: Size) {
  var sums = List.filled(max(a.size + b.size, to), 0)
  for i, x in a {
    for j, y in b { sums[i + j] += Int(x) * Int(y) }
  }

  expect_value(columns(a, b, from, to, max_pairs), value_of(sums[from..to]))
}

fn any_limbs(size: Size, seed: Int) -> List<Limb> {
  var rng = random.new(seed)
  List.filled_by(size, _ => Limb(rng.below(2 * max_limb + 1) - max_limb))
}

test "any columns are those of long multiplication" (
  sizes: [u8; 2],
  skipped: u8,
  count: u8,
  seed: Int,
) {
  from = lanes * (Int(skipped) % 64)
  (a, b) = (any_limbs(sizes[0], seed), any_limbs(sizes[1], seed / 2))
  expect_columns(a, b, from, from + lanes * (Int(count) % 64), each(8, 64))
}

test "so is a whole product, however it's cut up" {
  a = any_limbs(each(1, max_short_size, max_short_size + 1, 64, 65, 300), 1)
  expect_columns(a, any_limbs(each(0, 64, 333), 2), 0, 640, each(8, 16, 64))
}

test "so is that of a long number and a much shorter one" {
  expect_columns(any_limbs(9_000, 1), any_limbs(50, 2), each(0, 4_000), 9_056, fourier.max_size)
}

test "a product is the same when it's found a quarter at a time" {
  size = each(16, 32, 2_048)
  (a, b) = (any_limbs(each(1, 9, 16) * size - 3, 1), any_limbs(each(1, 16) * size, 2))
  (whole, quartered) = (product(a, b, size), quartered_product(a, b, size))
  for i in 0..size {
    for k in 0..lanes {
      expect (whole[i].real[k] - quartered[i].real[k]).abs() < 0.01 * F64(size)
      expect (whole[i].imaginary[k] - quartered[i].imaginary[k]).abs() < 0.01 * F64(size)
    }
  }
}

test "the largest limbs don't overflow" {
  a = List<Limb>.filled(each(max_short_size, 512), Limb(each(max_limb, -max_limb)))
  expect_columns(a, List<Limb>.filled(512, max_limb), 0, 1_024, fourier.max_size)
}

test "a shifted sum has the right value" (sizes: [u8; 2], shift: u8, seed: Int) {
  (low, high) = (any_limbs(sizes[0], seed), any_limbs(sizes[1], seed / 2))
  var sums = List.filled(low.size + shift + high.size, 0)
  for i, limb in low { sums[i] += limb }
  for i, limb in high { sums[shift + i] += limb }
  expect_value(carrying.shifted_sum(low, high, shift), value_of(sums))
}

// The error of a transform is greatest where the limbs are as large as they can be, and follow one
// of its frequencies. These change their sign this many times in 2^20 limbs.
fn square_wave(size: Size, changes: Int) -> List<Limb> {
  List.filled_by(size, i => Limb(if ((i * changes) >> 20) % 2 == 0 { max_limb } else { -max_limb }))
}

const largest_size = limbs_per_pair * fourier.max_size

// Of 1,500 waves that were tried, 6 and 426,470 were the worst, with an error of 0.043.
test "the largest transform has room to spare on the worst limbs" {
  set_time_limit(120s)
  limbs = square_wave(largest_size, each(0, 6, 426_470, 1 << 20))
  var worst = 0.0
  for pair in quartered_product(limbs, limbs, fourier.max_size) {
    for values in [pair.real, pair.imaginary] {
      for value in values {
        column = value / F64(fourier.max_size)
        worst = max(worst, (column - column.round()).abs())
      }
    }
  }

  expect worst < 0.1
}

test "so their product is exact, in the largest transform and just past it" {
  set_time_limit(120s)
  number = Whole { limbs: square_wave(largest_size / 2 + each(0, lanes), each(0, 426_470)) }
  square = number.times(number)
  expect square.limbs.all(limb => -max_limb <= limb <= max_limb)

  reducer = Reducer((1 << 49) - 81)
  expect reducer.remainder(square) == wide.power(reducer.remainder(number), 2, reducer.modulus)
}

// Such columns wrap around, so both factors can fill the transform, and a column is twice as large.
test "so are the middle columns of the longest factors that fit" {
  set_time_limit(120s)
  limbs = List<Limb>.filled(largest_size - lanes, max_limb)
  from = limbs.size - lanes
  expected =
    List.filled_by(2 * lanes, i => (limbs.size - (i + 1 - lanes).abs()) * max_limb * max_limb)
  expect_value(columns(limbs, limbs, from, from + 2 * lanes), value_of(expected))
}
