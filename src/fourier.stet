// Fourier transforms of eight polynomials side by side.
//
// A polynomial with n complex coefficients is taken modulo X^n - i. It then holds 2n real ones,
// with the upper half as the imaginary parts. A transform splits X^n - c into its four factors
// X^(n/4) - r, where r^4 = c, until only the values at the roots are left. The factors are numbered
// like a heap: the first is 1, and k splits into 4k to 4k + 3.
import math { pi }
import cpu/simd512
import ./rows { Row, repeated, row }

pub data Pair { real: Row, imaginary: Row }
pub data Complex { real: F64, imaginary: F64 }

pub const max_size = 1 << 15

// Up to this size, a polynomial stays in the nearest cache.
const cached_size = 256

// Item k has r, r^2 and r^3, for the r that splits factor k.
const splitters: List<[Complex; 3]> = List.filled_by(max_size / 2, k => {
  angle = angle_of(4 * max(k, 1))
  [unit(angle), unit(2.0 * angle), unit(3.0 * angle)]
})

// Factor k is X^m - c, for the c that has this angle.
fn angle_of(k: Size) -> F64 {
  depth = k.bit_width() - 1
  turns = u32(k - (1 << depth)).reverse_bits() >> (32 - depth)
  pi * (0.5 + 2.0 * F64(turns)) / F64(1 << depth)
}

fn unit(angle: F64) -> Complex { Complex { real: angle.cos(), imaginary: angle.sin() } }

// Returns the roots of a factor that has just four.
pub inline fn points(factor: Size) -> [Complex; 4] {
  Complex { real, imaginary } = splitters[factor][0]
  [
    Complex { real, imaginary },
    Complex { real: -real, imaginary: -imaginary },
    Complex { real: -imaginary, imaginary: real },
    Complex { real: imaginary, imaginary: -real },
  ]
}

pub inline fn Pair.zero() -> Pair { Pair { real: repeated(0.0), imaginary: repeated(0.0) } }

pub inline fn Pair.plus(self, other: Pair) -> Pair {
  Pair {
    real: row(k => @real[k] + other.real[k]),
    imaginary: row(k => @imaginary[k] + other.imaginary[k]),
  }
}

inline fn Pair.minus(self, other: Pair) -> Pair {
  Pair {
    real: row(k => @real[k] - other.real[k]),
    imaginary: row(k => @imaginary[k] - other.imaginary[k]),
  }
}

// Returns this plus i times the other.
inline fn Pair.plus_turned(self, other: Pair) -> Pair {
  Pair {
    real: row(k => @real[k] - other.imaginary[k]),
    imaginary: row(k => @imaginary[k] + other.real[k]),
  }
}

inline fn Pair.minus_turned(self, other: Pair) -> Pair {
  Pair {
    real: row(k => @real[k] + other.imaginary[k]),
    imaginary: row(k => @imaginary[k] - other.real[k]),
  }
}

pub inline fn Pair.times(self, factor: Complex) -> Pair {
  Pair {
    real: row(k => @real[k].mul_add(factor.real, -(@imaginary[k] * factor.imaginary))),
    imaginary: row(k => @imaginary[k].mul_add(factor.real, @real[k] * factor.imaginary)),
  }
}

// The factor has to have a length of 1.
inline fn Pair.over(self, factor: Complex) -> Pair {
  Pair {
    real: row(k => @real[k].mul_add(factor.real, @imaginary[k] * factor.imaginary)),
    imaginary: row(k => @imaginary[k].mul_add(factor.real, -(@real[k] * factor.imaginary))),
  }
}

pub inline fn Pair.plus_product(self, other: Pair, factor: Complex) -> Pair {
  Pair {
    real: row(
      k => (-other.imaginary[k]).mul_add(
        factor.imaginary,
        other.real[k].mul_add(factor.real, @real[k]),
      )
    ),
    imaginary: row(
      k => other.real[k].mul_add(
        factor.imaginary,
        other.imaginary[k].mul_add(factor.real, @imaginary[k]),
      )
    ),
  }
}

// Replaces coefficients with values. The pairs are a polynomial modulo that factor.
pub simd fn forward(edit pairs: [Pair], factor: Size = 1) {
  require pairs.size.is_power_of_two(), 4 <= pairs.size <= max_size

  simd512.enable()
  if pairs.size.trailing_zeros() % 2 == 0 { return split(edit pairs, factor) }

  half = pairs.size / 2
  root = splitters[factor][1]
  for i in 0..half {
    (low, high) = (pairs[i], pairs[half + i].times(root))
    (pairs[i], pairs[half + i]) = (low.plus(high), low.minus(high))
  }

  for side in 0..2 { split(edit pairs.chunk(side, half), 2 * factor + side) }
}

// Undoes `forward`, but leaves the coefficients multiplied by the size.
pub simd fn backward(edit pairs: [Pair], factor: Size = 1) {
  require pairs.size.is_power_of_two(), 4 <= pairs.size <= max_size

  simd512.enable()
  if pairs.size.trailing_zeros() % 2 == 0 { return merge(edit pairs, factor) }

  half = pairs.size / 2
  for side in 0..2 { merge(edit pairs.chunk(side, half), 2 * factor + side) }

  root = splitters[factor][1]
  for i in 0..half {
    (low, high) = (pairs[i], pairs[half + i])
    (pairs[i], pairs[half + i]) = (low.plus(high), low.minus(high).over(root))
  }
}

// Returns the powers 0 to 7 of c, where factor `4 + quarter` is X^m - c.
pub fn quarter_powers(quarter: Size) -> List<Complex> {
  List.filled_by(8, power => unit(F64(power) * angle_of(4 + quarter)))
}

// Turns a polynomial's remainders modulo the factors 4 to 7 into four times that polynomial.
pub simd fn merge_quarters(edit pairs: [Pair]) {
  simd512.enable()
  each_quad(edit pairs, 1, 1, merge_quad)
}

// The size has to be a power of 4.
simd fn split(edit pairs: [Pair], factor: Size) {
  simd512.enable()
  if pairs.size > cached_size {
    each_quad(edit pairs, factor, 1, split_quad)
    for i in 0..4 { split(edit pairs.chunk(i, pairs.size / 4), 4 * factor + i) }
    return
  }

  var count = 1
  while 4 * count < pairs.size {
    each_quad(edit pairs, factor * count, count, split_quad)
    count *= 4
  }

  each_last_quad(edit pairs, factor * count, split_quad)
}

simd fn merge(edit pairs: [Pair], factor: Size) {
  simd512.enable()
  if pairs.size > cached_size {
    for i in 0..4 { merge(edit pairs.chunk(i, pairs.size / 4), 4 * factor + i) }
    each_quad(edit pairs, factor, 1, merge_quad)
    return
  }

  var count = pairs.size / 4
  each_last_quad(edit pairs, factor * count, merge_quad)
  while count > 1 {
    count /= 4
    each_quad(edit pairs, factor * count, count, merge_quad)
  }
}

type Quad = (Pair, Pair, Pair, Pair)

// The pairs hold `count` factors, from `first` on. This changes one item from each quarter at a
// time.
inline fn each_quad(
  edit pairs: [Pair],
  first: Size,
  count: Size,
  change: fn(Quad, [Complex; 3]) -> Quad,
) {
  quarter = pairs.size >> (count.trailing_zeros() + 2)
  for i, roots in splitters[first..][..count] {
    edit part = pairs.chunk(i, 4 * quarter)
    for j in 0..quarter {
      (a, b, c, d) = (j, quarter + j, 2 * quarter + j, 3 * quarter + j)
      (part[a], part[b], part[c], part[d]) = change((part[a], part[b], part[c], part[d]), roots)
    }
  }
}

// Does the same for factors that have only four items.
inline fn each_last_quad(edit pairs: [Pair], first: Size, change: fn(Quad, [Complex; 3]) -> Quad) {
  for i, roots in splitters[first..][..pairs.size / 4] {
    edit part = pairs.chunk(i, 4)
    (part[0], part[1], part[2], part[3]) = change((part[0], part[1], part[2], part[3]), roots)
  }
}

inline fn split_quad(quad: Quad, roots: [Complex; 3]) -> Quad {
  (a, b, c, d) = (quad.0, quad.1.times(roots[0]), quad.2.times(roots[1]), quad.3.times(roots[2]))
  (even, even_gap, odd, odd_gap) = (a.plus(c), a.minus(c), b.plus(d), b.minus(d))
  (even.plus(odd), even.minus(odd), even_gap.plus_turned(odd_gap), even_gap.minus_turned(odd_gap))
}

inline fn merge_quad(quad: Quad, roots: [Complex; 3]) -> Quad {
  (a, b, c, d) = quad
  (even, odd, even_gap, odd_gap) = (a.plus(b), a.minus(b), c.plus(d), c.minus(d))
  (
    even.plus(even_gap),
    odd.minus_turned(odd_gap).over(roots[0]),
    even.minus(even_gap).over(roots[1]),
    odd.plus_turned(odd_gap).over(roots[2]),
  )
}
