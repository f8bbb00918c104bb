// Products of long numbers, or just some of their columns.
//
// Column k of a product is the sum of a[i] * b[k - i]. Long operands go through a Fourier transform
// in floats. Its size is limited, so that a column's error is below 1/2 even in the worst case that
// Percival's bound allows ("Rapid multiplication modulo the sum and difference of highly composite
// numbers", 2003). It's nearer 0.001 in practice, and 0.04 on the worst limbs that are known. The
// limit also keeps the memory small.
import parallel
import cpu/simd512
import ./carrying { Carrier, Limb }
import ./fourier { Complex, Pair }
import ./rows { Row, lanes, repeated, rounded_product, row }

const limbs_per_pair = 2 * lanes

// With an operand of up to this size, a column fits in 32 bits, and a transform would be slower.
const max_short_size = 40

// Below this many columns, handing half of the work to another thread costs more than it saves.
const min_parallel_size = 1 << 14

// From this many pairs on, two transforms don't fit in a core's own cache.
const min_quartered_size = 1 << 12

// Returns the number whose digits are columns `from..to` of the product. Both have to be multiples
// of 8. `max_pairs` limits the size of a transform.
pub fn columns(
  a: [Limb],
  b: [Limb],
  from: Size,
  to: Size,
  max_pairs: Size = fourier.max_size,
) -> List<Limb> {
  require from % lanes == 0, to % lanes == 0

  if a.size < b.size { return columns(b, a, from, to, max_pairs) }
  end = min(to, (a.size + b.size - 1).round_up(lanes))
  if b.is_empty() or from >= end { return [] }

  // Leave out the limbs that these columns don't use.
  if a.size > end { return columns(a[..end], b, from, end, max_pairs) }
  unused = max(from + 1 - b.size, 0).round_down(lanes)
  if unused > 0 {
    return columns(a[unused..], b, from - unused, end - unused, max_pairs)
  }

  if b.size <= max_short_size { return short_columns(a, b, from, end) }

  // Columns past the size of the transform wrap around, which is harmless below `from`.
  needed = max(end, a.size + b.size - 1 - from)
  limit = limbs_per_pair * min(max(8 * pairs_for(b.size), 256), max_pairs)
  if needed <= limit {
    return transformed_columns(a, b, from, end, pairs_for(needed))
  }

  if 2 * b.size > limit and b.size >= end - from {
    cut = first_half(b.size, limit / 2)
    (low, high) = both(
      end - from,
      () => columns(a, b[..cut], from, end, max_pairs),
      () => columns(a, b[cut..], max(from - cut, 0), max(end - cut, 0), max_pairs),
    )

    return carrying.shifted_sum(low, high, max(cut - from, 0))
  }

  cut = first_half(end - from, limit - min(b.size, limit / 2) - lanes)
  (low, high) = both(
    end - from,
    () => columns(a, b, from, from + cut, max_pairs),
    () => columns(a, b, from + cut, end, max_pairs),
  )

  carrying.shifted_sum(low, high, cut)
}

// Cuts a size into as few equal pieces as it can, but at least two, and returns the first half's.
fn first_half(size: Size, max_piece: Size) -> Size {
  pieces = max(size.ceil_div(max_piece.round_down(lanes)), 2)
  pieces / 2 * size.ceil_div(pieces).round_up(lanes)
}

fn pairs_for(limbs: Size) -> Size { max(1 << ((limbs - 1) / limbs_per_pair).bit_width(), 4) }

// Runs two jobs, on two threads if they're for enough limbs.
pub inline fn both<A: Owned, B: Owned>(
  limbs: Size,
  f: pure fn() -> A,
  g: pure fn() -> B,
) -> (A, B) {
  if limbs < min_parallel_size { (f(), g()) } else { parallel.both_complete(f, g) }
}

simd fn short_columns(a: [Limb], b: [Limb], from: Size, to: Size) -> List<Limb> {
  require b.size <= max_short_size

  simd512.enable()
  var padded = List<Limb>.filled(b.size + max(a.size, to) + 3 * lanes, 0)
  padded[b.size..][..a.size].copy_from(a)

  var limbs = List<Limb>.filled(to - from + 2 * lanes, 0), carrier = Carrier()
  for at in 0..to - from by 2 * lanes {
    window = padded[from + at..][..b.size + 2 * lanes]
    var sums = [i32(0); 2 * lanes]
    for j in 0..b.size {
      for k in 0..2 * lanes { sums[k] = sums[k] + i32(window[b.size - j + k]) * i32(b[j]) }
    }

    limbs[at..][..lanes].copy_from(carrier.next(row(k => F64(sums[k]))))
    if at + lanes < to - from {
      limbs[at + lanes..][..lanes].copy_from(carrier.next(row(k => F64(sums[lanes + k]))))
    }
  }

  limbs[to - from..][..lanes].copy_from(carrier.next(repeated(0.0)))
  carrying.trim(edit limbs)
  limbs
}

simd fn transformed_columns(a: [Limb], b: [Limb], from: Size, to: Size, size: Size) -> List<Limb> {
  simd512.enable()
  pairs = if size < min_quartered_size {
    product(a, b, size)
  } else {
    quartered_product(a, b, size)
  }

  var limbs = List<Limb>.filled(to - from + lanes, 0), carrier = Carrier()
  scale = 1.0 / F64(size)
  for at in from / lanes..to / lanes {
    values = if at < size { pairs[at].real } else { pairs[at - size].imaginary }
    limbs[at * lanes - from..][..lanes].copy_from(
      carrier.next(row(k => rounded_product(values[k], scale)))
    )
  }

  limbs[to - from..].copy_from(carrier.next(repeated(0.0)))
  carrying.trim(edit limbs)
  limbs
}

// Returns the product of the polynomials, times the size.
fn product(a: [Limb], b: [Limb], size: Size) -> List<Pair> {
  var pairs = polynomial(a, size)
  multiply(edit pairs, polynomial(b, size), factor: 1)
  pairs
}

// Does the same a quarter at a time, which needs less memory and can use several threads.
fn quartered_product(a: [Limb], b: [Limb], size: Size) -> List<Pair> {
  var pairs = List.filled(size, Pair.zero())
  pairs.parallel_chunks(size / 4, (first, edit part) => {
    quarter = first / part.size
    var others = List.filled(part.size, Pair.zero())
    add_remainder(edit part, a, quarter)
    add_remainder(edit others, b, quarter)
    multiply(edit part, others, factor: 4 + quarter)
  })

  fourier.merge_quarters(edit pairs)
  pairs
}

// A row has eight limbs in order, so this is a polynomial in X = x^8.
simd fn polynomial(limbs: [Limb], size: Size) -> List<Pair> {
  simd512.enable()
  List.filled_by(size, i => {
    Pair { real: row_at(limbs, i * lanes), imaginary: row_at(limbs, (size + i) * lanes) }
  })
}

// Adds that polynomial's remainder modulo the factor `4 + quarter`.
simd fn add_remainder(edit pairs: [Pair], limbs: [Limb], quarter: Size) {
  simd512.enable()
  powers = fourier.quarter_powers(quarter)[..limbs.size.ceil_div(pairs.size * lanes)]
  for i in 0..pairs.size {
    var total = Pair.zero()
    for t, power in powers {
      values = row_at(limbs, (t * pairs.size + i) * lanes)
      total = Pair {
        real: row(k => values[k].mul_add(power.real, total.real[k])),
        imaginary: row(k => values[k].mul_add(power.imaginary, total.imaginary[k])),
      }
    }

    pairs[i] = total
  }
}

fn multiply(edit pairs: [Pair], take others: List<Pair>, factor: Size) {
  fourier.forward(edit others, factor)
  fourier.forward(edit pairs, factor)
  multiply_values(edit pairs, others, factor)
  fourier.backward(edit pairs, factor)
}

// Limbs past the end are 0.
pub inline fn row_at(limbs: [Limb], at: Size) -> Row {
  if at + lanes <= limbs.size { return row(k => F64(limbs[at + k])) }
  if at >= limbs.size { return repeated(0.0) }
  row(k => if at + k < limbs.size { F64(limbs[at + k]) } else { 0.0 })
}

// Each value is a polynomial in x, modulo x^8 - point.
simd fn multiply_values(edit pairs: [Pair], others: [Pair], factor: Size) {
  require others.size == pairs.size

  simd512.enable()
  for quad in 0..pairs.size / 4 {
    points = fourier.points(factor * (pairs.size / 4) + quad)
    edit own = pairs.chunk(quad, 4)
    values = others.chunk(quad, 4)
    for i in 0..4 {
      plain = own[i]
      wrapped = plain.times(points[i])
      var totals = [Pair.zero(); 2]
      for power in 0..lanes {
        shifted = Pair {
          real: slid(wrapped.real, plain.real, power),
          imaginary: slid(wrapped.imaginary, plain.imaginary, power),
        }

        scale = Complex { real: values[i].real[power], imaginary: values[i].imaginary[power] }
        totals[power % 2] = if power < 2 {
          shifted.times(scale)
        } else {
          totals[power % 2].plus_product(shifted, scale)
        }
      }

      own[i] = totals[0].plus(totals[1])
    }
  }
}

// Returns the last `count` items of `below`, and then the first of `above`.
inline fn slid(below: Row, above: Row, count: Int) -> Row {
  row(k => if k < count { below[lanes - count + k] } else { above[k - count] })
}
