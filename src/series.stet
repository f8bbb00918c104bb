// The reciprocal of a power series, modulo eight of the primes from `proth` at once.
import cpu/simd512
import ./proth
import ./rows { Moduli, Row, minus, plus, repeated, row }

// Up to this many terms, long division is faster than transforms.
const max_plain_size = 16

// A series is cut into at most this many blocks, which is as many as `add_product` allows.
const max_blocks = 16

// Up to this size, a transform stays in the nearest cache, and its numbers needn't be reduced.
const cached_size = 256

// A transform splits its factor k, which is X^2m - r^2, into X^m - r and X^m + r, for r = roots[k].
type Field { moduli: Moduli, roots: List<Row> }

// Returns as many terms of the reciprocal as the series has. Its first term can't be 0.
pub fn reciprocal(moduli: Moduli, terms: [Row]) -> List<Row> {
  Field(moduli, 2 * block_size(terms.size)).reciprocal(terms)
}

fn block_size(terms: Size) -> Size { max(1 << ((terms - 1) / max_blocks).bit_width(), 8) }

simd fn Field.new(moduli: Moduli, size: Size) -> Field {
  simd512.enable()

  // The last of these has the order 4, and each is the square of the one before.
  var factors: List<Row> = [proth.root_of_one(moduli, size)]
  for i in 0..size.trailing_zeros() - 2 {
    factors.push(moduli.reduce(moduli.multiply(factors[i], factors[i])))
  }

  var roots = List.filled(size / 2, repeated(1.0)), known = 1
  for factor in reverse factors {
    for i in 0..known {
      roots[known + i] = moduli.reduce(moduli.multiply(roots[i], factor))
    }

    known *= 2
  }

  Field { moduli, roots }
}

// Each block of the reciprocal has to cancel what the earlier ones leave in that block of the
// product. So it's that excess times the first block, negated.
simd fn Field.reciprocal(self, terms: [Row]) -> List<Row> {
  simd512.enable()
  if terms.size <= max_plain_size { return @long_division(terms) }

  moduli = @moduli
  block = block_size(terms.size)
  size = 2 * block
  count = terms.size.ceil_div(block)
  var found = @reciprocal(terms[..block])
  found.reserve_exact(terms.size - block)

  // A window has two blocks of the series. It makes one block of the product, in its upper half.
  var windows = List<List<Row>>(), blocks = List<List<Row>>()
  var canceller = List<Row>(), work = List.filled(size, repeated(0.0)), excess = copy work
  for k in 1..count {
    windows.push(@transform(terms[(k - 1) * block..].first_items(size), size))
    blocks.push(@transform(found[(k - 1) * block..], size))
    if k == 1 {
      // Going back twice multiplies by size^2, and -1/size is (p - 1)/size.
      scale = row(lane => (moduli.values[lane] - 1.0) / F64(size))
      factor = moduli.multiply(scale, minus(repeated(0.0), scale))
      canceller = blocks[0].map(value => moduli.reduce(moduli.multiply(value, factor)))
    }

    add_products(moduli, windows, blocks, edit work)
    @backward(edit work, 0)

    for i in 0..block {
      (excess[i], excess[block + i]) = (work[block - i], repeated(0.0))
    }

    @forward(edit excess, 0)
    for i in 0..size { work[i] = moduli.multiply(excess[i], canceller[i]) }
    @backward(edit work, 0)

    for i in 0..min(block, terms.size - k * block) { found.push(work[(size - i) & (size - 1)]) }
  }

  found
}

inline fn Field.long_division(self, terms: [Row]) -> List<Row> {
  var found: List<Row> = [@moduli.invert(terms[0])]
  for i in 1..terms.size {
    var total = repeated(0.0)
    for j in 0..i {
      total = minus(total, @moduli.multiply(found[j], terms[i - j]))
    }

    found.push(@moduli.multiply(@moduli.reduce(total), found[0]))
  }

  found
}

inline fn Field.transform(self, terms: [Row], size: Size) -> List<Row> {
  var values = List<Row>()
  values.reserve_exact(size)
  values.extend(terms)
  values.grow_to(size, repeated(0.0))
  @forward(edit values, 0)
  values
}

// With this added, a sum of up to 15 products of 96 bits is rounded to a multiple of 2^49.
const product_rounder = 1.5 * F64(1 << 51) * F64(1 << 50)

// Multiplies the first block by the last window, and so on, and adds up the products.
simd fn add_products(moduli: Moduli, windows: [List<Row>], blocks: [List<Row>], edit sums: [Row]) {
  require blocks.size == windows.size, blocks.size < max_blocks

  simd512.enable()
  for at in 0..sums.size by 4 {
    // Each sum is kept exactly, as a rounded part and what the rounding has lost.
    var highs = [repeated(product_rounder); 4], lows = [repeated(0.0); 4]
    for j, block in blocks {
      (a, b) = (block[at..][..4], windows[windows.size - 1 - j][at..][..4])
      for i in 0..4 {
        high = row(k => a[i][k].mul_add(b[i][k], highs[i][k]))
        lows[i] = row(k => lows[i][k] + a[i][k].mul_add(b[i][k], highs[i][k] - high[k]))
        highs[i] = high
      }
    }

    for i in 0..4 {
      high = moduli.reduce(minus(highs[i], repeated(product_rounder)))
      sums[at + i] = moduli.reduce(plus(high, lows[i]))
    }
  }
}

// Replaces terms with values, which are reduced. The terms may be up to twice the prime.
//
// Each split adds about half of the prime to a number. That's reduced often enough to keep every
// number below 9 times the prime, and each that's multiplied by a root below 8 times.
simd fn Field.forward(self, edit values: [Row], factor: Size) {
  simd512.enable()
  moduli = @moduli
  if values.size.trailing_zeros() % 2 == 1 {
    half = values.size / 2
    for i in 0..half {
      (values[i], values[half + i]) = sum_and_gap(moduli, values[i], values[half + i])
    }

    for side in 0..2 { @forward(edit values.chunk(side, half), side) }
  } else if values.size > cached_size {
    @each_quad(edit values, factor, 1, (quad, roots) => {
      split(moduli, (moduli.reduce(quad.0), quad.1, quad.2, quad.3), roots)
    })

    for i in 0..4 {
      @forward(edit values.chunk(i, values.size / 4), 4 * factor + i)
    }
  } else {
    var count = 1
    while 4 * count < values.size {
      @each_quad(edit values, factor * count, count, (quad, roots) => split(moduli, quad, roots))
      count *= 4
    }

    @each_last_quad(edit values, factor * count, (quad, roots) => {
      (a, b, c, d) = split(moduli, quad, roots)
      (moduli.reduce(a), moduli.reduce(b), moduli.reduce(c), moduli.reduce(d))
    })
  }
}

// Undoes `forward`, but multiplies by the size, and puts term i at the place -i, modulo the size.
// The values may be up to 4/3 of the prime, and so may the terms.
simd fn Field.backward(self, edit values: [Row], factor: Size) {
  simd512.enable()
  moduli = @moduli
  if values.size.trailing_zeros() % 2 == 1 {
    half = values.size / 2
    for side in 0..2 { @backward(edit values.chunk(side, half), side) }
    for i in 0..half {
      (values[i], values[half + i]) = sum_and_gap(moduli, values[i], values[half + i])
    }
  } else if values.size > cached_size {
    for i in 0..4 {
      @backward(edit values.chunk(i, values.size / 4), 4 * factor + i)
    }

    @each_quad(edit values, factor, 1, (quad, roots) => merge(moduli, quad, roots))
  } else {
    var count = values.size / 4
    @each_last_quad(edit values, factor * count, (quad, roots) => merge(moduli, quad, roots))
    while count > 1 {
      count /= 4
      @each_quad(edit values, factor * count, count, (quad, roots) => merge(moduli, quad, roots))
    }
  }
}

// A size that isn't a power of 4 starts with a split by 1 and -1.
inline fn sum_and_gap(moduli: Moduli, a: Row, b: Row) -> (Row, Row) {
  (moduli.reduce(plus(a, b)), moduli.reduce(minus(a, b)))
}

type Quad = (Row, Row, Row, Row)

// The roots that split a factor, and then its two halves.
type Roots = (Row, Row, Row)

// The values hold `count` factors, from `first` on. This changes one from each quarter at a time.
inline fn Field.each_quad(
  self,
  edit values: [Row],
  first: Size,
  count: Size,
  change: fn(Quad, Roots) -> Quad,
) {
  quarter = values.size >> (count.trailing_zeros() + 2)
  (outer, inner) = (@roots[first..][..count], @roots[2 * first..][..2 * count])
  for i in 0..count {
    roots = (copy outer[i], copy inner[2 * i], copy inner[2 * i + 1])
    edit part = values.chunk(i, 4 * quarter)
    for j in 0..quarter {
      (a, b, c, d) = (j, quarter + j, 2 * quarter + j, 3 * quarter + j)
      (part[a], part[b], part[c], part[d]) = change((part[a], part[b], part[c], part[d]), roots)
    }
  }
}

// Does the same for factors that have only four values.
inline fn Field.each_last_quad(
  self,
  edit values: [Row],
  first: Size,
  change: fn(Quad, Roots) -> Quad,
) {
  count = values.size / 4
  (outer, inner) = (@roots[first..][..count], @roots[2 * first..][..2 * count])
  for i in 0..count {
    edit part = values.chunk(i, 4)
    (part[0], part[1], part[2], part[3]) =
      change((part[0], part[1], part[2], part[3]), (outer[i], inner[2 * i], inner[2 * i + 1]))
  }
}

inline fn split(moduli: Moduli, quad: Quad, roots: Roots) -> Quad {
  (a, b) = (quad.0, quad.1)
  (c, d) = (moduli.multiply(quad.2, roots.0), moduli.multiply(quad.3, roots.0))
  (low, high) = (moduli.multiply(plus(b, d), roots.1), moduli.multiply(minus(b, d), roots.2))
  (sum, gap) = (plus(a, c), minus(a, c))
  (plus(sum, low), minus(sum, low), plus(gap, high), minus(gap, high))
}

inline fn merge(moduli: Moduli, quad: Quad, roots: Roots) -> Quad {
  (a, b, c, d) = quad
  (low, high) = (moduli.multiply(minus(a, b), roots.1), moduli.multiply(minus(c, d), roots.2))
  (first, second) = (plus(a, b), plus(c, d))
  (
    moduli.reduce(plus(first, second)),
    plus(low, high),
    moduli.multiply(minus(first, second), roots.0),
    moduli.multiply(minus(low, high), roots.0),
  )
}
