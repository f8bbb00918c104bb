// Joins the remainders of eight numbers at once, one in each lane, in a balanced tree.
//
// As in `joining`, the result is the sum of each prime's cofactor times a weight. But many batches
// share these primes, so each node keeps its children's cofactors, already transformed. A node has
// up to 16 children, which takes far fewer transforms than four levels with two would.
import parallel
import cpu/simd512
import ./carrying { LaneCarrier, Limb, base }
import ./fourier { Complex, Pair }
import ./proth { WidePrime }
import ./rows { Moduli, Row, lanes, plus, repeated, rounded_product, row }
import ./wholes { Whole }

pub const leaf_size = 16
const max_children = 16

// Sixteen primes of 49 bits multiply to at most this many limbs.
const leaf_limbs = 60

// Each table has a number's limbs, after two zeros.
type Table = [F64; leaf_limbs + 2]

type Node { primes: Size, product: Whole, sum_limbs: Size, parts: Parts }
type Parts = leaf(cofactors: List<Table>, product: Box<Table>) | branch(List<Node>, Cofactors)

// Each child's cofactor is cut into pieces, so that a piece times the child's sum fits in a
// transform of `size` pairs. For each point, child and group of eight pieces, in that order,
// `values` has a pair with one piece in each lane.
type Cofactors { size: Size, piece_limbs: Size, pieces: Size, values: List<Pair> }

// A tree for any number of the first primes, in steps of `step`. Only its root isn't shared.
pub type Forest {
  pub readonly primes: List<WidePrime>,
  pub readonly step: Size,
  children: List<Node>,
}

// `inverses` has one over each prime's cofactor, modulo that prime, with a prime in each lane.
pub type Root { children: Size, limbs: Size, cofactors: Cofactors, inverses: List<Row> }

// The primes that `join` uses with this root.
pub spec fn Forest.primes_under(self, root: Root) -> [Int] {
  @primes[..min(lanes * root.inverses.size, @primes.size)]
}

// Returns how many primes each child should have, in a node with this many.
pub fn child_size(primes: Size) -> Size {
  var size = leaf_size
  while size * max_children < primes { size *= 2 }
  size
}

pub fn Forest.new(take primes: List<WidePrime>) -> Forest {
  require primes.size % leaf_size == 0
  claim result.primes == old primes

  children = children_of(primes, primes.size)
  Forest { step: child_size(primes.size), primes, children }
}

fn children_of(primes: [WidePrime], all_primes: Size) -> List<Node> {
  parallel.map(primes.chunks(child_size(primes.size)).list(), part => Node(part, all_primes))
}

fn Node.new(primes: [WidePrime], all_primes: Size) -> Node {
  if primes.size == leaf_size {
    (product, cofactors) = wholes.cofactors_of(primes.map(prime => Whole.of(prime)))
    tables = cofactors.map(cofactor => table_of(cofactor))
    parts: Parts = :leaf(tables, Box.of(table_of(product)))
    return Node { primes: primes.size, sum_limbs: sum_limbs(product, all_primes), product, parts }
  }

  children = children_of(primes, all_primes)
  (product, cofactors) = transformed_cofactors(children)
  Node {
    primes: primes.size,
    sum_limbs: sum_limbs(product, all_primes),
    product,
    parts: :branch(children, cofactors),
  }
}

fn table_of(number: Whole) -> Table {
  var limbs = [0.0; leaf_limbs + 2]
  for i, limb in number.limbs { limbs[i + 2] = F64(limb) }
  limbs
}

// Each prime in the whole tree adds under twice a node's product to that node's sum.
fn sum_limbs(product: Whole, all_primes: Size) -> Size {
  product.times(Whole.of(2 * all_primes)).size()
}

fn transformed_cofactors(children: [Node]) -> (Whole, Cofactors) {
  (product, cofactors) = wholes.cofactors_of(children.map(child => child.product))
  widest = children.map(child => child.sum_limbs).max() else panic("a node has children")
  longest = cofactors.map(cofactor => cofactor.size()).max() else panic("a node has children")
  size = 1 << (widest - 1).bit_width()
  piece_limbs = 2 * size - widest + 1
  pieces = longest.ceil_div(piece_limbs)

  groups = pieces.ceil_div(lanes)
  stride = children.size * groups
  var values = List.filled(size * stride, Pair.zero())
  for at in 0..stride {
    limbs = cofactors[at / groups].limbs
    first = min(at % groups * lanes * piece_limbs, limbs.size)
    for point, pair in transformed_pieces(limbs[first..], piece_limbs, size) {
      values[point * stride + at] = pair
    }
  }

  (product, Cofactors { size, piece_limbs, pieces, values })
}

// The pieces are divided by the size, since going back multiplies by it.
fn transformed_pieces(limbs: [Limb], piece_limbs: Size, size: Size) -> List<Pair> {
  var pairs = List.filled(size, Pair.zero())
  scale = 1.0 / F64(size)
  for k, piece in limbs.first_items(lanes * piece_limbs).chunks(piece_limbs).list() {
    for i, limb in piece.first_items(size) { pairs[i].real[k] = F64(limb) * scale }
    for i in size..piece.size { pairs[i - size].imaginary[k] = F64(piece[i]) * scale }
  }

  fourier.forward(edit pairs)
  pairs
}

// Returns the root for this many of the first primes.
pub fn Forest.root(self, count: Size) -> Root {
  require count == @primes.size or (0 < count < @primes.size and count % @step == 0)
  require count % lanes == 0
  claim @primes_under(result) == @primes[..count]

  children = count.ceil_div(@step)
  ((product, cofactors), inverses) = parallel.both_complete(
    () => transformed_cofactors(@children[..children]),
    () => parallel.filled_by(count / lanes, i => inverse_cofactors(@primes[..count], i * lanes)),
  )

  Root { children, limbs: product.size(), cofactors, inverses }
}

simd fn inverse_cofactors(primes: [WidePrime], first: Size) -> Row {
  simd512.enable()
  moduli = Moduli(row(k => F64(primes[first + k])))
  var products = [repeated(1.0); lanes]
  for at in 0..primes.size by lanes {
    for i in 0..lanes {
      gaps = row(k => F64(primes[at + i]) - moduli.values[k])
      products[i] =
        moduli.multiply(products[i], row(k => if gaps[k] == 0.0 { 1.0 } else { gaps[k] }))
    }
  }

  for i in 1..lanes { products[0] = moduli.multiply(products[0], products[i]) }
  moduli.invert(products[0])
}

// Returns the eight numbers that have these remainders. Each has to be within 0.49 of the primes'
// product from 0. `remainders(i)` gives a row for each number, with the primes from `8 * i` on.
pub simd fn Forest.join(self, root: Root, remainders: fn(Size) -> [Row]) -> List<Whole> {
  simd512.enable()
  var weights = List<Row>(), shares = repeated(0.0)
  weights.reserve_exact(lanes * root.inverses.size)
  for i, inverses in root.inverses {
    moduli = Moduli(row(k => F64(@primes[i * lanes + k])))
    given = remainders(i)[..lanes]
    var scaled = [repeated(0.0); lanes]
    for number in 0..lanes { scaled[number] = moduli.multiply(given[number], inverses) }
    for prime in 0..lanes {
      weight = row(number => scaled[number][prime])
      shares = row(k => weight[k].mul_add(moduli.inverses[prime], shares[k]))
      weights.push(weight)
    }
  }

  // The sum is the product times `shares`, so the nearest whole multiple is the excess.
  excess = row(k => rounded_product(shares[k], 1.0))
  separate(branch_sum(@children[..root.children], root.cofactors, weights, excess, root.limbs))
}

// Returns the limbs of the sum of each cofactor times its weight, less `excess` times the product.
fn Node.sum(self, weights: [Row], excess: Row) -> List<Row> {
  match @parts {
    :leaf(cofactors, product) => leaf_sum(cofactors, product.value, weights, excess, @sum_limbs)
    :branch(children, cofactors) => branch_sum(children, cofactors, weights, excess, @sum_limbs)
  }
}

// This many limbs are added up at a time, in registers.
const leaf_block = 12

simd fn leaf_sum(
  cofactors: [Table],
  product: Table,
  weights: [Row],
  excess: Row,
  size: Size,
) -> List<Row> {
  require cofactors.size == leaf_size, weights.size == leaf_size

  // Half of a weight times a limb is small enough to add up exactly.
  simd512.enable()
  var highs = [repeated(0.0); leaf_size], lows = [repeated(0.0); leaf_size]
  for i in 0..leaf_size {
    highs[i] = row(k => rounded_product(weights[i][k], 1.0 / F64(base * base)))
    lows[i] = row(k => highs[i][k].mul_add(-F64(base * base), weights[i][k]))
  }

  var limbs = List<Row>(), carrier = LaneCarrier()
  limbs.reserve_exact(max(size, leaf_limbs))
  for block in 0..leaf_limbs / leaf_block {
    at = block * leaf_block
    var sums = [repeated(0.0); leaf_block]
    for j in 0..leaf_block { sums[j] = row(k => -excess[k] * product[at + j + 2]) }
    for i, table in cofactors {
      for j in 0..leaf_block {
        sums[j] = row(
          k => lows[i][k].mul_add(table[at + j + 2], highs[i][k].mul_add(table[at + j], sums[j][k]))
        )
      }
    }

    for j in 0..leaf_block { sums[j] = carrier.next(sums[j]) }
    for j in 0..leaf_block { limbs.push(sums[j]) }
  }

  while limbs.size < size { limbs.push(carrier.next(repeated(0.0))) }
  limbs.truncate(size)
  limbs
}

simd fn branch_sum(
  children: [Node],
  cofactors: Cofactors,
  weights: [Row],
  excess: Row,
  count: Size,
) -> List<Row> {
  simd512.enable()
  Cofactors { size, piece_limbs, pieces, .. } = cofactors

  // The gap keeps the transforms from competing for the same places in the cache.
  stride = size + 1
  var pairs = List<Pair>(), used = 0
  pairs.reserve_exact(max(children.size, pieces) * stride)
  for i, child in children {
    own = weights[used..][..child.primes]
    used += child.primes
    for limbs in child.sum(own, if i == 0 { excess } else { repeated(0.0) }) {
      pairs.push(Pair { real: limbs, imaginary: repeated(0.0) })
    }

    pairs.grow_to((i + 1) * stride, Pair.zero())
    fourier.forward(edit pairs[i * stride..][..size])
  }

  pairs.grow_to(pieces * stride, Pair.zero())
  multiply_values(edit pairs, stride, children.size, cofactors)

  // Each piece's product overlaps the next one's start.
  var sum = List<Row>(), carrier = LaneCarrier()
  sum.reserve_exact(count)
  for piece in 0..=pieces {
    if piece < pieces { fourier.backward(edit pairs[piece * stride..][..size]) }
    for i in 0..min(piece_limbs, count - sum.size) {
      var column = repeated(0.0)
      if piece < pieces {
        column = if i < size {
          pairs[piece * stride + i].real
        } else {
          pairs[piece * stride + i - size].imaginary
        }
      }

      if piece > 0 and piece_limbs + i < 2 * size {
        column = plus(column, pairs[(piece - 1) * stride + piece_limbs + i - size].imaginary)
      }

      sum.push(carrier.next(row(k => rounded_product(column[k], 1.0))))
    }
  }

  sum
}

// Replaces the transforms of the children's sums with one for each piece.
simd fn multiply_values(edit pairs: [Pair], stride: Size, children: Size, cofactors: Cofactors) {
  simd512.enable()
  groups = cofactors.pieces.ceil_div(lanes)
  var totals = List.filled(groups * lanes, Pair.zero())
  for point in 0..cofactors.size {
    factors = cofactors.values.chunk(point, children * groups)
    for group in 0..groups {
      column = Column {
        values: pairs[point..],
        stride,
        factors: factors[group..],
        groups,
        children,
      }

      edit found = totals.chunk(group, lanes)
      match cofactors.pieces - group * lanes {
        1..=2 => column.add_up<2>(edit found)
        3 => column.add_up<3>(edit found)
        4 => column.add_up<4>(edit found)
        5..=6 => column.add_up<6>(edit found)
        else => column.add_up<8>(edit found)
      }
    }

    for piece in 0..cofactors.pieces { pairs[piece * stride + point] = totals[piece] }
  }
}

// Child i has `values[i * stride]` at one point, and one group of its pieces has
// `factors[i * groups]`.
type Column { values: [Pair], stride: Size, factors: [Pair], groups: Size, children: Size }

inline fn Column.add_up<pieces>(self, edit found: [Pair]) {
  var totals = [Pair.zero(); pieces]
  for child in 0..@children {
    (value, factors) = (@values[child * @stride], @factors[child * @groups])
    for i in 0..pieces {
      totals[i] = totals[i].plus_product(value, Complex {
        real: factors.real[i],
        imaginary: factors.imaginary[i],
      })
    }
  }

  for i in 0..pieces { found[i] = totals[i] }
}

// Returns the number in each lane.
simd fn separate(limbs: [Row]) -> List<Whole> {
  simd512.enable()
  size = (limbs.find_last_where(each_lane => each_lane != repeated(0.0)) else -1) + 1
  var numbers = List.filled_by(lanes, _ => List<Limb>.filled(size.round_up(lanes), 0))
  for at in 0..size by lanes {
    var block = [Limb(0); lanes * lanes], turned = [Limb(0); lanes * lanes]
    for i in 0..lanes {
      found = carrying.to_limbs(if at + i < size { limbs[at + i] } else { repeated(0.0) })
      for k in 0..lanes { block[i * lanes + k] = found[k] }
    }

    for k in 0..lanes * lanes { turned[k] = block[k % lanes * lanes + k / lanes] }
    for i in 0..lanes {
      edit part = numbers[i][at..][..lanes]
      for k in 0..lanes { part[k] = turned[i * lanes + k] }
    }
  }

  var wholes = List<Whole>()
  for number in take numbers { wholes.push(Whole.trimmed(number)) }
  wholes
}
