// Joins remainders modulo distinct primes into one number, in a balanced tree.
//
// Let M be the product of the primes, and call M/p the cofactor of p. Each cofactor is a multiple
// of every prime but its own. So the sum of weight(p) * M/p has the remainder r modulo p, if
// weight(p) is r divided by the cofactor, modulo p.
import cpu/simd512
import ./carrying { Limb, base }
import ./modular { Prime }
import ./products { both }
import ./rows { Moduli, lanes, repeated, row }
import ./wholes { Whole }

// A leaf's product has at most 60 limbs. A node with 2^n leaves then just fits in a transform.
const max_leaf_product = 4e239
const leaf_limbs = 60

// Each level of the tree adds less than one unit of error to a scaled fraction, so this is ample.
const guard_limbs = 2

// Only this much of the tree's top is kept at once. The nodes below are made again when they're
// used.
const kept_nodes = 8

// Some leaves in a row. Leaf i has the primes from `bounds[i]` up to `bounds[i + 1]`.
type Span { bounds: [Size] } where bounds.size >= 2

fn Span.leaves(self) -> Size { @bounds.size - 1 }
fn Span.limbs(self) -> Size { @leaves() * leaf_limbs }
fn Span.of<T>(self, items: [T]) -> [T] { items[@bounds[0]..@bounds[@leaves()]] }

// The tree is filled from the left, so that nearly every node has 2^n leaves.
fn Span.halves(self) -> (Span, Span) {
  require @leaves() > 1

  power = 1 << ((@leaves() - 1).bit_width() - 1)
  cut = min(power, @leaves() - power / 2)
  (Span { bounds: @bounds[..cut + 1] }, Span { bounds: @bounds[cut..] })
}

fn leaf_bounds(primes: [Prime]) -> List<Size> {
  var bounds: List<Size> = [0], product = 1.0
  for i, prime in primes {
    product *= F64(prime)
    if product > max_leaf_product {
      bounds.push(i)
      product = F64(prime)
    }
  }

  bounds.push(primes.size)
  bounds
}

// Returns the least number that has these remainders. The primes have to be distinct, and
// `inverses` is what `inverse_cofactors` gives for them.
pub fn join(primes: [Prime], remainders: [u32], inverses: [u32]) -> Whole {
  require remainders.size == primes.size, inverses.size == primes.size

  bounds = leaf_bounds(primes)
  (sum, product) = cofactor_sum(Span { bounds }, primes, remainders, inverses)

  // The quotient is the right one, or one too many.
  rest = sum.minus(product.times(sum.scaled_quotient(product, 0)))
  if rest.is_negative() { rest.plus(product) } else { rest }
}

// Returns the sum of each prime's cofactor times its weight, and the product of the primes.
fn cofactor_sum(span: Span, primes: [Prime], remainders: [u32], inverses: [u32]) -> (Whole, Whole) {
  if span.leaves() == 1 {
    return leaf_sum(span.of(primes), span.of(remainders), span.of(inverses))
  }

  (left, right) = span.halves()
  ((left_sum, left_product), (right_sum, right_product)) = both(
    span.limbs(),
    () => cofactor_sum(left, primes, remainders, inverses),
    () => cofactor_sum(right, primes, remainders, inverses),
  )

  wholes.fraction_sum(left_sum, left_product, right_sum, right_product)
}

// A leaf works in base 10^8, so each digit is a pair of limbs, and is kept in a word.
const pair_base = u64(base * base)
type LeafNumber { digits: [u64; leaf_limbs / 2 + 2], size: Size } where size <= leaf_limbs / 2 + 2

inline fn LeafNumber.of(number: u64) -> LeafNumber {
  var found = LeafNumber { digits: [0; leaf_limbs / 2 + 2], size: 1 }
  found.digits[0] = number
  found
}

// Multiplies by a word, and adds `extra(i)` at digit i.
inline fn LeafNumber.scale(edit self, factor: u32, size: Size, extra: fn(Int) -> u64) {
  var carry = u64(0), at = 0
  while at < size or carry > 0 {
    total = @digits[at] * factor + extra(at) + carry
    carry = total / pair_base
    @digits[at] = total % pair_base
    at += 1
  }

  @size = at
}

fn LeafNumber.whole(self) -> Whole {
  var digits = List<Limb>.filled(2 * @size, 0)
  for i, digit in @digits[..@size] {
    (digits[2 * i], digits[2 * i + 1]) = (Limb(u32(digit) % base), Limb(u32(digit) / base))
  }

  Whole.of_digits(digits)
}

fn leaf_sum(primes: [Prime], remainders: [u32], inverses: [u32]) -> (Whole, Whole) {
  var sum = LeafNumber.of(0), product = LeafNumber.of(1)
  for i, prime in primes {
    weight = u64(remainders[i]) * u64(inverses[i]) % u64(prime)
    sum.scale(prime, max(sum.size, product.size), at => product.digits[at] * weight)
    product.scale(prime, product.size, _ => 0)
  }

  (sum.whole(), product.whole())
}

fn leaf_product(primes: [Prime]) -> Whole {
  var product = LeafNumber.of(1)
  for prime in primes { product.scale(prime, product.size, _ => 0) }
  product.whole()
}

// A node's product, and those of the nodes below it that have been kept.
type Tree { product: Whole, children: Box<(Tree, Tree)>? }

// Returns one over each prime's cofactor, modulo that prime.
//
// Take the sum of M/L, for the product L of each leaf. It has the same remainders as M/L does,
// modulo L's own primes. Bernstein's scaled remainder tree finds them with just one long division.
pub fn inverse_cofactors(primes: [Prime]) -> List<u32> {
  bounds = leaf_bounds(primes)
  span = Span { bounds }
  (sum, tree) = leaf_cofactor_sum(span, primes, kept_leaves: span.leaves() / kept_nodes)
  fraction = sum.scaled_quotient(tree.product, tree.precision())
  drop(sum)

  var found = descend(span, primes, tree, fraction)
  found.parallel_chunks(4_096, (first, edit cofactors) => {
    moduli = primes[first..][..cofactors.size]
    cofactors.copy_from(rows.powers(moduli, cofactors, moduli.map(prime => prime - 2)))
  })

  found
}

// Returns the sum of M/L, and a tree that has no children below a node with `kept_leaves` or fewer.
fn leaf_cofactor_sum(span: Span, primes: [Prime], kept_leaves: Size) -> (Whole, Tree) {
  if span.leaves() == 1 { return (Whole.of(1), product_tree(span, primes)) }

  (left_span, right_span) = span.halves()
  ((left_sum, left), (right_sum, right)) = both(
    span.limbs(),
    () => leaf_cofactor_sum(left_span, primes, kept_leaves),
    () => leaf_cofactor_sum(right_span, primes, kept_leaves),
  )

  (sum, product) = wholes.fraction_sum(left_sum, left.product, right_sum, right.product)
  (
    sum,
    Tree {
      product,
      children: if span.leaves() > kept_leaves { Box.of((left, right)) } else { none },
    },
  )
}

fn product_tree(span: Span, primes: [Prime]) -> Tree {
  if span.leaves() == 1 {
    return Tree { product: leaf_product(span.of(primes)), children: none }
  }

  (left, right) = child_trees(span, primes)
  Tree { product: left.product.times(right.product), children: Box.of((left, right)) }
}

fn child_trees(span: Span, primes: [Prime]) -> (Tree, Tree) {
  (left, right) = span.halves()
  both(span.limbs(), () => product_tree(left, primes), () => product_tree(right, primes))
}

fn Tree.precision(self) -> Size { @product.size() + guard_limbs }

// Returns each prime's cofactor, modulo that prime. `fraction` has the first `tree.precision()`
// limbs after the point of the sum divided by `tree.product`.
fn descend(span: Span, primes: [Prime], tree: Tree, fraction: Whole) -> List<u32> {
  if span.leaves() == 1 {
    // The product is very nearly a whole number, so this is exactly that number.
    rest = fraction.part_of_product(tree.product, tree.precision(), 2 * tree.precision())
    return leaf_cofactors(span.of(primes), rest)
  }

  if tree.children is some(kept) {
    return descend_children(span, primes, tree, kept.value, fraction)
  }

  descend_children(span, primes, tree, child_trees(span, primes), fraction)
}

fn descend_children(
  span: Span,
  primes: [Prime],
  tree: Tree,
  children: (Tree, Tree),
  fraction: Whole,
) -> List<u32> {
  (left_span, right_span) = span.halves()
  (left, right) = children
  (left_cofactors, right_cofactors) = both(
    span.limbs(),
    () => descend(left_span, primes, left, tree.narrow(fraction, left, right)),
    () => descend(right_span, primes, right, tree.narrow(fraction, right, left)),
  )

  left_cofactors + right_cofactors
}

// Turns this node's fraction into a child's: x/child is x/product times the sibling.
fn Tree.narrow(self, fraction: Whole, child: Tree, sibling: Tree) -> Whole {
  fraction.part_of_product(sibling.product, @precision() - child.precision(), @precision())
}

// This many rows of primes are handled side by side. That's all of a typical leaf.
const leaf_rows = 6

// Returns `rest` times the leaf's other primes, modulo each of its primes.
simd fn leaf_cofactors(primes: [Prime], rest: Whole) -> List<u32> {
  simd512.enable()
  var found = List<u32>()
  for few in primes.chunks(leaf_rows * lanes) {
    var values = [u32(2); leaf_rows * lanes]
    for k, prime in few { values[k] = prime }

    var moduli = [Moduli(repeated(1.0)); leaf_rows], totals = [repeated(0.0); leaf_rows]
    for i in 0..leaf_rows { moduli[i] = Moduli(row(k => F64(values[i * lanes + k]))) }

    for limb in reverse rest.limbs {
      for i in 0..leaf_rows {
        totals[i] = moduli[i].reduce(row(k => totals[i][k].mul_add(F64(base), F64(limb))))
      }
    }

    for prime in primes {
      for i in 0..leaf_rows {
        factors = row(k => if moduli[i].values[k] == F64(prime) { 1.0 } else { F64(prime) })
        totals[i] = moduli[i].multiply(totals[i], factors)
      }
    }

    for i in 0..leaf_rows {
      values[i * lanes..][..lanes].copy_from(moduli[i].to_words(totals[i]))
    }

    found.extend(values[..few.size])
  }

  found
}
