// Joins remainders modulo distinct primes into one number, in a balanced tree.
//
// Let M be the product of the primes, and call M/p the cofactor of p. Each cofactor is a multiple
// of every prime but its own. So the sum of weight(p) * M/p has the remainder r modulo p, if
// weight(p) is r divided by the cofactor, modulo p.
import big { Nat }
import parallel
import ./modular { Prime, Modulus, Word }

// Up to this many primes are handled a word at a time.
const leaf_size = 16

// Below this many primes, handing half of the work to another thread costs more than it saves.
const min_parallel_size = 512

// Each level of the tree adds less than one unit of error to a scaled fraction, so this is ample.
const guard_bits = 32

// The product of a run of primes. The left child has the first `size / 2` of them.
type Tree { product: Nat, children: Box<(Tree, Tree)>? }

// Returns the least number that has these remainders. The primes have to be distinct.
pub fn join(primes: [Prime], remainders: [u32]) -> Nat {
  require primes.size == remainders.size

  tree = product_tree(primes)
  cofactors = cofactor_remainders(tree, primes)
  weights =
    parallel.filled_by(primes.size, i => { Modulus(primes[i]).divide(remainders[i], cofactors[i]) })

  divide(cofactor_sum(tree, primes, weights), tree.product).remainder
}

fn product_tree(primes: [Prime]) -> Tree {
  if primes.size <= leaf_size {
    var product = natural(1)
    for prime in primes { product = product.mul(natural(prime)) }
    return Tree { product, children: none }
  }

  half = primes.size / 2
  (left, right) =
    both(primes.size, () => product_tree(primes[..half]), () => product_tree(primes[half..]))

  Tree { product: left.product.mul(right.product), children: Box.of((left, right)) }
}

// Returns the sum of each prime's cofactor times its weight.
fn cofactor_sum(tree: Tree, primes: [Prime], weights: [Word]) -> Nat {
  some(children) = tree.children else return leaf_cofactor_sum(primes, weights)
  (left, right) = children.value
  half = primes.size / 2
  (left_sum, right_sum) = both(
    primes.size,
    () => cofactor_sum(left, primes[..half], weights[..half]).mul(right.product),
    () => cofactor_sum(right, primes[half..], weights[half..]).mul(left.product),
  )

  left_sum.add(right_sum)
}

fn leaf_cofactor_sum(primes: [Prime], weights: [Word]) -> Nat {
  var sum = Nat.zero(), product = natural(1)
  for i, prime in primes {
    sum = sum.mul(natural(prime)).add(product.mul(natural(weights[i])))
    product = product.mul(natural(prime))
  }

  sum
}

// Returns each prime's cofactor, modulo that prime. The sum of all the cofactors has the same
// remainders, and Bernstein's scaled remainder tree finds them with just one long division.
fn cofactor_remainders(tree: Tree, primes: [Prime]) -> List<Word> {
  sum = cofactor_sum(tree, primes, List<Word>.filled(primes.size, 1))
  scaled = divide(sum.shl(tree.precision()), tree.product).quotient
  remainders_from_fraction(tree, primes, scaled.low_bits(tree.precision()))
}

// Returns a number's remainder modulo each prime. `fraction` has the first `tree.precision()` bits
// after the point of that number divided by `tree.product`.
fn remainders_from_fraction(tree: Tree, primes: [Prime], fraction: Nat) -> List<Word> {
  some(children) = tree.children else {
    // Rounding to the nearest whole number removes the error that the fraction has gathered.
    rest = fraction.mul(tree.product).shr(tree.precision() - 1).add(natural(1)).shr(1)
    return primes.map(prime => Modulus(prime).reduce_limbs(rest.limbs))
  }

  (left, right) = children.value
  half = primes.size / 2
  (left_remainders, right_remainders) = both(
    primes.size,
    () => remainders_from_fraction(left, primes[..half], tree.narrow(fraction, left, right)),
    () => remainders_from_fraction(right, primes[half..], tree.narrow(fraction, right, left)),
  )

  left_remainders + right_remainders
}

fn Tree.precision(self) -> Size { @product.bit_length() + guard_bits }

// Turns this node's fraction into a child's: x/child is x/product times the sibling.
fn Tree.narrow(self, fraction: Nat, child: Tree, sibling: Tree) -> Nat {
  fraction.mul(sibling.product).low_bits(@precision()).shr(@precision() - child.precision())
}

inline fn both<T: Owned>(size: Size, left: pure fn() -> T, right: pure fn() -> T) -> (T, T) {
  if size < min_parallel_size { (left(), right()) } else { parallel.both_complete(left, right) }
}

fn natural(number: Word) -> Nat { Nat.from_u64(u64(number)) }

fn divide(number: Nat, product: Nat) -> big.NatDivision {
  number.div_rem(product) else panic("a product of primes isn't 0")
}
