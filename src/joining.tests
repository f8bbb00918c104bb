import big { Nat }
import ./helpers { natural, primes_between }
import ./modular { word_limit }
import ./plain

fn product_of(primes: [Prime]) -> Nat {
  var product = natural(1)
  for prime in primes { product = product.mul(natural(prime)) }
  product
}

fn joined(primes: [Prime], remainders: [u32]) -> big.Integer {
  plain.value_of(join(primes, remainders, inverse_cofactors(primes)).limbs)
}

fn expect_round_trip(primes: [Prime], number: Nat) {
  expect joined(primes, primes.map(prime => u32(plain.remainder(number, prime))))
    == number.to_integer()
}

fn depths(tree: Tree) -> List<Int> {
  some(children) = tree.children else return [0]
  (depths(children.value.0) + depths(children.value.1)).map(depth => depth + 1)
}

test "Sunzi's problem" {
  expect joined([3, 5, 7], [2, 3, 2]) == natural(23).to_integer()
}

test "a number comes back from its remainders" (limbs: List<u64>, count: u8) {
  low = each(3, word_limit - 10_000)
  primes = primes_between(low, low + 10_000)[..count]
  division = Nat.from_limbs(limbs).div_rem(product_of(primes)) else panic("the product isn't 0")
  expect_round_trip(primes, division.remainder)
}

// The first 101 odd primes fill a leaf.
test "so do the least and the greatest, in a tree of any shape" {
  primes = primes_between(3, 10_000)[..each(1, 16, 17, 33, 101, 102, 103, 104, 250, 1_025)]
  greatest = product_of(primes).checked_sub(natural(1)) else panic("it's positive")
  expect_round_trip(primes, each(Nat.zero(), natural(1), greatest.shr(1), greatest))
}

test "so they do where the tree's lower nodes are dropped and made again" {
  primes = primes_between(word_limit - 15_000, word_limit)
  expect leaf_bounds(primes).size > 2 * kept_nodes

  greatest = product_of(primes).checked_sub(natural(1)) else panic("it's positive")
  expect_round_trip(primes, each(natural(1), greatest.shr(1), greatest))
}

test "the tree is balanced" {
  primes = primes_between(1 << 30, (1 << 30) + 30_000)[..each(17, 33, 65, 130, 450, 1_000, 1_030)]
  bounds = leaf_bounds(primes)
  leaves = depths(product_tree(Span { bounds }, primes))
  expect leaves.size == bounds.size - 1
  expect leaves.all(a => leaves.all(b => a - b <= 1))
}
