import ./modular { word_limit }
import ./plain
import ./primes { odd_primes_between }

fn primes_between(low: Int, high: Int) -> List<Prime> {
  odd_primes_between(low, high).map(prime => Prime(prime))
}

fn expect_round_trip(primes: [Prime], number: Nat) {
  expect join(primes, primes.map(prime => u32(plain.remainder(number, prime)))) == number
}

fn depths(tree: Tree) -> List<Int> {
  some(children) = tree.children else return [0]
  (depths(children.value.0) + depths(children.value.1)).map(depth => depth + 1)
}

test "Sunzi's problem" { expect join([3, 5, 7], [2, 3, 2]) == natural(23) }

test "a number comes back from its remainders" (limbs: List<u64>, count: u8) {
  low = each(3, word_limit - 10_000)
  primes = primes_between(low, low + 10_000)[..count]
  expect_round_trip(primes, divide(Nat.from_limbs(limbs), product_tree(primes).product).remainder)
}

test "so do the least and the greatest, in a tree of any shape" {
  count = each(1, leaf_size, leaf_size + 1, 2 * leaf_size + 1, 2 * min_parallel_size + 1)
  primes = primes_between(3, 10_000)[..count]
  greatest = product_tree(primes).product.checked_sub(natural(1)) else panic("it's positive")
  expect_round_trip(primes, each(Nat.zero(), natural(1), greatest.shr(1), greatest))
}

test "the tree is balanced" {
  leaves = depths(product_tree(primes_between(3, 10_000)[..each(17, 33, 65, 1_000, 1_030)]))
  expect leaves.all(a => leaves.all(b => a - b <= 1))
}
