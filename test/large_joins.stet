// The deepest trees and the largest transforms of the joins are only reached by answers that take
// minutes or more to check. But they can join any remainders, so this gives them random ones.
import random
import /src/batch_joining { Forest, leaf_size }
import /src/joining
import /src/modular { Prime, word_limit }
import /src/primes
import /src/proth
import /src/reducing { Reducer }
import /src/rows { lanes, row }

// A wrong number would have the wrong remainder modulo nearly every prime.
fn samples(count: Size) -> List<Int> { List.filled_by(40, i => i * (count - 1) / 39) }

// Joins the primes from here to the largest word.
fn check_join(low: Int) {
  chosen = primes.odd_primes_between(low, word_limit).map(prime => Prime(prime))
  var rng = random.new(low)
  remainders = chosen.map(prime => u32(rng.below(prime)))
  number = joining.join(chosen, remainders, joining.inverse_cofactors(chosen))
  if number.is_negative() { panic("the join of {chosen.size} primes is negative") }
  for i in samples(chosen.size) {
    if Reducer(chosen[i]).remainder(number) != remainders[i] {
      panic("the join of {chosen.size} primes is wrong modulo {chosen[i]}")
    }
  }
}

fn check_batch_join(count: Size) {
  chosen = proth.largest(count)
  var rng = random.new(count)
  table = List.filled_by(count, at => row(k => F64(rng.below(chosen[at / lanes * lanes + k]))))
  forest = Forest(chosen)
  for lane, number in forest.join(forest.root(count), at => table.chunk(at, lanes)) {
    for i in samples(count) {
      if F64(Reducer(chosen[i]).remainder(number)) != table[i / lanes * lanes + lane][i % lanes] {
        panic("the join of {count} wide primes is wrong modulo {chosen[i]}")
      }
    }
  }
}

fn main() {
  // These multiply to over half a million limbs, which is more than one transform holds.
  check_join(word_limit - 5_000_000)

  // These have three levels, and each size of child. The last has more primes than any exponent.
  for leaves in [257, 513, 1_025, 2_048] { check_batch_join(leaves * leaf_size) }
}
