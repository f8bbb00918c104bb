import random
import ./plain
import ./reducing { Reducer }

fn product_of(primes: [WidePrime]) -> Whole {
  var product = Whole.of(1)
  for prime in primes { product = product.times(Whole.of(prime)) }
  product
}

// The numbers are 0, small ones, and ones that are as far from 0 as is allowed.
fn expect_round_trip(all_primes: Size, steps: Size, seed: Int) {
  primes = proth.largest(all_primes)
  forest = Forest(primes)
  count = min(steps * forest.step, all_primes)
  limit = product_of(primes[..count]).times(Whole.of(49)).scaled_quotient(Whole.of(100), 0)

  var rng = random.new(seed)
  var numbers: List<Whole> = [Whole.of(0), Whole.of(1), Whole.of(-1), copy limit, limit.negated()]
  while numbers.size < lanes {
    size = rng.below(14 * count / 4)
    numbers.push(Whole.trimmed(List.filled_by(size, _ => Limb(rng.below(base + 1) - base / 2))))
  }

  remainders = List.filled_by(count / lanes, i => {
    reducers = primes.chunk(i, lanes).map(prime => Reducer(prime))
    numbers.map(number => row(k => F64(reducers[k].remainder(number))))
  })

  for i, found in forest.join(forest.root(count), at => remainders[at]) {
    expect found.limbs.all(limb => limb.abs() <= plain.max_limb)
    expect found.minus(numbers[i]).is_zero()
  }
}

test "numbers come back from their remainders" (leaves: u8, steps: u8, seed: Int) {
  expect_round_trip(leaf_size * (Int(leaves) % 6 + 1), Int(steps) % 6 + 1, seed)
}

test "so they do with the most children, and with two levels" {
  expect_round_trip(leaf_size * each(max_children, max_children + 1), each(1, 8, max_children), 1)
}

test "a node has at most 16 children" {
  expect [16, 256, 272, 2_048, 4_112].map(primes => child_size(primes)) == [16, 16, 32, 128, 512]
  expect child_size(32_768) == 2_048
}
