// When a prime divides a denominator, and why a sum can be taken in blocks and reduced as it goes.
part of remainders_for_mod

pub proof fn divides_denominator(prime: Int, index: Int, last: Int) {
  require primes.prime(prime), index >= 1, last >= 0
  claim (product_by_rule(index, last) % prime == 0)
    == (prime - 1 <= last and index % (prime - 1) == 0)

  if last > 0 {
    divides_denominator(prime, index, last - 1)
    rest = product_by_rule(index, last - 1)
    if primes.prime(last + 1) and last + 1 != prime and rest % prime != 0 {
      primes.divides_no_product(prime, last + 1, rest)
    }
  }
}

proof fn value_at_joined(low: [Int], high: [Int], ratio: Int) {
  claim value_at(low + high, ratio)
    == value_at(low, ratio) + ratio.power(low.size) * value_at(high, ratio)

  if low.size > 0 { value_at_joined(low[1..], high, ratio) }
}

spec fn weighted_sum(weights: [Int], powers: [Int], count: Int) -> Int {
  if not (0 < count <= min(weights.size, powers.size)) { return 0 }
  weighted_sum(weights, powers, count - 1) + weights[count - 1] * powers[count - 1]
}

proof fn same_weighted_sums(weights: [Int], powers: [Int], ratio: Int, prime: Int, count: Int) {
  require 0 <= count <= min(weights.size, powers.size), ratio >= 0, prime > 0
  require every k in 0..count { powers[k] == ratio.power(k) % prime }
  claim weighted_sum(weights, powers, count).floor_mod(prime)
    == value_at(weights[..count], ratio).floor_mod(prime)

  if count > 0 {
    last = count - 1
    same_weighted_sums(weights, powers, ratio, prime, last)
    value_at_joined(weights[..last], [weights[last]], ratio)
  }
}

proof fn next_total(sum: Int, block: Int, leap: Int, above: Int, prime: Int) {
  require prime > 0, sum.floor_mod(prime) == block.floor_mod(prime)
  claim (sum + above.floor_mod(prime) * leap.floor_mod(prime)).floor_mod(prime)
    == (block + leap * above).floor_mod(prime)
}

proof fn reduced_factors(index: Int, ratio: Int, sum: Int, inverse: Int, prime: Int) {
  require prime > 0, index >= 0, ratio >= 0
  claim ((index * ratio % prime) * sum.floor_mod(prime) % prime) * inverse.floor_mod(prime) % prime
    == (index * ratio * sum * inverse).floor_mod(prime)
}

proof fn is_by_voronoi(index: Int, prime: Int, root: Int, weights: [Int]) {
  require index >= 1, prime >= 2, root >= 0, weights.size == (prime - 1) / 2
  require every i, weight in weights { weight == weight_of(i, prime, root) }

  spec ratio = root.power(index - 1) % prime
  spec right_side = (index * ratio % prime) * value_at(weights, ratio).floor_mod(prime) % prime
  spec divisor = root * ratio % prime - 1
  claim if divisor > 0 {
    by_voronoi(index, prime, root) == right_side * (divisor.power(prime - 2) % prime) % prime
  }

  prove weights == range_list(0, (prime - 1) / 2).map(i => weight_of(i, prime, root))
  prove root * ratio % prime == root.power(index) % prime
  reduced_factors(index, ratio, value_at(weights, ratio), divisor.power(prime - 2), prime)
}
