// Why half of the recurrence's products are enough.
part of recurrence

// The last `count` products are the first, in the other order.
proof fn pairs_are_mirrored(terms: [Int], count: Int) {
  require 0 <= count <= terms.size
  claim paired_sum(terms, terms.size)
    == paired_sum(terms, terms.size - count) + paired_sum(terms, count)

  if count > 0 { pairs_are_mirrored(terms, count - 1) }
}

proof fn reduced_product(a: Int, b: Int, prime: Int) {
  require prime > 0, b >= 0
  claim a.floor_mod(prime) * (b % prime) % prime == (a * b).floor_mod(prime)
}

// The prime is too large for the divisibility rule to put it in the denominator.
proof fn euler_gives_remainder(t: Int, prime: UserPrime) {
  require t >= 1, 2 * t + 1 < prime
  claim follows_euler(2 * t, prime, by_euler(t, prime))

  remainders_for_mod.divides_denominator(prime, 2 * t, 2 * t)
}
