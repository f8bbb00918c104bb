import ./diagonals
import ./helpers { primes_between }
import ./modular { Modulus }

// A grid is also no use in the rare case that 2^index is a cube root of 1, which a budget ignores.
test "a small budget affords just the primes that have a grid" {
  index = each(1_156, 100_000, 720_720, 1_000_000)
  candidates = primes_between(3_000, 4_000).filter(prime => Modulus(prime).power(2, 3 * index) != 1)
  found = diagonals.quotients(candidates, candidates.map(prime => u32(index - 1) % (prime - 1)))
  affordable = Budget(index, 10_000).affordable(candidates)
  for i, prime in candidates { expect affordable.has(prime) == (found[i] is not none) }
}

test "a budget affords a little more than the bits that are wanted" {
  budget = Budget(each(2, 1_156, 100_000, 720_720), 60_000)
  bits = budget.affordable(primes_between(3, budget.end())).sum(prime => F64(prime).log2())
  expect 60_000.0 < bits < 66_000.0
}

test "past its end, a budget affords every prime" {
  budget = Budget(1_156, 1_000)
  candidates = primes_between(budget.end(), budget.end() + 1_000)
  expect budget.affordable(candidates) == candidates
}

// The primes from here to 2^31 have enough bits for the largest index.
expect Budget(indexes.max_index, 2_250_000_000).end() <= 1 << 29

type ManyBits = Int where 1_000_000 <= it <= 2_250_000_000

// A budget that falls short is made up by the primes past its end, which are the slowest. The bits
// are judged from a sample of the primes, which is good to a few percent.
test "a budget that passes over a prime has enough bits without it" (
  half_index: u32,
  bits: ManyBits,
) {
  set_time_limit(120s)
  budget = Budget(2 * (Int(half_index) % (indexes.max_index / 2)) + 2, bits)
  (stride, width) = (budget.end() / 64, 1_500)
  middles = List.filled_by(64, i => i * stride + stride / 2)
  sample = middles.flat_map(low => primes_between(low, low + width))

  affordable = budget.affordable(sample)
  afforded_bits = affordable.sum(prime => F64(prime).log2()) * F64(stride) / F64(width)
  expect affordable == sample or afforded_bits > 0.85 * F64(bits)
}
