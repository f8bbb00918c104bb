import random
import ./rows { lanes }

fn expect_reciprocal(size: Size, term: fn(Int) -> Int, checked: [Int]) {
  primes = proth.largest(lanes)
  terms = List.filled_by(size, _ => row(k => F64(term(primes[k]))))
  found = reciprocal(Moduli(row(k => F64(primes[k]))), terms)
  expect found.size == size
  for i in checked {
    for k, prime in primes {
      var total = i128(0)
      for j in 0..=i {
        total += i128(terms[j][k].to_int_clamped()) * found[i - j][k].to_int_clamped()
      }

      expect (total - if i == 0 { 1 } else { 0 }) % prime == 0
    }
  }
}

test "a series times its reciprocal is 1" (extra: u8, seed: Int) {
  size = Int(extra) % 150 + 1
  var rng = random.new(seed)
  expect_reciprocal(size, prime => rng.below(prime - 1) + 1, List.filled_by(size, i => i))
}

test "so it is with the most blocks, and with transforms that outgrow the cache" {
  size = each(256, 257, 2_049, 4_097)
  var rng = random.new(size)
  expect_reciprocal(size, prime => rng.below(prime - 1) + 1, [size / 2, size - 2, size - 1])
  expect_reciprocal(size, prime => prime - 1, [size / 2, size - 2, size - 1])
}

test "a sum of the most and the largest products is exact" {
  prime = proth.largest(1)[0]
  (a, b) = (prime / 2, each(prime / 2 - 1, 12_345 - prime / 2))
  var sums = [repeated(0.0); 4]
  add_products(
    Moduli(repeated(F64(prime))),
    List.filled(max_blocks - 1, List.filled(4, repeated(F64(a)))),
    List.filled(max_blocks - 1, List.filled(4, repeated(F64(b)))),
    edit sums,
  )

  expect (i128(a) * b * (max_blocks - 1) - sums[3][0].to_int_clamped()) % prime == 0
}
