// Bernoulli numbers modulo a prime that's above their indexes, each from those before it.
//
// With b(t) = B(2t)/(2t)!, Euler's recurrence says that for each t from 2 on,
//
//     (2t + 1) * b(t) = -(b(1) * b(t-1) + b(2) * b(t-2) + … + b(t-1) * b(1)).
//
// Its time grows with the square of the last index, but not with the prime, as that of Voronoi's
// congruence in `remainders_for_mod` does.
part proofs/recurrence

import cpu/simd512
import ./bernoulli
import ./bound { factorial }
import ./indexes { EvenIndex, Index }
import ./modular { Divisor, Modulus, Word }
import ./remainders_for_mod { UserPrime, max_prime }

type Term = u32 where it < max_prime

// This many products are added up before their sum is reduced.
const block_size = 512

// Whether this is the recurrence's remainder, for a prime that's above all that it divides by, and
// that doesn't divide the denominator that `number` prints.
pub spec fn follows_euler(index: Index, prime: Divisor, found: Int?) -> Bool {
  opaque

  remainder = found else return false
  indexes.takes_work(index)
    and index + 1 < prime
    and bernoulli.denominator_of(index) % prime != 0
    and remainder < prime
    and remainder == by_euler(index / 2, prime)
}

// B(2t) is b(t) * (2t)!.
spec fn by_euler(t: Int, prime: Int) -> Int {
  if prime < 2 { return 0 }
  term_after(first_terms(t - 1, prime), prime) * factorial(2 * t) % prime
}

// This is b(1) to b(count), modulo the prime.
spec fn first_terms(count: Int, prime: Int) -> [Int] {
  if count <= 0 { return [] }
  earlier = first_terms(count - 1, prime)
  earlier + [term_after(earlier, prime)]
}

// b(1) is 1/12. By Fermat's little theorem, multiplying by a number's power p - 2 divides by it.
spec fn term_after(terms: [Int], prime: Int) -> Int {
  if prime < 2 { return 0 }
  t = terms.size + 1
  if t == 1 { return Int(12).power(prime - 2) % prime }
  (-paired_sum(terms, terms.size) * (2 * t + 1).power(prime - 2)).floor_mod(prime)
}

// The first term times the last, and so on, for `count` products.
spec fn paired_sum(terms: [Int], count: Int) -> Int {
  if not (0 < count <= terms.size) { return 0 }
  paired_sum(terms, count - 1) + terms[count - 1] * terms[terms.size - count]
}

// Returns B(2), B(4) and so on up to B(last), modulo the prime.
pub fn up_to(last: EvenIndex, prime: UserPrime) -> List<Word> {
  require last + 1 < prime
  claim result.size == last / 2
  claim every i, remainder in result { follows_euler(2 * i + 2, prime, remainder) }

  modulus = Modulus(prime)
  var terms = List<Term>(), found = List<Word>(), scale: Word = 1
  for t in 1..last / 2 + 1 {
    invariant terms.size == t - 1 and terms == first_terms(t - 1, prime)

    terms.push(Term(next_term(modulus, terms)))
    scale = modulus.multiply(scale, modulus.multiply(2 * t - 1, 2 * t))
    prove scale == factorial(2 * t) % prime
    remainder = modulus.multiply(terms[t - 1], scale)
    prove remainder == by_euler(t, prime)
    proof euler_gives_remainder(t, prime)
    found.push(remainder)
  }

  found
}

fn next_term(modulus: Modulus, terms: [Term]) -> Word {
  claim result == term_after(terms, modulus.value)

  proof power_of_remainder(12, modulus.value - 2, modulus.value)
  if terms.is_empty() { return modulus.divide(1, modulus.reduce(12)) }

  // Each product comes twice, apart from the middle term's square.
  half = terms.size / 2
  square = if terms.size % 2 == 1 { modulus.multiply(terms[half], terms[half]) } else { 0 }
  proof pairs_are_mirrored(terms, half)
  sum = modulus.reduce(2 * outer_products(modulus, terms, half) + square)
  spec whole_sum = paired_sum(terms, terms.size)
  prove modulus.negate(sum) == (-whole_sum).floor_mod(modulus.value)
  proof reduced_product(-whole_sum, (2 * terms.size + 3).power(modulus.value - 2), modulus.value)
  modulus.divide(modulus.negate(sum), 2 * terms.size + 3)
}

// Multiplies the first term by the last, and so on inward, and adds up `count` such products.
simd fn outer_products(modulus: Modulus, terms: [Term], count: Size) -> Word {
  require count <= terms.size
  claim result == paired_sum(terms, count).floor_mod(modulus.value)

  simd512.enable()
  var total: Word = 0
  for block in 0..count.ceil_div(block_size) {
    invariant total == paired_sum(terms, min(block * block_size, count)).floor_mod(modulus.value)

    from = block * block_size
    total = modulus.reduce(total + block_sum(terms, from, min(from + block_size, count)))
  }

  total
}

inline fn block_sum(terms: [Term], from: Size, to: Size) -> Int {
  require from <= to <= min(from + block_size, terms.size)
  claim result == paired_sum(terms, to) - paired_sum(terms, from)

  var sum = 0
  for i in from..to {
    // The sum of a whole block is below 2^63, so it can't overflow.
    invariant 0 <= sum <= (i - from) * (max_prime * max_prime)

    sum += Int(terms[i]) * Int(terms[terms.size - 1 - i])
  }

  sum
}
