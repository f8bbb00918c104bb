// Bernoulli numbers modulo a prime that's above their indexes, each from those before it.
//
// With b(t) = B(2t)/(2t)!, Euler's recurrence says that for each t from 2 on,
//
//     (2t + 1) * b(t) = -(b(1) * b(t-1) + b(2) * b(t-2) + … + b(t-1) * b(1)).
//
// Its time grows with the square of the last index, but not with the prime, as that of `residues`
// does.
import cpu/simd512
import ./indexes { EvenIndex }
import ./modular { Modulus, Word }
import ./residues { UserPrime, max_prime }

type Term = u32 where it < max_prime

// This many products are added up before their sum is reduced.
const block_size = 512

// Returns B(2), B(4) and so on up to B(last), modulo the prime.
pub fn up_to(last: EvenIndex, prime: UserPrime) -> List<Word> {
  require last + 1 < prime

  modulus = Modulus(prime)
  var terms = List<Term>(), found = List<Word>(), factorial: Word = 1
  for t in 1..last / 2 + 1 {
    terms.push(Term(next_term(modulus, terms)))
    factorial = modulus.multiply(factorial, modulus.multiply(2 * t - 1, 2 * t))
    found.push(modulus.multiply(terms[t - 1], factorial))
  }

  found
}

fn next_term(modulus: Modulus, terms: [Term]) -> Word {
  if terms.is_empty() { return modulus.divide(1, modulus.reduce(12)) }

  // Each product comes twice, apart from the middle term's square.
  half = terms.size / 2
  square = if terms.size % 2 == 1 { modulus.multiply(terms[half], terms[half]) } else { 0 }
  sum = modulus.reduce(2 * outer_products(modulus, terms, half) + square)
  modulus.divide(modulus.negate(sum), 2 * terms.size + 3)
}

// Multiplies the first term by the last, and so on inward, and adds up `count` such products.
simd fn outer_products(modulus: Modulus, terms: [Term], count: Size) -> Word {
  require count <= terms.size

  simd512.enable()
  var total: Word = 0
  for at in 0..count by block_size {
    size = min(block_size, count - at)
    sum = block_sum(terms[at..][..size], terms[terms.size - at - size..][..size])
    total = modulus.reduce(total + sum)
  }

  total
}

inline fn block_sum(low: [Term], high: [Term]) -> Int {
  require low.size == high.size, low.size <= block_size

  var sum = 0
  for i, term in low {
    // The sum of a whole block is below 2^63, so it can't overflow.
    invariant 0 <= sum <= i * max_prime * max_prime

    sum += Int(term) * Int(high[high.size - 1 - i])
  }

  sum
}
