// What `--mod` prints: a Bernoulli number modulo a prime that the user chose, found with none of
// its digits.
//
// `remainders_for_joins` uses Voronoi's congruence with the multiplier 2, and skips the primes that
// this doesn't suit. The user's prime can't be skipped, so the multiplier here is a primitive root
// g, which suits every even n for which B(n) has a remainder. With r = g^(n-1),
//
//     (g^n - 1) * B(n) = n * r * (w(0) + w(1) * r + w(2) * r^2 + …)   modulo p.
//
// There are (p - 1)/2 weights w(i). They're small, and the same for every n.
part proofs/remainders_for_mod

import cpu/simd512
import ./bernoulli
import ./denominators { product_by_rule }
import ./indexes { EvenIndex, Index }
import ./modular { Divisor, Modulus, Word }
import ./primes

pub const max_prime = 100_000_000

pub type UserPrime = Int
  where 2 <= it <= max_prime and primes.is_prime(it), "expected a prime from 2 to 100000000"

// This is none if the prime divides the denominator.
pub type MaybeRemainder = Word?

// A weight is nearer to 0 than the root is, and the largest root that's needed is 113.
type Weight = i8

// A thread finds this many weights at a time.
const stretch_size = 1 << 16

// This many terms are added up before their sum is reduced.
const block_size = 512

// Returns B(index) modulo the prime.
pub fn of(index: Index, prime: UserPrime) -> MaybeRemainder {
  claim follows_voronoi(index, prime, result)

  if index == 0 { return 1 }
  if index == 1 {
    return if prime == 2 { none } else { (prime - 1) / 2 }
  }

  if index % 2 == 1 { return 0 }

  Congruence(prime).remainder(index)
}

// Whether this is a known number's remainder, or the one that Voronoi's congruence gives. There's a
// remainder just if the prime doesn't divide the denominator that `number` prints.
pub spec fn follows_voronoi(index: Index, prime: Divisor, found: Int?) -> Bool {
  opaque

  is_defined = bernoulli.denominator_of(index) % prime != 0
  remainder = found else return not is_defined
  is_defined
    and remainder < prime
    and if index == 0 {
      remainder == 1
    } else if index == 1 {
      (2 * remainder + 1) % prime == 0
    } else if index % 2 == 1 {
      remainder == 0
    } else {
      root_for(prime) is some(root) and remainder == by_voronoi(index, prime, root)
    }
}

// Claims ask for the root this way because a table may never look for one, and the prover won't
// assume that the search would have returned.
fn root_for(prime: Divisor) -> Int? { primitive_root(Modulus(prime)) }

// That leaves no choice, so `number` agrees with each table's line that's found this way.
claim every index: Index, prime: UserPrime, a: MaybeRemainder, b: MaybeRemainder {
  if follows_voronoi(index, prime, a) and follows_voronoi(index, prime, b) { a == b }
}

// By Fermat's little theorem, multiplying by a number's power p - 2 divides by it.
spec fn by_voronoi(index: Int, prime: Int, root: Int) -> Int {
  if prime < 2 { return 0 }
  ratio = root.power(index - 1) % prime
  sum = value_at(range_list(0, (prime - 1) / 2).map(i => weight_of(i, prime, root)), ratio)
  inverse = (root.power(index) % prime - 1).power(prime - 2)
  (index * ratio * sum * inverse).floor_mod(prime)
}

// Voronoi's sum has x^(n-1) * floor(g * x / p) for each x from 1 to p - 1. Weight i stands for two
// of those terms, where x is g^i and its negative.
spec fn weight_of(i: Int, prime: Int, root: Int) -> Int {
  if prime < 2 { 0 } else { 2 * (root * (root.power(i) % prime) / prime) - (root - 1) }
}

spec fn value_at(weights: [Int], ratio: Int) -> Int {
  if weights.size == 0 { 0 } else { weights[0] + ratio * value_at(weights[1..], ratio) }
}

pub spec fn written(found: MaybeRemainder) -> [u8] {
  remainder = found else return "undefined\n".bytes
  decimal(remainder) + ['\n']
}

pub inline fn line(found: MaybeRemainder) -> List<u8> {
  claim result == written(found)

  remainder = found else return copy "undefined\n".bytes
  "{remainder}\n".into_bytes()
}

// All that the indexes have in common, for one prime.
pub type Congruence {
  pub readonly prime: UserPrime,
  modulus: Modulus,
  root: Word,
  weights: List<Weight>,
}
  claim @modulus == Modulus(@prime) and @root == primitive_root(@modulus)
  claim @weights.size == (@prime - 1) / 2
  claim every i, weight in @weights { weight == weight_of(i, @prime, @root) }

pub fn Congruence.new(prime: UserPrime) -> Congruence {
  claim result.prime == prime

  modulus = Modulus(prime)
  root = primitive_root(modulus)
  var weights = List<Weight>.filled((prime - 1) / 2, 0)
  weights.parallel_chunks(stretch_size, (first, edit stretch) => {
    fill_weights(modulus, root, first, edit stretch)
  })

  Congruence { prime, modulus, root, weights }
}

// Returns the least number whose powers have every remainder but 0. The modulus has to be a prime.
pub fn primitive_root(modulus: Modulus) -> Word {
  order = modulus.value - 1
  var factors = List<Divisor>()
  primes.each_prime_power(order, part => factors.push_unique(part.prime))

  var root = 1
  while factors.any(factor => modulus.power(root, order / factor) == 1) { root += 1 }
  root
}

fn fill_weights(modulus: Modulus, root: Word, first: Size, edit weights: [Weight]) {
  claim every i, weight in weights { weight == weight_of(first + i, modulus.value, root) }

  var number = modulus.power(root, first)
  for at in 0..weights.size {
    invariant number == root.power(first + at) % modulus.value

    weights[at] = Weight(2 * (root * number / modulus.value) - (root - 1))
    number = modulus.multiply(root, number)
  }
}

pub fn Congruence.remainder(self, index: EvenIndex) -> MaybeRemainder {
  claim follows_voronoi(index, @prime, result)

  modulus = @modulus
  proof divides_denominator(@prime, index, index)
  if index % (@prime - 1) == 0 { return none }

  ratio = modulus.power(@root, index - 1)
  sum = polynomial_at(modulus, @weights, ratio)
  proof is_by_voronoi(index, @prime, @root, @weights)
  right_side = modulus.multiply(modulus.multiply(index, ratio), sum)
  modulus.divide(right_side, modulus.multiply(@root, ratio) - 1)
}

simd fn polynomial_at(modulus: Modulus, weights: [Weight], ratio: Word) -> Word {
  claim result == value_at(weights, ratio).floor_mod(modulus.value)

  simd512.enable()
  var powers = [i32(0); block_size], leap: Word = 1
  for i in 0..min(block_size, weights.size) {
    invariant leap == ratio.power(i) % modulus.value
    invariant every k in 0..i { powers[k] == ratio.power(k) % modulus.value }

    powers[i] = i32(leap)
    leap = modulus.multiply(leap, ratio)
  }

  var total: Word = 0
  for at in reverse 0..weights.size.ceil_div(block_size) {
    invariant total
      == value_at(weights[min(at * block_size, weights.size)..], ratio).floor_mod(modulus.value)

    block = weights[at * block_size..].first_items(block_size)
    spec above = weights[min((at + 1) * block_size, weights.size)..]
    prove block + above == weights[at * block_size..]
    proof value_at_joined(block, above, ratio)
    proof same_weighted_sums(block, powers, ratio, modulus.value, block.size)
    sum = block_sum(block, powers)
    proof next_total(
      sum,
      value_at(block, ratio),
      ratio.power(block.size),
      value_at(above, ratio),
      modulus.value,
    )
    total = (sum + total * leap).floor_mod(modulus.value)
  }

  total
}

inline fn block_sum(block: [Weight], powers: [i32; block_size]) -> Int {
  require block.size <= block_size
  claim result == weighted_sum(block, powers, block.size)

  var sum = 0
  for i, weight in block {
    // Each product has at most 38 bits, so the sum can't overflow.
    invariant -i * (1 << 38) <= sum <= i * (1 << 38)

    sum += Int(weight) * Int(powers[i])
  }

  sum
}
