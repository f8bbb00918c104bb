// A Bernoulli number modulo a prime that the user chose, with none of its digits.
//
// `remainders` uses Voronoi's congruence with the multiplier 2, and skips the primes that this
// doesn't suit. The user's prime can't be skipped, so the multiplier here is a primitive root g,
// which suits every even n for which B(n) has a remainder. With r = g^(n-1),
//
//     (g^n - 1) * B(n) = n * r * (w(0) + w(1) * r + w(2) * r^2 + …)   modulo p.
//
// There are (p - 1)/2 weights w(i). They're small, and the same for every n.
import cpu/simd512
import ./indexes { EvenIndex, Index }
import ./modular { Divisor, Modulus, Word }
import ./primes

pub const max_prime = 100_000_000

pub type UserPrime = Int
  where 2 <= it <= max_prime and primes.is_prime(it), "expected a prime from 2 to 100000000"

// This is none if the prime divides the denominator.
pub type Residue = Word?

// A weight is nearer to 0 than the root is, and the largest root that's needed is 113.
type Weight = i8

// A thread finds this many weights at a time.
const stretch_size = 1 << 16

// This many terms are added up before their sum is reduced.
const block_size = 512

// Returns B(index) modulo the prime.
pub fn of(index: Index, prime: UserPrime) -> Residue {
  if index == 0 { return 1 }
  if index == 1 {
    return if prime == 2 { none } else { (prime - 1) / 2 }
  }

  if index % 2 == 1 { return 0 }

  Congruence(prime).residue(index)
}

pub spec fn written(residue: Residue) -> [u8] {
  remainder = residue else return "undefined\n".bytes
  decimal(remainder) + ['\n']
}

pub fn line(residue: Residue) -> List<u8> {
  claim result == written(residue)

  remainder = residue else return copy "undefined\n".bytes
  "{remainder}\n".into_bytes()
}

// All that the indexes have in common, for one prime.
pub type Congruence { pub readonly modulus: Modulus, root: Word, weights: List<Weight> }

pub fn Congruence.new(prime: UserPrime) -> Congruence {
  modulus = Modulus(prime)
  root = primitive_root(modulus)
  var weights = List<Weight>.filled((prime - 1) / 2, 0)
  weights.parallel_chunks(stretch_size, (first, edit stretch) => {
    fill_weights(modulus, root, first, edit stretch)
  })

  Congruence { modulus, root, weights }
}

// Returns the least number whose powers have every remainder but 0. The modulus has to be a prime.
pub fn primitive_root(modulus: Modulus) -> Word {
  order = modulus.value - 1
  var factors = List<Divisor>()
  primes.each_prime_power(order, part => factors.push_unique(part.prime))

  var root = 1
  while factors.any(factor => modulus.power(root, order / factor) == 1) { root += 1 }
  root
}

// Voronoi's sum has x^(n-1) * floor(g * x / p) for each x from 1 to p - 1. Weight i stands for two
// of those terms, where x is g^i and its negative.
fn fill_weights(modulus: Modulus, root: Word, first: Size, edit weights: [Weight]) {
  var number = modulus.power(root, first)
  for edit weight in weights {
    weight = Weight(2 * (root * number / modulus.value) - (root - 1))
    number = modulus.multiply(root, number)
  }
}

pub fn Congruence.residue(self, index: EvenIndex) -> Residue {
  modulus = @modulus
  if index % (modulus.value - 1) == 0 { return none }

  ratio = modulus.power(@root, index - 1)
  sum = polynomial_at(modulus, @weights, ratio)
  right_side = modulus.multiply(modulus.multiply(index, ratio), sum)
  modulus.divide(right_side, modulus.multiply(@root, ratio) - 1)
}

// Returns weights[0] + weights[1] * ratio + weights[2] * ratio^2 and so on.
simd fn polynomial_at(modulus: Modulus, weights: [Weight], ratio: Word) -> Word {
  simd512.enable()
  var powers = [i32(0); block_size], leap: Word = 1
  for i in 0..min(block_size, weights.size) {
    powers[i] = i32(leap)
    leap = modulus.multiply(leap, ratio)
  }

  var total: Word = 0
  for at in reverse 0..weights.size.ceil_div(block_size) {
    block = weights[at * block_size..].first_items(block_size)
    total = (block_sum(block, powers) + total * leap).floor_mod(modulus.value)
  }

  total
}

inline fn block_sum(block: [Weight], powers: [i32; block_size]) -> Int {
  require block.size <= block_size

  var sum = 0
  for i, weight in block {
    // Each product has at most 38 bits, so the sum can't overflow.
    invariant -i * (1 << 38) <= sum <= i * (1 << 38)

    sum += Int(weight) * Int(powers[i])
  }

  sum
}
