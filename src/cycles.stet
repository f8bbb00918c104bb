// How halving divides the numbers below a prime into cycles.
//
// The numbers are taken in classes of equal size, where x and y are in the same class if their
// powers x^size and y^size are equal. With a size of 2, a class is a number and its negative. The
// classes form a cyclic group, which halving divides into cycles of equal length.
import ./modular { Word }
import ./primes { PrimePower }
import ./rows

// The first `count` powers of `generator` are all in different cycles. With classes of 6, it also
// has no cube root.
pub data Cycles { length: Word, count: Word, generator: Word }

// A factor of one less than the prime in this place.
type Factor { place: Size, part: PrimePower }

// Returns the cycles of each prime. Its class size has to be 2 or 6, and to divide it less one.
pub fn find(moduli: [u32], class_sizes: [u32]) -> List<Cycles> {
  require class_sizes.size == moduli.size

  var found = List<Cycles>(), factors = List<Factor>(), needed = List<Factor>()
  for place, modulus in moduli {
    class_count = (modulus - 1) / class_sizes[place]
    found.push(Cycles { length: class_count, count: 1, generator: 1 })
    primes.each_prime_power(class_count, part => factors.push(Factor { place, part }))
    if class_sizes[place] == 6 {
      needed.push(Factor { place, part: PrimePower { prime: 3, power: 3 } })
    }
  }

  // A prime divides the number of cycles once for each of its powers that has a root of 2.
  for i, power in root_tests(moduli, 2, factors) {
    if power != 1 { continue }
    Factor { place, part } = factors[i]
    found[place].length = u32(found[place].length) / u32(part.prime)
    found[place].count *= part.prime
    if part.power == part.prime { needed.push(factors[i]) }
  }

  // A generator is a number that has none of those roots. The odd numbers include every remainder.
  var candidate = 1
  while not needed.is_empty() {
    candidate += 2
    var has_root = List.filled(moduli.size, false)
    for i, power in root_tests(moduli, candidate, needed) {
      has_root[needed[i].place] |= power <= 1
    }

    for factor in needed { found[factor.place].generator = candidate }
    needed.retain(factor => has_root[factor.place])
  }

  found
}

// A number has a qth root just if its power (p - 1)/q is 1. This returns that power for each q.
fn root_tests(moduli: [u32], number: Word, factors: [Factor]) -> List<u32> {
  rows.powers(
    factors.map(factor => moduli[factor.place]),
    List.filled(factors.size, u32(number)),
    factors.map(factor => (moduli[factor.place] - 1) / u32(factor.part.power)),
  )
}
