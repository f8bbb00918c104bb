// Shorthands that several modules' tests use.
import big { Nat }
import ./modular { Prime }
import ./primes

pub fn natural(number: Size) -> Nat { Nat.from_u64(u64(number)) }

// Returns the odd primes in `low..high`.
pub fn primes_between(low: Int, high: Int) -> List<Prime> {
  primes.odd_primes_between(low, high).map(prime => Prime(prime))
}
