// A weight is kept in a byte, so this checks the primitive root of every prime that `--mod` allows.
import parallel
import /src/modular { Modulus }
import /src/primes
import /src/remainders_for_mod

const window_size = 1_000_000

fn largest_root_in(window: Size) -> Int {
  low = window * window_size
  odd_primes = primes.odd_primes_between(max(low, 3), low + window_size)
  roots = odd_primes.map(prime => remainders_for_mod.primitive_root(Modulus(prime)))
  roots.max() else panic("each window has a prime")
}

fn main() {
  largest =
    parallel.filled_by(remainders_for_mod.max_prime.ceil_div(window_size), largest_root_in).max()
  if largest != 113 { panic("the largest primitive root isn't 113") }
}
