// Chooses the primes that a numerator is built from, and a spare one to check it.
import big { Nat }
import parallel
import ./bound
import ./indexes { EvenIndex }
import ./modular { Divisor, word_limit }
import ./primes
import ./remainders { is_suitable, suitable }

// A wrong numerator has about one chance in the spare prime of passing, so it's never a small one.
const min_spare = 1 << 20

const max_sieve_width = 1 << 18
const mantissa_bits = 32

pub spec fn product(numbers: [Divisor]) -> Int {
  claim result >= 1

  last = numbers.last() else return 1
  product(numbers[..numbers.size - 1]) * last
}

pub data Selection { primes: List<Divisor>, spare: Divisor }

// `denominator` is that of B(index).
pub fn select(index: EvenIndex, denominator: Nat) -> Selection {
  // There are always enough primes to exceed the bound on the numerator.
  claim bound.exceeds_bound(product(result.primes), index, denominator.value())

  // No prime is unsuitable, and none is used twice.
  claim every prime in result.primes { suitable(index, prime) }
  claim is_increasing(result.primes)

  // The spare is a large and suitable prime, and isn't one of the others.
  claim primes.prime(result.spare) and suitable(index, result.spare) and result.spare > 1_000_000
  claim not result.primes.has(result.spare)

  chosen = suitable_primes(index, bound.numerator_bits(index, denominator))
  largest = chosen.last() else panic("the bound is above 1, so it takes a prime to exceed it")
  spare = next_suitable_prime(index, max(largest, min_spare))
  Selection { primes: chosen, spare }
}

pub spec fn is_increasing(numbers: [Divisor]) -> Bool {
  every j in 0..numbers.size {
    every i in 0..j { numbers[i] < numbers[j] }
  }
}

// Returns the smallest suitable primes, until their product is at least 2^bits.
fn suitable_primes(index: EvenIndex, bits: Size) -> List<Divisor> {
  claim product(result) >= 1 << bits
  claim every prime in result { suitable(index, prime) }
  claim is_increasing(result)

  // The primes below x multiply to about 2^(1.44 x), so a small job needs just one sieve.
  width = min(bits + 64, max_sieve_width)
  var chosen = List<Divisor>(), estimate = Estimate { mantissa: 1, exponent: 0 }, low = 3
  while low < word_limit {
    invariant estimate.value() <= product(chosen) and is_increasing(chosen)
    invariant every prime in chosen { prime < low and suitable(index, prime) }

    high = min(low + width, word_limit)
    candidates = primes.odd_primes_between(low, high)
    are_suitable = parallel.map(candidates, prime => is_suitable(index, prime))
    for at, prime in candidates {
      invariant estimate.value() <= product(chosen) and is_increasing(chosen)
      invariant every earlier in chosen { at == candidates.size or earlier < candidates[at] }

      if not are_suitable[at] { continue }
      chosen.push(prime)
      estimate = estimate.times(prime)
      if estimate.floor_log2() >= bits { return chosen }
    }

    low = high
  }

  panic("the primes that fit in a word are enough for every index")
}

fn next_suitable_prime(index: EvenIndex, after: Divisor) -> Divisor {
  claim result > after and primes.prime(result) and suitable(index, result)

  for candidate in after + 1..word_limit {
    if primes.is_prime(candidate) and is_suitable(index, candidate) { return candidate }
  }

  panic("the primes that fit in a word are enough for every index")
}

// The leading bits of a product. It's only ever rounded down.
type Estimate { mantissa: Int, exponent: Size } where 0 < mantissa < 1 << mantissa_bits

spec fn Estimate.value(self) -> Int { @mantissa * (1 << @exponent) }

fn Estimate.times(self, factor: Divisor) -> Estimate {
  claim result.value() <= @value() * factor

  exact = @mantissa * factor
  excess = max(exact.bit_width() - mantissa_bits, 0)
  proof shift_of_sum(@exponent, excess)
  Estimate { mantissa: exact >> excess, exponent: @exponent + excess }
}

fn Estimate.floor_log2(self) -> Size {
  claim 1 << result <= @value()

  proof shift_of_sum(@exponent, @mantissa.bit_width() - 1)
  @exponent + @mantissa.bit_width() - 1
}
