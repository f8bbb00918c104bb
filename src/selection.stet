// Chooses the primes that a numerator is built from, and a spare one to check it.
import big { Nat }
import parallel
import ./bound
import ./budgets { Budget }
import ./indexes { EvenIndex }
import ./modular { Divisor, Prime, word_limit }
import ./primes { is_increasing, product }
import ./proth { WidePrime }
import ./remainders_for_joins { is_suitable, suitable }

// A wrong numerator has about one chance in the spare prime of passing, so it's never a small one.
const min_spare = 1 << 20

// Each thread sieves this many numbers at a time.
const sieve_width = 1 << 15

const mantissa_bits = 32

pub data Selection { primes: List<Prime>, spare: Divisor }

// `denominator` is that of B(index).
pub fn select(index: EvenIndex, denominator: Nat) -> Selection {
  // There are always enough primes to exceed the bound on the numerator.
  claim bound.exceeds_bound(product(result.primes), index, denominator.value())

  // Each is a suitable prime, and none is used twice.
  claim every prime in result.primes { primes.prime(prime) and suitable(index, prime) }
  claim is_increasing(result.primes)

  // The spare is a large and suitable prime, and isn't one of the others.
  claim primes.prime(result.spare) and suitable(index, result.spare) and result.spare > 1_000_000
  claim every prime in result.primes { prime != result.spare }

  chosen = suitable_primes(index, bound.numerator_bits(index, denominator))
  largest = chosen.last() else panic("the bound is above 1, so it takes a prime to exceed it")
  spare = next_suitable_prime(index, max(Int(largest), min_spare))
  Selection { primes: chosen, spare }
}

// Returns the smallest suitable primes that are worth their time, until their product is at least
// 2^bits.
fn suitable_primes(index: EvenIndex, bits: Size) -> List<Prime> {
  claim product(result) >= 1 << bits
  claim every prime in result { primes.prime(prime) and suitable(index, prime) }
  claim is_increasing(result)

  budget = Budget(index, bits)
  var chosen = List<Prime>(), estimate = Estimate { mantissa: 1, exponent: 0 }, low = 3
  while low < word_limit {
    invariant estimate.value() <= product(chosen) and are_usable(index, chosen, 3, low)

    // The first round is nearly always enough.
    high = min(max(budget.reach(), low + low / 16 + 64), word_limit)
    windows = parallel.filled_by((high - low).ceil_div(sieve_width), i => {
      start = low + i * sieve_width
      usable_primes(index, budget, start, min(start + sieve_width, high))
    })

    prove every i in 0..windows.size {
      are_usable(index, windows[i], low + i * sieve_width, min(low + (i + 1) * sieve_width, high))
    }

    for i, window in take windows {
      invariant are_usable(index, chosen, 3, min(low + i * sieve_width, high))

      for at, prime in window {
        invariant estimate.value() <= product(chosen)
        invariant are_usable(
          index,
          chosen,
          3,
          if at < window.size { window[at] } else { min(low + (i + 1) * sieve_width, high) },
        )

        chosen.push(prime)
        estimate = estimate.times(prime)
        if estimate.floor_log2() >= bits { return chosen }
      }
    }

    low = high
  }

  panic("the primes that fit in a word are enough for every index")
}

// Whether these are suitable primes in `low..high`, in order.
spec fn are_usable(index: Int, numbers: [Prime], low: Int, high: Int) -> Bool {
  is_increasing(numbers) and every number in numbers {
    low <= number < high and primes.prime(number) and suitable(index, number)
  }
}

fn usable_primes(index: EvenIndex, budget: Budget, low: Divisor, high: Int) -> List<Prime> {
  require low <= high <= word_limit
  claim are_usable(index, result, low, high)

  candidates = primes.odd_primes_between(low, high).map(prime => Prime(prime))
  remainders_for_joins.suitable_among(index, budget.affordable(candidates))
}

fn next_suitable_prime(index: EvenIndex, after: Divisor) -> Divisor {
  claim result > after and primes.prime(result) and suitable(index, result)

  for candidate in after + 1..word_limit {
    if primes.is_prime(candidate) and is_suitable(index, candidate) { return candidate }
  }

  panic("the primes that fit in a word are enough for every index")
}

// The primes for several numbers. `counts` says how many of the first ones each number needs, and
// is always a multiple of the `step` that was asked for.
pub data WideSelection { primes: List<WidePrime>, counts: List<Size>, spare: WidePrime }

// Returns primes whose product is at least 2^bits, for each of these numbers of bits in turn.
pub fn select_wide(bits: [Size], step: Size) -> WideSelection {
  require step > 0

  // There are always enough primes for each number.
  claim result.counts.size == bits.size
  claim every i, count in result.counts {
    count <= result.primes.size and product(result.primes[..count]) >= 1 << bits[i]
  }

  // The last number takes them all.
  claim if result.counts.last() is some(count) { count == result.primes.size }

  // Each is a prime, none is used twice, and the spare isn't one of the others.
  claim are_distinct_primes(result.primes, result.spare)

  // Each prime has over 48 bits, and the one after the last is the spare.
  available = proth.largest(((bits.max() else 0) / 48 + 1).round_up(step) + 1)
  var counts = List<Size>(), count = 0, estimate = Estimate { mantissa: 1, exponent: 0 }
  for at, wanted in bits {
    invariant 0 <= count <= available.size and counts.size == at
    invariant estimate.value() <= product(available[..count])

    while estimate.floor_log2() < wanted {
      invariant 0 <= count <= available.size and estimate.value() <= product(available[..count])
      invariant every enough in counts { enough <= count }

      for next in count..count + step {
        invariant next <= available.size and estimate.value() <= product(available[..next])

        estimate = estimate.times_wide(available[next])
      }

      count += step
    }

    counts.push(count)
  }

  WideSelection { primes: available[..count], counts, spare: available[count] }
}

// Returns a spare for a numerator that's built from wide primes. It's a word, so it isn't one of
// them.
pub fn word_spare(index: EvenIndex) -> Divisor {
  claim primes.prime(result) and suitable(index, result) and result > 1_000_000

  next_suitable_prime(index, min_spare)
}

pub spec fn are_distinct_primes(joined: [Int], spare: Int) -> Bool {
  primes.prime(spare)
    and proth.is_decreasing(joined)
    and every number in joined { primes.prime(number) and number != spare }
}

// This many low bits are dropped from a wide prime to make it a word.
const dropped_bits = 18

// The leading bits of a product. It's only ever rounded down.
type Estimate { mantissa: Int, exponent: Size } where 0 < mantissa < 1 << mantissa_bits

spec fn Estimate.value(self) -> Int { @mantissa * (1 << @exponent) }

fn Estimate.times(self, factor: Divisor) -> Estimate {
  claim result.value() <= @value() * factor

  exact = @mantissa * factor
  excess = max(exact.bit_width() - mantissa_bits, 0)
  proof shift_of_sum(@exponent, excess)
  Estimate { mantissa: exact >> excess, exponent: @exponent + excess }
}

fn Estimate.times_wide(self, factor: WidePrime) -> Estimate {
  claim result.value() <= @value() * factor

  rough = @times(factor >> dropped_bits)
  Estimate { ..rough, exponent: rough.exponent + dropped_bits }
}

fn Estimate.floor_log2(self) -> Size {
  claim 1 << result <= @value()

  proof shift_of_sum(@exponent, @mantissa.bit_width() - 1)
  @exponent + @mantissa.bit_width() - 1
}
