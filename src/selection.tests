import ./denominators { denominator }
import ./helpers { natural }

fn exact_product(numbers: [Prime]) -> Nat {
  var total = natural(1)
  for number in numbers { total = total.mul(natural(number)) }
  total
}

// 2^12 - 1 is 3 * 3 * 5 * 7 * 13. 23 is suitable, but has no grid.
test "unsuitable primes are skipped" {
  expect select(12, denominator(12)) == Selection { primes: [11, 17, 19, 29], spare: 1_048_583 }
}

test "the last prime is needed, and the others aren't enough" {
  index = each(2, 4, 60, 720, 2_310)
  bits = bound.numerator_bits(index, denominator(index))
  chosen = select(index, denominator(index)).primes
  expect exact_product(chosen).bit_length() > bits
  expect exact_product(chosen[..chosen.size - 1]).bit_length() <= bits
}

test "no prime is lost or invented where one sieve ends and the next begins" {
  chosen = suitable_primes(720, 2 * sieve_width)
  largest = Int(chosen[chosen.size - 1])
  expect largest > 3 + sieve_width
  candidates = primes.odd_primes_between(3, largest + 1).map(prime => Prime(prime))
  expect chosen
    == Budget(720, 2 * sieve_width).affordable(candidates).filter(prime => is_suitable(720, prime))
}

// Few of the smallest primes suit this index.
test "nor where the first round isn't enough" {
  (index, bits) = (73_513_440, 100)
  budget = Budget(index, bits)
  chosen = suitable_primes(index, bits)
  largest = Int(chosen[chosen.size - 1])
  expect largest > budget.reach()
  candidates = primes.odd_primes_between(3, largest + 1).map(prime => Prime(prime))
  expect chosen == budget.affordable(candidates).filter(prime => is_suitable(index, prime))
}

test "the spare is suitable too" { expect next_suitable_prime(22, 20) == 29 }

test "wide primes are enough for each number, and no step is wasted" {
  bits: List<Size> = [1, 48, 49, 195, 196, 783, 784, 3_000]
  chosen = select_wide(bits, 4)
  expect not chosen.primes.has(chosen.spare) and chosen.counts.last() == chosen.primes.size

  var product = natural(1), lengths: List<Int> = [1]
  for prime in chosen.primes {
    product = product.mul(natural(prime))
    lengths.push(product.bit_length())
  }

  for i, count in chosen.counts { expect lengths[count - 4] <= bits[i] < lengths[count] }
}
