// The denominator of a Bernoulli number, by the theorem of von Staudt and Clausen.
import big { Nat }
import ./indexes { EvenIndex, Index }
import ./modular { Divisor, Word }
import ./primes

// Returns the denominator of B(index), in lowest terms.
pub fn denominator(index: EvenIndex) -> Nat {
  claim result.value() == product_by_rule(index, index)

  var product = Nat.from_u64(1)
  for divisor in 1..index + 1 {
    invariant product.value() == product_by_rule(index, divisor - 1)

    if index % divisor == 0 and primes.is_prime(divisor + 1) {
      product = product.mul(Nat.from_u64(u64(divisor + 1)))
    }
  }

  product
}

// The product of each prime that's one more than a divisor of `index`, for divisors up to `last`.
pub spec fn product_by_rule(index: Int, last: Int) -> Int {
  claim result >= 1

  if last <= 0 { return 1 }
  factor = if index % last == 0 and primes.prime(last + 1) { last + 1 } else { 1 }
  factor * product_by_rule(index, last - 1)
}

// Returns the denominators of C(k, j - 1) * B(j) / j in lowest terms, for j = 2, 4 and so on to k.
// Each is a list of factors below 2^49.
//
// By a theorem of Adams, dividing B(j) by j adds no new prime to its denominator. It only adds j's
// powers of those that are there, and then the binomial cancels some.
pub fn of_coefficients(k: Index) -> List<List<Int>> {
  var found = List.filled(k / 2, List<Int>())
  for prime in [2] + primes.odd_primes_between(3, max(k + 2, 3)) {
    step = max(prime - 1, 2)
    for j in step..=k by step {
      edit factors = found[j / 2 - 1]
      for _ in carries(j - 1, k + 1 - j, prime)..1 + multiplicity(j, prime) {
        if edit factors.last() is some(last) and last < (1 << 49) / prime {
          last *= prime
        } else {
          factors.push(prime)
        }
      }
    }
  }

  found
}

fn multiplicity(number: Word, prime: Divisor) -> Size {
  if u32(number) % u32(prime) == 0 { 1 + multiplicity(number / prime, prime) } else { 0 }
}

// By Kummer's theorem, a prime divides C(a + b, a) once for each carry when a and b are added in
// that base.
fn carries(a: Word, b: Word, prime: Divisor) -> Size {
  var count = 0, carry = u32(0), a_left = u32(a), b_left = u32(b)
  base = u32(prime)
  while min(a_left, b_left) > 0 or carry > 0 {
    carry = if a_left % base + b_left % base + carry >= base { 1 } else { 0 }
    count += carry
    (a_left, b_left) = (a_left / base, b_left / base)
  }

  count
}
