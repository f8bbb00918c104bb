// The denominator of a Bernoulli number, by the theorem of von Staudt and Clausen.
import big { Nat }
import ./indexes { EvenIndex }
import ./primes

// Returns the denominator of B(index), in lowest terms.
pub fn denominator(index: EvenIndex) -> Nat {
  claim result.value() == product_by_rule(index, index)

  var product = Nat.from_u64(1)
  for divisor in 1..index + 1 {
    invariant product.value() == product_by_rule(index, divisor - 1)

    if index % divisor == 0 and primes.is_prime(divisor + 1) {
      product = product.mul(Nat.from_u64(u64(divisor + 1)))
    }
  }

  product
}

// The product of each prime that's one more than a divisor of `index`, for divisors up to `last`.
pub spec fn product_by_rule(index: Int, last: Int) -> Int {
  claim result >= 1

  if last <= 0 { return 1 }
  factor = if index % last == 0 and primes.prime(last + 1) { last + 1 } else { 1 }
  factor * product_by_rule(index, last - 1)
}
