// The denominator of a Bernoulli number, by the theorem of von Staudt and Clausen.
import big { Nat }
import ./indexes { EvenIndex, Exponent }
import ./modular { Divisor, Word }
import ./primes { product }

// Returns the denominator of B(index), in lowest terms.
pub fn denominator(index: EvenIndex) -> Nat {
  claim result.value() == product_by_rule(index, index)

  // Each divisor above `middle` is the partner of one that's at most the square root.
  root = index.isqrt()
  middle = index / (root + 1)
  var low = Nat.from_u64(1), high = Nat.from_u64(1)
  for divisor in 1..root + 1 {
    invariant low.value() == product_by_rule(index, min(divisor - 1, middle))
    invariant high.value() * product_by_rule(index, index / divisor)
      == product_by_rule(index, index)

    proof only_partners_count(index, divisor, index / divisor)
    if u32(index) % u32(divisor) != 0 { continue }
    if divisor <= middle { multiply_if_prime(edit low, divisor + 1) }
    multiply_if_prime(edit high, index / divisor + 1)
  }

  low.mul(high)
}

fn multiply_if_prime(edit found: Nat, number: Word) {
  claim found.value() == (old found).value() * if primes.prime(number) { number } else { 1 }

  if primes.is_prime(number) { found = found.mul(Nat.from_u64(u64(number))) }
}

// The product of each prime that's one more than a divisor of `index`, for divisors up to `last`.
pub spec fn product_by_rule(index: Int, last: Int) -> Int {
  claim result >= 1

  if last <= 0 { return 1 }
  factor = if index % last == 0 and primes.prime(last + 1) { last + 1 } else { 1 }
  factor * product_by_rule(index, last - 1)
}

// The denominator of B(j) * k! / (j! * (k + 1 - j)!), in lowest terms, from the divisors of j up to
// `last`. By a theorem of Adams, it has no primes but those of B(j)'s own denominator.
pub spec fn coefficient_by_rule(k: Int, j: Int, last: Int) -> Int {
  claim result >= 1

  if last <= 0 { return 1 }
  factor = if primes.prime(last + 1) { share_by_rule(k, j, last + 1) } else { 1 }
  factor * coefficient_by_rule(k, j, last - 1)
}

// B(j)'s denominator has the prime once. The factorials below add to that, and k! cancels some.
spec fn share_by_rule(k: Int, j: Int, prime: Int) -> Int {
  claim result >= 1

  if prime < 2 or j % (prime - 1) != 0 { return 1 }
  times = 1 + in_factorial(j, prime) + in_factorial(k + 1 - j, prime) - in_factorial(k, prime)
  prime.power(max(times, 0))
}

// How many times a prime divides n!, by Legendre's formula.
spec fn in_factorial(n: Int, prime: Int) -> Int {
  decreases max(n, 0)

  if n <= 0 or prime < 2 { 0 } else { n / prime + in_factorial(n / prime, prime) }
}

pub type Factor = Int where 2 <= it < 1 << 49

// Returns the denominators of the coefficients that B(2), B(4) and so on make in the formula for
// the exponent k. Each is a list of its factors.
pub fn of_coefficients(k: Exponent) -> List<List<Factor>> {
  claim result.size == k / 2
  claim every i, factors in result {
    product(factors) == coefficient_by_rule(k, 2 * i + 2, 2 * i + 2)
  }

  var found = List.filled(k / 2, List<Factor>())
  add_shares(edit found, k, 2)

  end = max(k + 2, 3)
  odd_primes = primes.odd_primes_between(3, end)
  spec var done = 2
  for at, prime in odd_primes {
    invariant found.size == k / 2 and done == if at == 0 { 2 } else { odd_primes[at - 1] }
    invariant every i, factors in found {
      product(factors) == coefficient_by_rule(k, 2 * i + 2, done - 1)
    }

    prove every i in 0..k / 2 {
      coefficient_by_rule(k, 2 * i + 2, prime - 2) == coefficient_by_rule(k, 2 * i + 2, done - 1)
    } by {
      only_primes_count(k, 2 * i + 2, done - 1, prime - 2)
    }

    add_shares(edit found, k, prime)
    spec done = prime
  }

  prove every i, factors in found {
    product(factors) == coefficient_by_rule(k, 2 * i + 2, 2 * i + 2)
  } by {
    only_primes_count(k, 2 * i + 2, done - 1, end - 2)
    only_divisors_count(k, 2 * i + 2, end - 2)
  }

  found
}

fn add_shares(edit found: [List<Factor>], k: Exponent, prime: Divisor) {
  require found.size == k / 2, prime == 2 or prime % 2 == 1
  claim every i, factors in found {
    product(factors) == product((old found)[i]) * share_by_rule(k, 2 * i + 2, prime)
  }

  step = max(prime - 1, 2)
  var j = step
  while j <= k {
    invariant j >= step and j % step == 0 and j % 2 == 0
    invariant every i, factors in found {
      product(factors)
        == product((old found)[i])
          * if 2 * i + 2 < j { share_by_rule(k, 2 * i + 2, prime) } else { 1 }
    }

    times = 1 + multiplicity(j, prime) - carries(j - 1, k + 1 - j, prime)
    prove share_by_rule(k, j, prime) == prime.power(max(times, 0))
    add_power(edit found[j / 2 - 1], prime, max(times, 0))
    j += step
  }
}

fn add_power(edit factors: List<Factor>, prime: Divisor, times: Size) {
  claim product(factors) == product(old factors) * prime.power(times)

  for done in 0..times {
    invariant product(factors) == product(old factors) * prime.power(done)

    if edit factors.last() is some(last) and last < (1 << 49) / prime {
      last *= prime
    } else {
      factors.push(prime)
    }
  }
}

fn multiplicity(number: Word, prime: Divisor) -> Size {
  require number >= 1
  claim result == in_factorial(number, prime) - in_factorial(number - 1, prime)

  if u32(number) % u32(prime) == 0 { 1 + multiplicity(number / prime, prime) } else { 0 }
}

// By Kummer's theorem, a prime divides C(a + b, a) once for each carry when a and b are added in
// that base.
fn carries(a: Word, b: Word, prime: Divisor) -> Size {
  claim result == in_factorial(a + b, prime) - in_factorial(a, prime) - in_factorial(b, prime)

  var count = 0, carry = u32(0), a_left = u32(a), b_left = u32(b)
  base = u32(prime)
  while min(a_left, b_left) > 0 or carry > 0 {
    invariant count + in_binomial(a_left, b_left, carry, prime) == in_binomial(a, b, 0, prime)

    proof one_digit(a_left, b_left, carry, prime)
    carry = if a_left % base + b_left % base + carry >= base { 1 } else { 0 }
    count += carry
    (a_left, b_left) = (a_left / base, b_left / base)
  }

  count
}

spec fn in_binomial(a: Int, b: Int, carry: Int, prime: Int) -> Int {
  in_factorial(a + b + carry, prime) - in_factorial(a, prime) - in_factorial(b, prime)
}

proof fn one_digit(a: Int, b: Int, carry: Int, prime: Int) {
  require a >= 0, b >= 0, 0 <= carry <= 1, prime >= 2

  spec next = if a % prime + b % prime + carry >= prime { 1 } else { 0 }
  claim in_binomial(a, b, carry, prime) == next + in_binomial(a / prime, b / prime, next, prime)

  division_is_unique(
    a + b + carry,
    prime,
    a / prime + b / prime + next,
    a % prime + b % prime + carry - next * prime,
  )
}

// Between the quotients by two numbers in a row, the only divisor is the first one's partner.
proof fn only_partners_count(index: Int, divisor: Int, last: Int) {
  require index >= 1, divisor >= 1, index / (divisor + 1) <= last <= index / divisor

  spec factor = if last * divisor == index and primes.prime(last + 1) { last + 1 } else { 1 }
  claim product_by_rule(index, last) == factor * product_by_rule(index, index / (divisor + 1))

  if last > index / (divisor + 1) {
    only_partners_count(index, divisor, last - 1)
    prove if index % last == 0 { index / last == divisor }
  }
}

proof fn only_primes_count(k: Int, j: Int, low: Int, high: Int) {
  require 0 <= low <= high, every number in low + 2..high + 2 { not primes.prime(number) }
  claim coefficient_by_rule(k, j, high) == coefficient_by_rule(k, j, low)

  if high > low { only_primes_count(k, j, low, high - 1) }
}

proof fn only_divisors_count(k: Int, j: Int, last: Int) {
  require 1 <= j <= last
  claim coefficient_by_rule(k, j, last) == coefficient_by_rule(k, j, j)

  if last > j { only_divisors_count(k, j, last - 1) }
}
