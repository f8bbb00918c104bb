// The largest primes are only chosen for indexes that take hours. But any index can use them, so
// this checks them on one whose numerator is known.
import /src/denominators
import /src/modular { Divisor }
import /src/remainders

// The first two are on either side of the point where the vector lanes start to reduce each sum.
const primes: List<Divisor> = [429_496_709, 429_496_751, 2_147_483_629]

fn main() {
  for prime in primes {
    if not remainders.is_suitable(34, prime) { panic("{prime} should suit B(34)") }
    remainder = remainders.numerator_remainder(34, denominators.denominator(34), prime)
    if remainder != 2_577_687_858_367 % prime { panic("B(34) is wrong modulo {prime}") }
  }
}
