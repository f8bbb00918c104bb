// The spare primes that check a whole formula, and its total.
import ./primes
import ./proth { WidePrime }
import ./reducing { Reducer }
import ./wholes { Whole }
import ./wide { Modulus }

// This checks every formula, and nearly every total.
pub const usual = (8_388_566 << 25) + 1

claim is_spare(usual) by { prove is_usual_prime == proth.passes_test(usual) }

const is_usual_prime: Bool = proth.passes_test(usual)

// The others are the primes of the same form, from there down to this. They multiply to over two
// million digits, which is longer than any argument.
const floor = 1 << 46

// Each is large, but too small to be a `WidePrime`, so no numerator is built from it.
pub spec fn is_spare(number: Int) -> Bool { primes.prime(number) and 1 << 46 < number < 1 << 48 }

claim every joined: WidePrime { not is_spare(joined) }

// Returns the spare that checks the total for n. Modulo a prime that divides n, any error that's
// multiplied by n would vanish.
pub fn for_total(n: Whole) -> Modulus {
  require not n.is_zero()
  claim is_spare(result) and n.value().floor_mod(result) != 0

  // The formula is already reduced by the usual one.
  claim if n.value().floor_mod(usual) != 0 { result == usual }

  prove is_usual_prime == proth.passes_test(usual)
  if not divides(usual, n) { return usual }

  for place in 1..(usual - floor) / proth.spacing {
    candidate = usual - place * proth.spacing
    if proth.passes_test(candidate) and not divides(candidate, n) { return candidate }
  }

  panic("no argument is long enough to be a multiple of every spare")
}

fn divides(spare: Modulus, n: Whole) -> Bool { Reducer(spare).remainder(n) == 0 }
