// The one series that gives the remainders of all of the Bernoulli numbers modulo a prime:
//
//     1 / (the sum of 2 * y^t / (2t + 2)!)  =  the sum of (1 - 2t) * B(2t) * y^t / (2t)!.
//
// To take it as far as B(n), any prime above n + 2 is suitable.
import cpu/simd512
import ./rows { Moduli, Row, repeated }
import ./series

// The terms of both sums, with a prime in each lane. To avoid dividing, those on the left are
// multiplied by whatever makes the last one 1. That's `left[0]`, so those on the right are divided
// by it.
pub data Series { left: List<Row>, right: List<Row> }

// Returns the terms from t = 0 to `last`.
pub simd fn up_to(moduli: Moduli, last: Size) -> Series {
  simd512.enable()
  var left = List.filled(last + 1, repeated(1.0)), term = repeated(1.0)
  for t in reverse 0..last {
    term = moduli.multiply(term, repeated(F64((2 * t + 3) * (2 * t + 4))))
    left[t] = term
  }

  right = series.reciprocal(moduli, left)
  Series { left, right }
}
