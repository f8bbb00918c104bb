import ./plain
import ./proth
import ./rows { lanes, row }
import ./wide

test "both sums have the terms of the formula" {
  last = each(0, 1, 40)
  (primes, numbers) = (proth.largest(lanes), plain.numbers_up_to(2 * last))
  Series { left, right } = up_to(Moduli(row(lane => F64(primes[lane]))), last)
  expect left.size == last + 1 and right.size == last + 1

  for lane, prime in primes {
    scale = wide.reduce(rows.to_int(left[0][lane]), prime)
    var factorial = 1
    for t in 0..=last {
      // The term on the right, times (2t)!, is (1 - 2t) * B(2t).
      below = wide.multiply(plain.remainder(numbers[2 * t].denominator, prime), factorial, prime)
      found = wide.reduce(i128(rows.to_int(right[t][lane])) * scale, prime)
      expect wide.multiply(found, below, prime)
        == wide.reduce((1 - 2 * t) * numbers[2 * t].numerator_remainder(prime), prime)

      // The term on the left, times (2t + 2)!, is 2.
      factorial = wide.multiply(factorial, (2 * t + 1) * (2 * t + 2), prime)
      expect wide.reduce(i128(rows.to_int(left[t][lane])) * factorial, prime) == 2 * scale % prime
    }
  }
}
