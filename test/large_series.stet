// The longest series and the smallest wide primes are only reached by formulas of several
// gigabytes. But any series can use them, so this inverts random ones.
import random
import /src/groups { max_member }
import /src/indexes { max_exponent }
import /src/proth { WidePrime }
import /src/rows { Moduli, lanes, row }
import /src/series

// Checks the first, middle and last terms of the series times its reciprocal.
fn check_reciprocal(size: Size, chosen: [WidePrime]) {
  var rng = random.new(size)
  terms = List.filled_by(size, _ => row(k => F64(rng.below(chosen[k] - 1) + 1 - chosen[k] / 2)))
  found = series.reciprocal(Moduli(row(k => F64(chosen[k]))), terms)
  for i in [0, size / 2, size - 1] {
    for k, prime in chosen {
      var total = i128(if i == 0 { -1 } else { 0 })
      for j in 0..=i {
        total += i128(rows.to_int(terms[j][k])) * rows.to_int(found[i - j][k])
      }

      if total % prime != 0 { panic("term {i} of {size} is wrong modulo {prime}") }
    }
  }
}

fn main() {
  // The largest exponent and the largest group have fewer primes than this, and the last size.
  all = proth.largest(32_768)
  for size in [16_385, 32_768, max(max_exponent, max_member) / 2 + 1] {
    check_reciprocal(size, all.first_items(lanes))
    check_reciprocal(size, all.last_items(lanes))
  }
}
