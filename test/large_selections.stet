// The largest indexes take hours to run, but their primes are chosen in seconds.
import /src/denominators
import /src/grids
import /src/indexes { EvenIndex }
import /src/modular { Prime }
import /src/primes
import /src/remainders_for_joins
import /src/selection

// A prime past the grids' limit takes longer than any below it. So it's only worth using once all
// of those have been, and this looks at a few of them in each million.
fn check_selection(index: EvenIndex) {
  chosen = selection.select(index, denominators.denominator(index)).primes
  if chosen.all(prime => prime < grids.prime_limit) { return }

  for low in 3..grids.prime_limit by 1_000_000 {
    candidates = primes.odd_primes_between(low, low + 1_000).map(prime => Prime(prime))
    for prime in remainders_for_joins.suitable_among(index, candidates) {
      if chosen[chosen.partition_point(other => other < prime)] != prime {
        panic("B({index}) passes over {prime}, and then uses slower primes")
      }
    }
  }
}

fn main() {
  for index in [20_000_000, 30_000_000, indexes.max_index] { check_selection(index) }
}
