// The coefficients that B(2), B(4) and so on make in Faulhaber's formula, in lowest terms.
//
// One series gives the remainders of all of the Bernoulli numbers modulo a prime:
//
//     1 / (the sum of 2 * y^t / (2t + 2)!)  =  the sum of (1 - 2t) * B(2t) * y^t / (2t)!.
//
// Any prime above k + 2 is suitable for that. The remainders are scaled to those of the
// coefficients' numerators before they're joined, so that no long number has to be multiplied or
// reduced.
import parallel
import cpu/simd512
import ./batch_joining { Forest }
import ./bernoulli { FailedCheck }
import ./bound
import ./denominators
import ./indexes { Index }
import ./proth { WidePrime }
import ./rows { Moduli, Row, lanes, repeated, row }
import ./selection
import ./series
import ./wholes { Whole }

pub data Coefficient { numerator: Whole, denominator: Whole }

// The batches `first..end`, which all use the same number of primes. A batch is eight coefficients.
type Band { first: Size, end: Size, primes: Size }

// Returns the coefficients for the exponent k.
pub fn for_exponent(k: Index) -> List<Coefficient> {
  if k < 2 { return [] }

  factors = denominators.of_coefficients(k)
  chosen = selection.select_wide(batch_bits(k, factors), batch_joining.leaf_size)
  forest = Forest(chosen.primes)
  bands = bands_of(chosen.counts.map(count => min(count.round_up(forest.step), chosen.primes.size)))

  // The last row has just the spare. Each row has a list for each band, so that the remainders can
  // be dropped as fast as the digits are made.
  row_count = chosen.primes.size / lanes
  var remainders = parallel.filled_by(row_count + 1, i => {
    if i == row_count {
      return remainders_by_band(k, factors, [chosen.spare; lanes], bands)
    }

    unused = bands.partition_point(band => band.primes <= i * lanes)
    remainders_by_band(k, factors, chosen.primes.chunk(i, lanes), bands[unused..])
  })

  var found = List<List<Coefficient>>()
  for band in reverse bands {
    var used = List<List<Row>>()
    for edit by_band in remainders[..band.primes / lanes] { used.push(last_band(edit by_band)) }
    for_spare = last_band(edit remainders[row_count])

    root = forest.root(band.primes)
    var batches = parallel.filled_by(band.end - band.first, i => {
      numerators = forest.join(root, at => used[at].chunk(i, lanes))
      checked(
        numerators,
        for_spare.chunk(i, lanes),
        chosen.spare,
        (band.first + i) * lanes,
        factors,
      )
    })

    batches.append(found.take())
    found = batches
  }

  var all = List<Coefficient>()
  for batch in take found { all.append(batch) }
  all
}

fn last_band(edit by_band: List<List<Row>>) -> List<Row> {
  by_band.pop() else panic("a row has a list for each band that uses it")
}

// Returns enough bits for four times any numerator in each batch, since a join needs some room.
fn batch_bits(k: Index, factors: [List<Int>]) -> List<Size> {
  var found = List.filled(factors.size.ceil_div(lanes), Size(0))
  for i, bits in bound.coefficient_bits(k) {
    found[i / lanes] =
      max(found[i / lanes], bits + factors[i].sum(factor => factor.bit_width()) + 2)
  }

  found
}

fn bands_of(prime_counts: [Size]) -> List<Band> {
  var bands = List<Band>(), first = 0
  for run in prime_counts.chunks_by(count => count) {
    bands.push(Band { first, end: first + run.size, primes: run[0] })
    first += run.size
  }

  bands
}

// Returns the remainders of the numerators in these bands, with a prime in each lane. The last
// batch is filled up with zeros.
simd fn remainders_by_band(
  k: Index,
  factors: [List<Int>],
  primes: [WidePrime],
  bands: [Band],
) -> List<List<Row>> {
  simd512.enable()
  moduli = Moduli(row(lane => F64(primes[lane])))
  count = factors.size

  // To avoid dividing, these are the series and 1/(1 * 3 * … * (2t - 1)), each over its last term.
  var terms = List.filled(count + 1, repeated(1.0)), odd_inverses = copy terms
  var term = repeated(1.0), odd_inverse = repeated(1.0)
  for t in reverse 0..count {
    term = moduli.multiply(term, repeated(F64((2 * t + 3) * (2 * t + 4))))
    odd_inverse = moduli.multiply(odd_inverse, repeated(F64(2 * t + 1)))
    (terms[t], odd_inverses[t]) = (term, odd_inverse)
  }

  reciprocal = series.reciprocal(moduli, terms)

  // Coefficient t is B(2t)/(2t)! times the 2t - 1 numbers from k down. `scale` gathers those, and
  // the odd numbers below 2t - 1.
  var scale = moduli.multiply(moduli.multiply(term, repeated(-F64(k))), moduli.invert(odd_inverse))
  for t in 1..=bands[0].first * lanes { scale = next_scale(moduli, scale, k, t) }

  var by_band = List<List<Row>>()
  for band in bands {
    var found = List.filled((band.end - band.first) * lanes, repeated(0.0))
    for i in band.first * lanes..min(band.end * lanes, count) {
      var remainder =
        moduli.multiply(moduli.multiply(reciprocal[i + 1], odd_inverses[i + 1]), scale)
      for factor in factors[i] {
        remainder = moduli.multiply(remainder, repeated(F64(factor)))
      }

      found[i - band.first * lanes] = remainder
      scale = next_scale(moduli, scale, k, i + 1)
    }

    by_band.push(found)
  }

  by_band
}

inline fn next_scale(moduli: Moduli, scale: Row, k: Index, t: Size) -> Row {
  falling = repeated(F64((k + 1 - 2 * t) * (k - 2 * t)))
  moduli.multiply(scale, moduli.multiply(falling, repeated(F64(2 * t - 1))))
}

// Turns a batch's numerators into coefficients, if each has the remainder that the spare calls for.
fn checked(
  take numerators: List<Whole>,
  expected: [Row],
  spare: WidePrime,
  first: Size,
  factors: [List<Int>],
) -> List<Coefficient> {
  numerators.truncate(factors.size - first)
  var found = List<Coefficient>()
  for i, numerator in take numerators {
    if numerator.remainder(spare) != expected[i][0].to_int_clamped().floor_mod(spare) {
      fail FailedCheck { index: 2 * (first + i + 1), spare }
    }

    var denominator = Whole.of(1)
    for factor in factors[first + i] { denominator = denominator.times(Whole.of(factor)) }
    found.push(Coefficient { numerator, denominator })
  }

  found
}
