// The coefficients that B(2), B(4) and so on make in Faulhaber's formula, in lowest terms.
//
// One series gives the remainders of all of the Bernoulli numbers modulo a prime:
//
//     1 / (the sum of 2 * y^t / (2t + 2)!)  =  the sum of (1 - 2t) * B(2t) * y^t / (2t)!.
//
// Any prime above k + 2 is suitable for that. The remainders are scaled to those of the
// coefficients' numerators before they're joined, so that no long number has to be multiplied or
// reduced.
import parallel
import cpu/simd512
import ./batch_joining { Forest }
import ./bernoulli { FailedCheck }
import ./bound
import ./denominators { Factor }
import ./indexes { Index }
import ./proth { WidePrime }
import ./reducing { Reducer }
import ./rows { Moduli, Row, lanes, repeated, row }
import ./selection
import ./series
import ./wholes { Whole }

pub data Coefficient { numerator: Whole, denominator: Whole }

// The batches `first..end`, which all use the same number of primes. A batch is eight coefficients.
type Band { first: Size, end: Size, primes: Size }

fn Band.size(self) -> Size { @end - @first }

// Returns the coefficients for the exponent k.
pub fn for_exponent(k: Index) -> List<Coefficient> {
  if k < 2 { return [] }

  factors = denominators.of_coefficients(k)
  chosen = selection.select_wide(batch_bits(k, factors), batch_joining.leaf_size)
  forest = Forest(chosen.primes)
  bands = bands_of(chosen.counts.map(count => min(count.round_up(forest.step), chosen.primes.size)))

  for_spare = remainders_from(0, k, factors, [chosen.spare; lanes])
  spare = Reducer(chosen.spare)
  var tables = remainder_tables(k, factors, chosen.primes, bands)

  // Each band's table is dropped as soon as its digits have been made.
  var found = List<List<Coefficient>>()
  for band in reverse bands {
    table = tables.pop() else panic("each band has a table")
    root = forest.root(band.primes)
    var batches = parallel.filled_by(band.size(), i => {
      numerators = forest.join(root, at => table.chunk(at * band.size() + i, lanes))
      batch = band.first + i
      checked(numerators, for_spare.chunk(batch, lanes), spare, batch * lanes, factors)
    })

    batches.append(found.take())
    found = batches
  }

  var all = List<Coefficient>()
  for batch in take found { all.append(batch) }
  all
}

type Progress { started: Size, tables: List<List<Row>> }

// Returns a table for each band. It has the remainders modulo the first eight primes, then those
// modulo the next eight, and so on.
fn remainder_tables(
  k: Index,
  factors: [List<Factor>],
  primes: [WidePrime],
  bands: [Band],
) -> List<List<Row>> {
  tables = bands.map(band => List.filled(band.primes * band.size(), repeated(0.0)))
  finished = parallel.work_through(
    Progress { started: 0, tables },
    at_once: 64,
    next: progress => {
      if progress.started == primes.size / lanes { return none }
      progress.started += 1
      progress.started - 1
    },
    run: at => {
      used = bands[bands.partition_point(band => band.primes <= at * lanes)].first
      (at, remainders_from(used * lanes, k, factors, primes.chunk(at, lanes)))
    },
    finish: (progress, job) => {
      (at, found) = job
      for i, band in bands {
        if at * lanes < band.primes {
          size = band.size() * lanes
          progress.tables[i].chunk(at, size).copy_from(found[band.first * lanes..][..size])
        }
      }
    },
  )

  finished.tables
}

// Returns enough bits for four times any numerator in each batch, since a join needs some room.
fn batch_bits(k: Index, factors: [List<Factor>]) -> List<Size> {
  var found = List.filled(factors.size.ceil_div(lanes), Size(0))
  for i, bits in bound.coefficient_bits(k) {
    found[i / lanes] =
      max(found[i / lanes], bits + factors[i].sum(factor => factor.bit_width()) + 2)
  }

  found
}

fn bands_of(prime_counts: [Size]) -> List<Band> {
  var bands = List<Band>(), first = 0
  for run in prime_counts.chunks_by(count => count) {
    bands.push(Band { first, end: first + run.size, primes: run[0] })
    first += run.size
  }

  bands
}

// Returns the remainders of the numerators, with a prime in each lane. Those before `first` are
// left as zeros, and so is the rest of the last batch.
simd fn remainders_from(
  first: Size,
  k: Index,
  factors: [List<Factor>],
  primes: [WidePrime],
) -> List<Row> {
  simd512.enable()
  moduli = Moduli(row(lane => F64(primes[lane])))
  count = factors.size

  // To avoid dividing, these are the series and 1/(1 * 3 * … * (2t - 1)), each over its last term.
  var terms = List.filled(count + 1, repeated(1.0)), odd_inverses = copy terms
  var term = repeated(1.0), odd_inverse = repeated(1.0)
  for t in reverse 0..count {
    term = moduli.multiply(term, repeated(F64((2 * t + 3) * (2 * t + 4))))
    odd_inverse = moduli.multiply(odd_inverse, repeated(F64(2 * t + 1)))
    (terms[t], odd_inverses[t]) = (term, odd_inverse)
  }

  reciprocal = series.reciprocal(moduli, terms)

  // Coefficient t is B(2t)/(2t)! times the 2t - 1 numbers from k down. `scale` gathers those, and
  // the odd numbers below 2t - 1.
  var scale = moduli.multiply(moduli.multiply(term, repeated(-F64(k))), moduli.invert(odd_inverse))
  for t in 1..=first { scale = next_scale(moduli, scale, k, t) }

  var found = List.filled(count.round_up(lanes), repeated(0.0))
  for i in first..count {
    var remainder = moduli.multiply(moduli.multiply(reciprocal[i + 1], odd_inverses[i + 1]), scale)
    for factor in factors[i] {
      remainder = moduli.multiply(remainder, repeated(F64(factor)))
    }

    found[i] = remainder
    scale = next_scale(moduli, scale, k, i + 1)
  }

  found
}

inline fn next_scale(moduli: Moduli, scale: Row, k: Index, t: Size) -> Row {
  falling = repeated(F64((k + 1 - 2 * t) * (k - 2 * t)))
  moduli.multiply(scale, moduli.multiply(falling, repeated(F64(2 * t - 1))))
}

// Turns a batch's numerators into coefficients, if each has the remainder that the spare calls for.
fn checked(
  take numerators: List<Whole>,
  expected: [Row],
  spare: Reducer,
  first: Size,
  factors: [List<Factor>],
) -> List<Coefficient> {
  numerators.truncate(factors.size - first)
  var found = List<Coefficient>()
  for i, numerator in take numerators {
    if spare.remainder(numerator) != rows.to_int(expected[i][0]).floor_mod(spare.modulus) {
      fail FailedCheck { index: 2 * (first + i + 1), spare: spare.modulus }
    }

    var denominator = Whole.of(1)
    for factor in factors[first + i] { denominator = denominator.times(Whole.of(factor)) }
    found.push(Coefficient { numerator, denominator })
  }

  found
}
