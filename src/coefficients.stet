// The coefficients that B(2), B(4) and so on make in Faulhaber's formula, in lowest terms.
//
// `bernoulli_series` gives the remainders of all of the Bernoulli numbers modulo a prime above
// k + 2. They're scaled to those of the coefficients' numerators before they're joined, so that no
// long number has to be multiplied or reduced.
part proofs/coefficients

import parallel
import cpu/simd512
import ./batch_joining { Forest, Root }
import ./batches
import ./bernoulli { FailedCheck }
import ./bernoulli_series
import ./bound
import ./denominators { Factor }
import ./indexes { Exponent }
import ./primes { product }
import ./proth { WidePrime }
import ./reducing { Reducer }
import ./rows { Moduli, Row, lanes, repeated, row }
import ./selection
import ./wholes { Whole }

pub data Coefficient { numerator: Whole, denominator: Whole }

// The batches `first..end`, which all use the same number of primes. A batch is eight coefficients.
type Band { first: Size, end: Size, primes: Size }

fn Band.size(self) -> Size { @end - @first }

// All that's decided before any remainder is found.
type Plan {
  k: Exponent,
  factors: List<List<Factor>>,
  forest: Forest,
  bands: List<Band>,
  spare: WidePrime,
}
  // Each denominator follows the divisibility rule.
  claim @factors.size == @k / 2
  claim every i, factors in @factors { product(factors) == denominator_of(@k, i) }

  // Each is a prime, none is used twice, and the spare isn't one of the others.
  claim selection.are_distinct_primes(@forest.primes, @spare)

  // Each batch is in one band, which has enough primes for it.
  claim are_in_a_row(@bands, @factors.size.ceil_div(lanes))
  claim every band in @bands {
    band.primes <= @forest.primes.size and every batch in band.first..band.end {
      is_enough(product(@forest.primes[..band.primes]), @k, batch)
    }
  }

// Coefficient i comes from B(2i + 2).
pub spec fn denominator_of(k: Int, i: Int) -> Int {
  denominators.coefficient_by_rule(k, 2 * i + 2, 2 * i + 2)
}

// Whether `number` is at least four times the bound on each numerator in a batch. A join needs over
// twice, since it finds the sign too.
spec fn is_enough(number: Int, k: Int, batch: Int) -> Bool {
  every i in batch * lanes..min((batch + 1) * lanes, k / 2) {
    bound.covers_coefficient(number, k, 2 * i + 2, 4 * denominator_of(k, i))
  }
}

spec fn are_in_a_row(bands: [Band], count: Int) -> Bool {
  start_of(bands, bands.size) == count
    and every i, band in bands { band.first == start_of(bands, i) and band.first < band.end }
}

spec fn start_of(bands: [Band], i: Int) -> Int {
  if 0 < i <= bands.size { bands[i - 1].end } else { 0 }
}

pub spec fn are_checked(coefficients: [Coefficient], k: Exponent) -> Bool {
  coefficients.size == k / 2 and (k < 2 or Plan(k).has_passed(coefficients, 0))
}

// Whether these coefficients, from the place `first` on, have passed their checks.
spec fn Plan.has_passed(self, coefficients: [Coefficient], first: Int) -> Bool {
  every i, coefficient in coefficients {
    coefficient.denominator.value() == denominator_of(@k, first + i)
      and @spare_remainders().get(first + i) == coefficient.numerator.value().floor_mod(@spare)
  }
}

// Returns the coefficients for the exponent k.
pub fn for_exponent(k: Exponent) -> List<Coefficient> {
  // No coefficient is left out. Each has the denominator of the divisibility rule, and a numerator
  // with the remainder that the spare prime calls for.
  claim if succeeds { are_checked(result, k) }
  claim never uses Forest.join except [Plan.join]

  if k < 2 { return [] }

  plan = Plan(k)
  plan.coefficients(remainder_tables(k, plan.factors, plan.forest.primes, plan.bands))
}

fn Plan.new(k: Exponent) -> Plan {
  claim result.k == k

  factors = denominators.of_coefficients(k)
  bits = batch_bits(k, factors)
  chosen = selection.select_wide(bits, batch_joining.leaf_size)
  forest = Forest(chosen.primes)
  counts: List<Size> =
    chosen.counts.map(count => min(count.round_up(forest.step), chosen.primes.size))
  prove every batch, count in counts {
    count <= forest.primes.size and is_enough(product(forest.primes[..count]), k, batch)
  } by {
    more_primes_are_more(forest.primes, chosen.counts[batch], count)
    more_is_enough(1 << bits[batch], product(forest.primes[..count]), k, batch)
  }

  Plan { k, factors, forest, bands: bands_of(counts), spare: chosen.spare }
}

// Joins the remainders in the tables.
fn Plan.coefficients(self, take tables: List<List<Row>>) -> List<Coefficient> {
  claim if succeeds { result.size == @k / 2 and @has_passed(result, 0) }

  (expected, reducer) = (@spare_remainders(), Reducer(@spare))

  // Each band's table is dropped as soon as its digits have been made.
  var found = List<List<Coefficient>>()
  for at, band in reverse @bands {
    invariant found.size == @factors.size.ceil_div(lanes) - start_of(@bands, at)
    invariant every i, batch in found { @is_batch(batch, start_of(@bands, at) + i) }

    table = tables.pop() else panic("each band has a table")
    root = @forest.root(band.primes)
    var made = parallel.filled_by(band.size(), i => {
      batch = band.first + i
      numerators = @join(root, batch, row_at => table.chunk(row_at * band.size() + i, lanes))
      @checked(numerators, batch, expected, reducer)
    })

    prove every i, batch in made { @is_batch(batch, band.first + i) }
    made.append(found.take())
    found = made
  }

  batches.items_of(found, @k / 2)
}

spec fn Plan.is_batch(self, coefficients: [Coefficient], batch: Int) -> Bool {
  coefficients.size == min(lanes, @k / 2 - batch * lanes)
    and @has_passed(coefficients, batch * lanes)
}

fn Plan.spare_remainders(self) -> List<Int> {
  remainders_from(0, @k, @factors, [@spare; lanes])
    .map(each_lane => rows.to_int(each_lane[0]).floor_mod(@spare))
}

// Every join goes through here, and has to be shown to have enough primes.
inline fn Plan.join(self, root: Root, batch: Size, remainders: fn(Size) -> [Row]) -> List<Whole> {
  proved require is_enough(product(@forest.primes_under(root)), @k, batch)

  @forest.join(root, remainders)
}

type Progress { started: Size, tables: List<List<Row>> }

// Returns a table for each band. It has the remainders modulo the first eight primes, then those
// modulo the next eight, and so on.
fn remainder_tables(
  k: Exponent,
  factors: [List<Factor>],
  primes: [WidePrime],
  bands: [Band],
) -> List<List<Row>> {
  tables = bands.map(band => List.filled(band.primes * band.size(), repeated(0.0)))
  finished = parallel.work_through(
    Progress { started: 0, tables },
    at_once: 64,
    next: progress => {
      if progress.started == primes.size / lanes { return none }
      progress.started += 1
      progress.started - 1
    },
    run: at => {
      used = bands[bands.partition_point(band => band.primes <= at * lanes)].first
      (at, remainders_from(used * lanes, k, factors, primes.chunk(at, lanes)))
    },
    finish: (progress, job) => {
      (at, found) = job
      for i, band in bands {
        if at * lanes < band.primes {
          size = band.size() * lanes
          progress.tables[i].chunk(at, size).copy_from(found[band.first * lanes..][..size])
        }
      }
    },
  )

  finished.tables
}

// Returns enough bits for four times any numerator in each batch, since a join needs some room.
fn batch_bits(k: Exponent, factors: [List<Factor>]) -> List<Size> {
  proved require factors.size == k / 2
  proved require every i, own in factors { product(own) == denominator_of(k, i) }
  claim result.size == factors.size.ceil_div(lanes)
  claim every batch, bits in result { is_enough(1 << bits, k, batch) }

  bounds = bound.coefficient_bits(k)
  var found = List.filled(factors.size.ceil_div(lanes), Size(0))
  for i, bits in bounds {
    found[i / lanes] =
      max(found[i / lanes], bits + factors[i].sum(factor => factor.bit_width()) + 2)
  }

  prove every i in 0..k / 2 {
    bound.covers_coefficient(1 << found[i / lanes], k, 2 * i + 2, 4 * denominator_of(k, i))
  } by {
    bits_add_up(k, 2 * i + 2, bounds[i], factors[i], found[i / lanes])
  }

  found
}

fn bands_of(prime_counts: [Size]) -> List<Band> {
  claim are_in_a_row(result, prime_counts.size)
  claim every band in result {
    band.end <= prime_counts.size
      and every batch in band.first..band.end { prime_counts[batch] == band.primes }
  }

  var bands = List<Band>(), first = 0
  while first < prime_counts.size {
    invariant every band in bands {
      band.end <= prime_counts.size
        and every batch in band.first..band.end { prime_counts[batch] == band.primes }
    }

    var end = first + 1
    while prime_counts.get(end) == prime_counts[first] { end += 1 }

    bands.push(Band { first, end, primes: prime_counts[first] })
    first = end
  }

  bands
}

// Returns the remainders of the numerators, with a prime in each lane. Those before `first` are
// left as zeros, and so is the rest of the last batch.
simd fn remainders_from(
  first: Size,
  k: Exponent,
  factors: [List<Factor>],
  primes: [WidePrime],
) -> List<Row> {
  simd512.enable()
  moduli = Moduli(row(lane => F64(primes[lane])))
  count = factors.size
  series = bernoulli_series.up_to(moduli, count)

  // Coefficient t is B(2t)/(2t)! times the 2t - 1 numbers from k down, and B(2t)/(2t)! is
  // -t * (2t - 2)! * left[t - 1] * right[t]. `scale` is all of that but the last two factors.
  var scale = repeated(-F64(k))
  for t in 1..=first { scale = next_scale(moduli, scale, k, t) }

  var found = List.filled(count.round_up(lanes), repeated(0.0))
  for i in first..count {
    var remainder = moduli.multiply(moduli.multiply(series.left[i], series.right[i + 1]), scale)
    for factor in factors[i] {
      remainder = moduli.multiply(remainder, repeated(F64(factor)))
    }

    found[i] = remainder
    scale = next_scale(moduli, scale, k, i + 1)
  }

  found
}

// Turns the scale for t into that for t + 1.
inline fn next_scale(moduli: Moduli, scale: Row, k: Exponent, t: Size) -> Row {
  falling = repeated(F64((k + 1 - 2 * t) * (k - 2 * t)))
  moduli.multiply(scale, moduli.multiply(falling, repeated(F64((2 * t + 2) * (2 * t - 1)))))
}

// Turns a batch's numerators into coefficients, if each has the remainder that the spare calls for.
fn Plan.checked(
  self,
  take numerators: List<Whole>,
  batch: Size,
  expected: [Int],
  reducer: Reducer,
) -> List<Coefficient> {
  require numerators.size == lanes, batch * lanes < @factors.size
  proved require expected == @spare_remainders() and reducer.modulus == @spare
  claim if succeeds { @is_batch(result, batch) }

  first = batch * lanes
  numerators.truncate(@factors.size - first)
  var found = List<Coefficient>()
  for i, numerator in take numerators {
    invariant found.size == i and @has_passed(found, first)

    if reducer.remainder(numerator) != expected[first + i] {
      fail FailedCheck { index: 2 * (first + i + 1), spare: @spare }
    }

    found.push(Coefficient { numerator, denominator: multiplied(@factors[first + i]) })
  }

  found
}

fn multiplied(factors: [Factor]) -> Whole {
  claim result.value() == product(factors)

  var found = Whole.of(1)
  for factor in factors { found = found.times_int(factor) }

  found
}
