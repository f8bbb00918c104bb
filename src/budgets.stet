// Which primes are worth their time.
//
// A prime with no grid takes four times as long as one with a grid, and one with triples takes
// less. So each kind is used up to the size at which it costs as much as the others. This only
// decides the speed, since any suitable primes give the same numerator.
import ./diagonals { has_triples }
import ./grids
import ./indexes { EvenIndex }
import ./modular { Prime }
import ./primes
import ./rows

// A prime costs `percent` of its size, and the setup. Its share of the primes depends on whether 3
// divides the exponent.
table Method | percent: Int | setup: Int | share: F64 | share_with_triples: F64 {
  pairs      | 100          | 0          | 1.0        | 0.5
  triples    | 65           | 0          | 0.0        | 0.125
  twisted    | 85           | 0          | 0.0        | 0.25
  chains     | 400          | 1_000_000  | 0.0        | 0.125
}

// `factors` are the primes that divide the exponent.
pub type Budget { exponent: u32, factors: List<u32>, max_cost: Int }

// Returns a budget that should just afford primes with this many bits in all.
pub fn Budget.new(index: EvenIndex, bits: Size) -> Budget {
  var factors = List<u32>(), unhindered = 1.0
  primes.each_prime_power(index - 1, factor => {
    if factor.power > factor.prime { return }
    factors.push(u32(factor.prime))

    // A prime q divides the order of 2 for q in q^2 - 1 primes.
    q = F64(factor.prime)
    if factor.prime > 3 { unhindered *= 1.0 - q / (q * q - 1.0) }
  })

  // The primes below x have about x / ln(2) bits.
  wanted = 0.7 * F64(bits) + 8.0 * F64(bits).sqrt()
  max_cost = Method.chains.cost(grids.prime_limit).partition_point(cost => {
    Method.all.sum(method => {
      share = unhindered * if factors.has(3) { method.share_with_triples } else { method.share }
      hindered = if method is :chains { 1.0 - unhindered } else { 0.0 }
      (share + hindered) * F64(method.largest(cost))
    }) < wanted
  })

  Budget { exponent: u32(index - 1), factors, max_cost }
}

fn Method.cost(self, prime: Int) -> Int { prime * @percent / 100 + @setup }

// A budget only chooses among the primes below the grids' limit. The others are all slower.
fn Method.largest(self, cost: Int) -> Int {
  min(max(cost - @setup, 0) * 100 / @percent, grids.prime_limit)
}

// From here on every prime is affordable, so that a budget can't leave too few.
pub fn Budget.end(self) -> Int { min(2 * @max_cost, grids.prime_limit) }

// About how far the primes will go.
pub fn Budget.reach(self) -> Int {
  fastest = if @factors.has(3) { Method.triples } else { Method.pairs }
  fastest.largest(@max_cost)
}

// Returns the candidates that are within the budget, in the same order.
pub fn Budget.affordable(self, candidates: [Prime]) -> List<Prime> {
  claim every prime in result { candidates.has(prime) }
  claim if primes.is_increasing(candidates) { primes.is_increasing(result) }

  var largest = [0; 4]
  for method in Method.all { largest[Int(method)] = method.largest(@max_cost) }

  hopeful = candidates.filter(prime => {
    fastest = if has_triples(prime, @exponent) { Method.triples } else { Method.pairs }
    prime <= largest[Int(fastest)] or prime >= @end()
  })

  // The order of this power of 2 is the part of 2's order that's made of the exponent's factors.
  tests = rows.powers(
    hopeful,
    hopeful.map(_ => u32(2)),
    hopeful.map(prime => @without_factors(prime - 1)),
  )

  var found = List<Prime>()
  for i, prime in hopeful {
    invariant every earlier in found { hopeful[..i].has(earlier) }
    invariant if primes.is_increasing(hopeful) { primes.is_increasing(found) }

    if prime <= largest[Int(@method(prime, tests[i]))] or prime >= @end() { found.push(prime) }
  }

  found
}

fn Budget.without_factors(self, number: u32) -> u32 {
  var rest = number
  for factor in @factors {
    while rest % factor == 0 { rest /= factor }
  }

  rest
}

fn Budget.method(self, prime: Prime, test: u32) -> Method {
  if not has_triples(prime, @exponent) {
    return if test == 1 { :pairs } else { :chains }
  }

  if test == 1 { return :triples }

  // A cube root of 1 that isn't 1 is a root of x^2 + x + 1.
  if (u64(test) * u64(test + 1) + 1) % u64(prime) == 0 { :twisted } else { :chains }
}
