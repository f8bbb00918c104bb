// Many Bernoulli numbers at once, from the same primes.
//
// `bernoulli_series` gives the remainders of all of them modulo a prime. That costs as much for a
// few numbers as for every one up to the last, so it only pays if there are many.
import big { Nat }
import parallel
import cpu/simd512
import ./batch_joining { Forest, Root }
import ./batches
import ./bernoulli { FailedCheck }
import ./bernoulli_series
import ./bound
import ./denominators { product_by_rule }
import ./fractions { Fraction }
import ./primes { product }
import ./proth { WidePrime }
import ./rows { Moduli, Row, lanes, plus, repeated, row }
import ./selection
import ./wholes { Whole }

// The last index that a group may have. The scripts test the series and the joins this far.
pub const max_member = 100_000

pub type Member = Int where 2 <= it <= max_member and it % 2 == 0

// A series takes up to 25 MB, so no more than this many are worked on at once.
const max_series = 32

// `remainders` has a list for each eight primes, with a row for each member.
pub type Group {
  pub readonly members: List<Member>,
  denominators: List<Nat>,
  forest: Forest,
  root: Root,
  remainders: List<List<Row>>,
}
  claim @members.is_sorted()

  // Each denominator follows the divisibility rule.
  claim @denominators.size == @members.size
  claim every i, index in @members { @denominators[i].value() == product_by_rule(index, index) }

  claim every index in @members { are_fit_for(@forest.primes_under(@root), index) }

// Whether these are different primes, that suit the series and multiply to more than four times the
// bound on the numerator. A join needs over twice, since it finds the sign too.
spec fn are_fit_for(joined: [Int], index: Int) -> Bool {
  proth.is_decreasing(joined)
    and (every prime in joined { primes.prime(prime) and prime > index + 2 })
    and bound.exceeds_bound(product(joined), index, 4 * product_by_rule(index, index))
}

// Finds the members' remainders.
pub fn Group.new(take members: List<Member>) -> Group {
  require members.is_sorted()
  claim result.members == old members

  last = members.last() else panic("a group has members")
  below = parallel.map(members, index => denominators.denominator(index))
  forest = Forest(primes_for(last, below))

  var remainders = List.filled(forest.primes.size / lanes, List<Row>())
  remainders.parallel_chunks(remainders.size.ceil_div(max_series), (first, edit part) => {
    for i in 0..part.size {
      part[i] = remainders_of(members, below, last, forest.primes.chunk(first + i, lanes))
    }
  })

  root = forest.root(forest.primes.size)
  Group { members, denominators: below, forest, root, remainders }
}

fn primes_for(last: Member, below: [Nat]) -> List<WidePrime> {
  claim proth.is_decreasing(result) and every prime in result { primes.prime(prime) }
  claim every index in 1..last + 1 {
    every denominator in below {
      bound.exceeds_bound(product(result), index, 4 * denominator.value())
    }
  }

  bits = bound.shared_bits(last, below)
  selection.select_wide([bits], batch_joining.leaf_size).primes
}

// Returns the numerators' remainders, with a prime in each lane. Zeros follow them, so that a batch
// can start at any member.
simd fn remainders_of(
  members: [Member],
  below: [Nat],
  last: Member,
  few: [WidePrime],
) -> List<Row> {
  simd512.enable()
  moduli = Moduli(row(lane => F64(few[lane])))

  // B(2t) is -2t * (2t - 2)! times the true term t on the right.
  series = bernoulli_series.up_to(moduli, last / 2)
  var numbers = take series.right, scale = series.left[0]
  for t in 1..=last / 2 {
    numbers[t] = moduli.multiply(moduli.multiply(numbers[t], repeated(F64(-2 * t))), scale)
    scale = moduli.multiply(scale, repeated(F64((2 * t - 1) * 2 * t)))
  }

  var found = List.filled(members.size + lanes - 1, repeated(0.0))
  for i, index in members {
    found[i] = moduli.multiply(numbers[index / 2], reduced(moduli, below[i]))
  }

  found
}

inline fn reduced(moduli: Moduli, number: Nat) -> Row {
  var rest = repeated(0.0)
  for limb in reverse number.limbs {
    for half in [u32(limb >> 32), u32.wrap(limb)] {
      rest = plus(moduli.multiply(rest, repeated(F64(1 << 32))), repeated(F64(half)))
    }
  }

  rest
}

pub fn Group.place_of(self, index: Int) -> Size? { @members.find_where(member => member == index) }

// Returns the Bernoulli numbers of the members `from..to`.
pub fn Group.numbers(self, from: Size, to: Size) -> List<Fraction> {
  require from <= to <= @members.size
  claim if succeeds { result.size == to - from and @has_passed(result, from) }
  claim if fails FailedCheck(failure) { failure.index >= @members[from] }
  claim never uses Forest.join except [Group.join]

  found = parallel.filled_by((to - from).ceil_div(lanes), i => {
    @batch(from + i * lanes, min(from + (i + 1) * lanes, to))
  })

  prove every i, batch in found {
    batch.size == min(lanes, to - from - i * lanes) and @has_passed(batch, from + i * lanes)
  }

  batches.items_of(found, to - from)
}

// Whether these are the checked numbers of the members from the place `first` on.
pub spec fn Group.has_passed(self, numbers: [Fraction], first: Int) -> Bool {
  every i, number in numbers {
    @members.get(first + i) is some(index) and bernoulli.is_checked(index, number)
  }
}

fn Group.batch(self, from: Size, to: Size) -> List<Fraction> {
  require from < to <= min(from + lanes, @members.size)
  claim if succeeds { result.size == to - from and @has_passed(result, from) }
  claim if fails FailedCheck(failure) { failure.index >= @members[from] }

  var found = List<Fraction>()
  for i, numerator in take @join(from, to) {
    invariant found.size == i and @has_passed(found, from)

    fraction = Fraction { numerator, denominator: @denominators[from + i] }
    found.push(bernoulli.checked(@members[from + i], fraction))
  }

  found
}

// Every join goes through here, and has to be shown to have the right primes.
fn Group.join(self, from: Size, to: Size) -> List<Whole> {
  require from < to <= min(from + lanes, @members.size)
  proved require every index in @members[from..to] {
    are_fit_for(@forest.primes_under(@root), index)
  }

  claim result.size == to - from

  var numerators = @forest.join(@root, at => @remainders[at][from..])
  numerators.remove_range(to - from, lanes)
  numerators
}
