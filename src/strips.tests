import ./grids { Rule, prime_limit }
import ./primes { odd_primes_between }

// The weights needn't be powers, as long as they double up and to the right, apart from the twist.
fn grid_for(value: Word, kind: Kind, seed: Word) -> Grid {
  modulus = Modulus(value)
  ratio = seed / 3 % value
  partner = seed / 7 % (value - 2) + 2
  twist = if kind is :twisted { cube_root_of_one(modulus) } else { 1 }
  rule: Rule = match kind {
    :odd => :odd
    :below => :below(partner)
    :twisted => :twisted(partner, twist)
  }

  weight = modulus.divide(ratio, modulus.multiply(2, twist))
  Grid(modulus, rule, ratio, Move { number: seed % (value - 1) + 1, weight })
}

fn cube_root_of_one(modulus: Modulus) -> Word {
  var base = 2
  while modulus.power(base, modulus.value / 3) == 1 { base += 1 }
  modulus.power(base, modulus.value / 3)
}

// Visits the numbers one at a time.
fn plain_sum(grid: Grid, height: Size, corner: Move, width: Int) -> Int {
  value = grid.modulus.value
  var total = 0, first = corner.number, first_weight = corner.weight
  for _ in 0..height {
    var number = first, weight = first_weight
    for column in -64..width {
      counts = match grid.rule {
        :odd => number % 2 == 1
        :below(partner) | :twisted(partner, _) => number < number * partner % value
      }

      if column >= 0 and counts { total += weight }
      number = (number + number % 2 * value) / 2
      weight = weight * grid.ratio % value
    }

    first = first * grid.down.number % value
    first_weight = first_weight * grid.down.weight % value
  }

  total % value
}

fn expect_plain_sum(value: Word, seed: Word, height: Size, width: Size) {
  kind = each(Kind.all)
  if kind is :twisted and value % 3 != 1 { return }
  grid = grid_for(value, kind, seed)
  start = Move { number: value - 1, weight: seed % value }
  moves = Moves(grid.modulus, Move { number: seed / 5 % (value - 1) + 1, weight: 2 }, 4, start)
  var widths = [0; lanes], expected = 0
  for k in 0..lanes {
    widths[k] = width - k
    corner = start.then(Move { number: moves.numbers[k], weight: moves.weights[k] }, grid.modulus)
    expected += plain_sum(grid, height, corner, widths[k])
  }

  var strips = Strips()
  strips.tables.fill(grid, height)
  expect strips.sum(grid, Pass { height, moves, widths }, start) == expected % value
}

// These primes all have cube roots of 1.
fn prime_from(low: Word) -> Word {
  odd_primes_between(low, low + 900).filter(p => p % 3 == 1)[0]
}

fn prime_below(high: Word) -> Word {
  odd_primes_between(high - 900, high).filter(p => p % 3 == 1).reversed()[0]
}

test "strips have the plain sum" (value: Word, seed: Word, height: u8, width: u8) {
  expect_plain_sum(prime_from(value % (prime_limit - 900) + 2), seed, height % 20, width)
}

test "so do those of the smallest and largest primes, with three digits and with four" {
  edge = max_narrow_prime + 1
  value = each(3, 7, prime_below(edge), prime_from(edge), prime_below(prime_limit))
  expect_plain_sum(value, each(value - 2, value / 2, 123_456_789), 11, each(1, 64, 200))
}

test "so do the tallest" {
  expect_plain_sum(prime_below(prime_limit), 987_654_321, max_height, 70)
}
