import ./primes { odd_primes_between }

// The weights needn't be powers, as long as they double up and to the right.
fn grid_for(value: Word, down: Word, ratio: Word) -> Grid {
  modulus = Modulus(value)
  weight = modulus.multiply(ratio, value / 2 + 1)
  Grid(modulus, ratio, Move { number: down % (value - 1) + 1, weight })
}

// Visits the numbers one at a time.
fn plain_sum(grid: Grid, ratio: Word, height: Size, corner: Lane) -> Int {
  value = grid.modulus.value
  var total = 0, first = corner.before.number, first_weight = corner.before.weight
  for _ in 0..height {
    var number = first, weight = first_weight
    for column in -64..corner.width {
      if column >= 0 and number % 2 == 1 { total += weight }
      number = (number + number % 2 * value) / 2
      weight = weight * ratio % value
    }

    first = first * grid.down.number % value
    first_weight = first_weight * grid.down.weight % value
  }

  total % value
}

fn expect_plain_sum(value: Word, seed: Word, height: Size, width: Size) {
  ratio = seed / 3 % value
  grid = grid_for(value, seed, ratio)
  var corners = [Lane { before: Move { number: 0, weight: 0 }, width: 0 }; lanes]
  for k in 0..lanes {
    before = Move { number: value - 1 - seed * k % (value - 1), weight: (seed + k) % value }
    corners[k] = Lane { before, width: width - k }
  }

  var strips = Strips()
  strips.prepare(grid, height)
  expect strips.sum(grid, height, corners)
    == corners.sum(corner => plain_sum(grid, ratio, height, corner)) % value
}

fn prime_from(low: Word) -> Word { odd_primes_between(low, low + 300)[0] }
fn prime_below(high: Word) -> Word { odd_primes_between(high - 300, high).reversed()[0] }

test "strips have the plain sum" (value: Word, seed: Word, height: u8, width: u8) {
  expect_plain_sum(prime_from(value % (prime_limit - 300) + 2), seed, height % 20, width)
}

test "so do those of the smallest and largest primes, with three digits and with four" {
  edge = max_narrow_prime + 1
  value = each(3, prime_below(edge), prime_from(edge), prime_below(prime_limit))
  expect_plain_sum(value, each(value - 2, value / 2, 123_456_789), 11, each(1, 64, 200))
}

test "so do the tallest" {
  expect_plain_sum(prime_below(prime_limit), 987_654_321, max_height, 70)
}
