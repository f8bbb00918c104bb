// A grid of numbers modulo a prime, each with a weight, and the tables for its rows.
//
// A step to the right halves a number. Going up and to the right doubles its weight.
import big/limbs
import cpu/simd512
import ./modular { Modulus, Word }
import ./rows { lanes }

// Above this, the top of a word in `strips` no longer says exactly which number comes next.
pub const prime_limit = 1 << 29

// Rows are handled in bands of eight. A diagonal reaches seven rows below its top.
pub const band_size = 8
pub const max_bands = 64
pub const max_height = (max_bands - 1) * band_size

pub fn bands_for(height: Size) -> Size { (height + 2 * band_size - 2) / band_size }

// What a move across the grid multiplies a number by, and what it multiplies its weight by.
pub data Move { number: Word, weight: Word }

pub const no_move = Move { number: 1, weight: 1 }

pub inline fn Move.then(self, next: Move, modulus: Modulus) -> Move {
  Move {
    number: modulus.multiply(@number, next.number),
    weight: modulus.multiply(@weight, next.weight),
  }
}

// A move for each lane, and the one that follows the last.
pub data Moves { numbers: [u32; lanes], weights: [u32; lanes], next: Move }

// Returns the places of `run` steps of `first` from each multiple of `second`. `run` is a power
// of 2.
pub inline fn Moves.new(modulus: Modulus, first: Move, run: Size, second: Move) -> Moves {
  var numbers = [u32(1); lanes], weights = [u32(1); lanes], step = first
  for bit in 0..3 {
    if run == 1 << bit { step = second }
    (more_numbers, more_weights) =
      (times(numbers, step.number, modulus), times(weights, step.weight, modulus))
    for k in 0..lanes {
      numbers[k] = if (k >> bit) % 2 == 1 { more_numbers[k] } else { numbers[k] }
    }

    for k in 0..lanes {
      weights[k] = if (k >> bit) % 2 == 1 { more_weights[k] } else { weights[k] }
    }

    step = step.then(step, modulus)
  }

  Moves { numbers, weights, next: if run == lanes { second } else { step } }
}

// Which numbers are counted. With a twist, going up and to the right multiplies a weight by twice
// the twist, which is a cube root of 1.
pub type Rule = odd | below(partner: Word) | twisted(partner: Word, twist: Word)

// The ratios are what 1, 8, 16, 32 and 64 halvings multiply a weight by. `inverse` is 1/prime,
// modulo 2^64.
pub data Grid {
  modulus: Modulus,
  inverse: u64,
  rule: Rule,
  down: Move,
  ratio: Word,
  byte_ratio: Word,
  pair_ratio: Word,
  half_ratio: Word,
  word_ratio: Word,
} where modulus.value < prime_limit

pub inline fn Grid.new(modulus: Modulus, rule: Rule, ratio: Word, down: Move) -> Grid {
  var ratios = [ratio; 7]
  for i in 1..7 { ratios[i] = modulus.multiply(ratios[i - 1], ratios[i - 1]) }
  [_, _, _, byte_ratio, pair_ratio, half_ratio, word_ratio] = ratios
  inverse = 0 -% limbs.montgomery_inverse(u64(modulus.value))
  Grid { modulus, inverse, rule, down, ratio, byte_ratio, pair_ratio, half_ratio, word_ratio }
}

// Four items for each row of a band.
pub type Band = [u32; 4 * band_size]

// `weights` is for the first four bytes of each row. `digits` has the same numbers in base 256,
// with signed digits: a row's item i has digit i of all four.
pub type Tables {
  pub readonly starts: [[u64; band_size]; max_bands],
  pub readonly weights: [Band; max_bands],
  pub readonly digits: [Band; max_bands],
  pub readonly twisted_digits: [Band; max_bands],  // for each weight times the twist
}

pub inline fn Tables.new() -> Tables {
  empty = [[u32(0); 4 * band_size]; max_bands]
  Tables {
    starts: [[0; band_size]; max_bands],
    weights: empty,
    digits: empty,
    twisted_digits: empty,
  }
}

// Fills the tables for strips of up to this height.
pub simd fn Tables.fill(edit self, grid: Grid, height: Size) {
  require height <= max_height

  simd512.enable()
  modulus = grid.modulus
  prime = u32(modulus.value)
  Moves { numbers, weights: firsts, next: leap } = Moves(modulus, no_move, 1, grid.down)

  var starts = numbers, weights = [u32(0); 4 * band_size]
  for k in 0..4 * band_size { weights[k] = firsts[k / 4] }
  second_bytes = times(weights, grid.byte_ratio, modulus)
  for k in 0..4 * band_size {
    weights[k] = if k % 2 == 1 { second_bytes[k] } else { weights[k] }
  }

  second_pairs = times(weights, grid.pair_ratio, modulus)
  for k in 0..4 * band_size {
    weights[k] = if k % 4 >= 2 { second_pairs[k] } else { weights[k] }
  }

  for band in 0..bands_for(height) {
    for k in 0..band_size { @starts[band][k] = starts[k] }
    for k in 0..4 * band_size { @weights[band][k] = weights[k] }
    split(weights, prime, edit @digits[band])
    if grid.rule is :twisted(_, twist) {
      split(times(weights, twist, modulus), prime, edit @twisted_digits[band])
    }

    (starts, weights) = (times(starts, leap.number, modulus), times(weights, leap.weight, modulus))
  }
}

// Returns the move down by a number of rows that `fill` has covered.
pub fn Tables.rows_down(self, count: Size) -> Move {
  (band, i) = (count / band_size, count % band_size)
  Move { number: Word(@starts[band][i]), weight: @weights[band][4 * i] }
}

// This is Shoup's multiplication. Both products wrap, but they differ by under twice the prime.
pub inline fn times<n>(numbers: [u32; n], factor: Word, modulus: Modulus) -> [u32; n] {
  (prime, fraction) = (u32(modulus.value), modulus.fraction(factor))
  var products = [u32(0); n]
  for k in 0..n {
    rest = numbers[k] *% u32(factor) -% u32((u64(numbers[k]) * u64(fraction)) >> 32) *% prime
    products[k] = min(rest, rest -% prime)
  }

  products
}

inline fn split(weights: Band, prime: u32, edit found: Band) {
  var digits = [u32(0); 4 * band_size], bytes = [u8(0); 16 * band_size]
  for k in 0..4 * band_size {
    signed = if weights[k] > prime / 2 { weights[k] -% prime } else { weights[k] }
    digits[k] = (signed +% 0x8080_8080) ^ 0x8080_8080
  }

  var grouped = [u8(0); 16 * band_size]
  for k in 0..16 * band_size { bytes[k] = u8.wrap(digits[k / 4] >> (8 * (k % 4))) }
  for k in 0..16 * band_size { grouped[k] = bytes[k / 16 * 16 + k % 4 * 4 + k / 4 % 4] }
  for k in 0..4 * band_size { found[k] = grouped.load_le32(4 * k) }
}
