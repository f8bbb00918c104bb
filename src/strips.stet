// Adds up the weights of the odd numbers in a strip of chains. Nearly all of the time that a large
// Bernoulli number takes is spent here.
//
// A strip is 64 halvings wide. Each of its rows is a word, whose bits say which of those 64 numbers
// are odd. Going up a row and right a column doubles a number's weight. So if bit k of each byte is
// taken from the row k above, the byte's value is the sum of eight weights, as a multiple of the
// first. A dot product of bytes then adds 512 numbers at once, from eight strips in eight lanes.
//
// The bits can also say which numbers are below their partners, where a partner is a fixed multiple
// of the number. Those are the borrows when the partners' word is taken from the numbers' own.
import big/limbs
import cpu/simd512
import ./modular { Modulus, Word }
import ./rows { Moduli, lanes, repeated, row }

// Above this, the top of a word no longer says exactly which number comes next.
pub const prime_limit = 1 << 29

// Up to this prime, a weight fits in three signed bytes.
const max_narrow_prime = 2 * 0x7f_7f7f + 1

// Rows are handled in bands of eight. A diagonal reaches seven rows below its top.
const band_size = 8
const max_bands = 64
pub const max_height = (max_bands - 1) * band_size

type Words = [u64; lanes]

// One total for each half of a word.
type Sums = [i32; 2 * lanes]

// Item i has byte i of the weights of four bytes in a row.
type Digits = [u32; 4]

// The tables and the rows for one prime. They're kept together so that the next can use them too.
pub type Strips {
  words: [[Words; band_size]; max_bands],
  partner_words: [[Words; band_size]; max_bands],
  digits: [[Digits; band_size]; max_bands],
  twisted_digits: [[Digits; band_size]; max_bands],  // for each weight times the twist
  row_starts: [[u32; band_size]; max_bands],
  row_weights: [[u32; 4 * band_size]; max_bands],  // for the four bytes in each row's first half
}

pub inline fn Strips.new() -> Strips {
  Strips {
    words: [[[0; lanes]; band_size]; max_bands],
    partner_words: [[[0; lanes]; band_size]; max_bands],
    digits: [[[0; 4]; band_size]; max_bands],
    twisted_digits: [[[0; 4]; band_size]; max_bands],
    row_starts: [[0; band_size]; max_bands],
    row_weights: [[0; 4 * band_size]; max_bands],
  }
}

// What a move across the grid multiplies a number by, and what it multiplies its weight by.
pub data Move { number: Word, weight: Word }

pub fn Move.then(self, next: Move, modulus: Modulus) -> Move {
  Move {
    number: modulus.multiply(@number, next.number),
    weight: modulus.multiply(@weight, next.weight),
  }
}

// Which numbers are counted. With a twist, going up and to the right multiplies a weight by twice
// the twist, which is a cube root of 1.
pub type Rule = odd | below(partner: Word) | twisted(partner: Word, twist: Word)

// The same cases, as constants that each get a loop of their own.
type Kind = odd | below | twisted

// The ratios are what 1, 8, 32 and 64 halvings multiply a weight by.
pub data Grid {
  modulus: Modulus,
  rule: Rule,
  down: Move,
  ratio: Word,
  byte_ratio: Word,
  half_ratio: Word,
  word_ratio: Word,
} where modulus.value < prime_limit

pub inline fn Grid.new(modulus: Modulus, rule: Rule, ratio: Word, down: Move) -> Grid {
  var ratios = [ratio; 7]
  for i in 1..7 { ratios[i] = modulus.multiply(ratios[i - 1], ratios[i - 1]) }
  Grid {
    modulus,
    rule,
    down,
    ratio,
    byte_ratio: ratios[3],
    half_ratio: ratios[5],
    word_ratio: ratios[6],
  }
}

// A lane's top left corner is 64 halvings after `before`.
pub data Lane { before: Move, width: Int }

fn bands_for(height: Size) -> Size { (height + 2 * band_size - 2) / band_size }

// Fills the tables for strips of up to this height.
pub simd fn Strips.prepare(edit self, grid: Grid, height: Size) {
  require height <= max_height

  simd512.enable()
  modulus = grid.modulus
  var starts = [u32(0); band_size]
  var firsts = [u32(0); band_size]
  var down = Move { number: 1, weight: 1 }
  for i in 0..band_size {
    (starts[i], firsts[i]) = (u32(down.number), u32(down.weight))
    down = down.then(grid.down, modulus)
  }

  square = modulus.multiply(grid.byte_ratio, grid.byte_ratio)
  ratios: [Word; 4] = [1, grid.byte_ratio, square, modulus.multiply(square, grid.byte_ratio)]
  var factors = [u32(0); 4], fractions = [u32(0); 4]
  for i in 0..4 {
    (factors[i], fractions[i]) = (u32(ratios[i]), modulus.fraction(ratios[i]))
  }

  prime = u32(modulus.value)
  var weights = [u32(0); 4 * band_size], all_factors = copy weights, all_fractions = copy weights
  for k in 0..4 * band_size { weights[k] = firsts[k / 4] }
  for k in 0..4 * band_size { all_factors[k] = factors[k % 4] }
  for k in 0..4 * band_size { all_fractions[k] = fractions[k % 4] }
  for k in 0..4 * band_size {
    weights[k] = product(weights[k], all_factors[k], all_fractions[k], prime)
  }

  (number, number_fraction) = (u32(down.number), modulus.fraction(down.number))
  (weight, weight_fraction) = (u32(down.weight), modulus.fraction(down.weight))
  for band in 0..bands_for(height) {
    @row_starts[band] = starts
    @row_weights[band] = weights
    @digits[band] = split(weights, prime)
    for k in 0..band_size {
      starts[k] = product(starts[k], number, number_fraction, prime)
    }

    for k in 0..4 * band_size {
      weights[k] = product(weights[k], weight, weight_fraction, prime)
    }
  }

  if grid.rule is :twisted(_, twist) {
    twist_fraction = modulus.fraction(twist)
    for band in 0..bands_for(height) {
      weights = copy @row_weights[band]
      for k in 0..4 * band_size {
        weights[k] = product(weights[k], u32(twist), twist_fraction, prime)
      }

      @twisted_digits[band] = split(weights, prime)
    }
  }
}

// Returns the move down by a number of rows that `prepare` has covered.
pub fn Strips.rows_down(self, count: Size) -> Move {
  (band, i) = (count / band_size, count % band_size)
  Move { number: @row_starts[band][i], weight: @row_weights[band][4 * i] }
}

// This is Shoup's multiplication. Both products wrap, but they differ by under twice the prime.
inline fn product(a: u32, b: u32, b_fraction: u32, prime: u32) -> u32 {
  rest = a *% b -% u32((u64(a) * u64(b_fraction)) >> 32) *% prime
  min(rest, rest -% prime)
}

// Writes each weight in base 256, with signed digits, and groups those of a row by their place.
inline fn split(weights: [u32; 4 * band_size], prime: u32) -> [Digits; band_size] {
  var digits = [u32(0); 4 * band_size], bytes = [u8(0); 16 * band_size]
  for k in 0..4 * band_size {
    signed = if weights[k] > prime / 2 { weights[k] -% prime } else { weights[k] }
    digits[k] = (signed +% 0x8080_8080) ^ 0x8080_8080
  }

  for k in 0..16 * band_size { bytes[k] = u8.wrap(digits[k / 4] >> (8 * (k % 4))) }

  var grouped = [u8(0); 16 * band_size], result = [[u32(0); 4]; band_size]
  for k in 0..16 * band_size { grouped[k] = bytes[k / 16 * 16 + k % 4 * 4 + k / 4 % 4] }
  for i in 0..band_size {
    for place in 0..4 { result[i][place] = grouped.load_le32(16 * i + 4 * place) }
  }

  result
}

// Returns the sum of the weights of the numbers that count, in eight rectangles of one height. The
// first has to be the widest, and the last the narrowest.
pub fn Strips.sum(edit self, grid: Grid, height: Size, corners: [Lane; lanes]) -> Word {
  require height <= max_height

  if grid.modulus.value <= max_narrow_prime {
    @sum_in<3>(grid, height, corners)
  } else {
    @sum_in<4>(grid, height, corners)
  }
}

// A weight has `places` digits.
simd fn Strips.sum_in<places>(edit self, grid: Grid, height: Size, corners: [Lane; lanes]) -> Word {
  require height <= max_height

  simd512.enable()
  step = Step(grid.modulus)
  start_rows(edit @words, @row_starts, height, lanes_of(k => step.word(corners[k].before.number)))
  if grid.rule is :below(partner) | :twisted(partner, _) {
    firsts = lanes_of(k => step.word(grid.modulus.multiply(corners[k].before.number, partner)))
    start_rows(edit @partner_words, @row_starts, height, firsts)
  }

  bands = bands_for(height)
  match grid.rule {
    :odd => @across<places>(grid, step, bands, corners, :odd, excess: 0)
    :below(_) => @across<places>(grid, step, bands, corners, :below, excess: 0)
    :twisted(_, twist) => {
      @across<places>(grid, step, bands, corners, :twisted, @excess(grid.modulus, bands, twist))
    }
  }
}

// The word before a number is that number's share of the prime, in 64 bits. A multiple of it is a
// little less than the word before that multiple of the number, which is all that `next` needs.
inline fn start_rows(
  edit words: [[Words; band_size]; max_bands],
  row_starts: [[u32; band_size]; max_bands],
  height: Size,
  firsts: Words,
) {
  require height <= max_height

  for band in 0..bands_for(height) {
    for i in 0..band_size {
      start = if band * band_size + i < height { u64(row_starts[band][i]) } else { 0 }
      words[band][i] = lanes_of(k => firsts[k] *% start)
    }
  }
}

// Adds up all of the strips, from left to right. `excess` is taken from each half of each word.
inline fn Strips.across<places>(
  edit self,
  grid: Grid,
  step: Step,
  bands: Size,
  corners: [Lane; lanes],
  kind: Kind,
  excess: Word,
) -> Word {
  require bands <= max_bands

  modulus = grid.modulus
  moduli = Moduli(repeated(F64(modulus.value)))
  widths = lanes_of(k => u64.wrap(corners[k].width))
  var totals = [repeated(0.0); 2], weight = grid.word_ratio
  for column in 0..corners[0].width by 64 {
    values = if corners[lanes - 1].width - column >= 64 {
      @strip<places>(bands, step, kind, mask: none)
    } else {
      @strip<places>(bands, step, kind, lanes_of(k => low_bits(Int.wrap(widths[k]) -% column)))
    }

    for half in 0..2 {
      scaled = moduli.multiply(row(k => values[half][k] - F64(excess)), repeated(F64(weight)))
      totals[half] = row(k => totals[half][k] + scaled[k])
    }

    weight = modulus.multiply(weight, grid.word_ratio)
  }

  ratios = row(k => if k % 2 == 0 { 1.0 } else { F64(grid.half_ratio) })
  for half in 0..2 {
    scales = row(k => F64(i32(corners[half * lanes / 2 + k / 2].before.weight)))
    totals[half] = moduli.multiply(totals[half], moduli.multiply(scales, ratios))
  }

  total = rows.sum(row(k => totals[0][k] + totals[1][k]))
  modulus.reduce(total.to_int_clamped() + 2 * lanes * modulus.value)
}

inline fn low_bits(count: Int) -> u64 {
  if count >= 64 { u64.max_value() } else { (u64(1) << max(count, 0)) - 1 }
}

inline fn lanes_of(item: fn(Int) -> u64) -> Words {
  var words = [u64(0); lanes]
  for k in 0..lanes { words[k] = item(k) }
  words
}

type Step { negated_prime: Int, inverse: u64 }

inline fn Step.new(modulus: Modulus) -> Step {
  Step { negated_prime: -modulus.value, inverse: 0 -% limbs.montgomery_inverse(u64(modulus.value)) }
}

// The 64 bits of -number/prime, modulo 2^64, say which of the 64 numbers from this one on are odd.
inline fn Step.word(self, number: Word) -> u64 { u64.wrap(-number) *% @inverse }

// The top of a word, times the prime, is just under the next number.
inline fn Step.next(self, words: Words) -> Words {
  lanes_of(k => u64.wrap((Int(words[k] >> 32) *% @negated_prime) >> 32) *% @inverse)
}

// With a twist t, the weight of a byte's bit k has a factor of t^k, which is 1, t or -1 - t. So the
// byte is x + t * y, where x and y both subtract the third kind of bit. They add its opposite
// instead, which makes each of them too large by `third_bits`.
const third_bits = 0b0010_0100
const third_mask: u64 = 0x2424_2424_2424_2424
const first_and_third_mask: u64 = 0x6d6d_6d6d_6d6d_6d6d
const second_and_third_mask: u64 = 0xb6b6_b6b6_b6b6_b6b6

inline fn Strips.excess(self, modulus: Modulus, bands: Size, twist: Word) -> Word {
  var total = u64(0)
  for weights in @row_weights[..bands] {
    for weight in weights { total = total +% weight }
  }

  modulus.multiply(modulus.reduce(Int(total) * third_bits), twist + 1)
}

// Moves each row on by a word, and returns the total for each half of a word.
inline fn Strips.strip<places>(
  edit self,
  bands: Size,
  step: Step,
  kind: Kind,
  mask: Words?,
) -> [rows.Row; 2] {
  require bands <= max_bands

  // There are two sets of sums, so that no product waits for the one before it.
  var sums = [[[i32(0); 2 * lanes]; places]; 2]
  var above = [u64(0); lanes], pairs_above = [above; 2], nibbles_above = [above; 4]
  for band in 0..bands {
    for i in 0..band_size {
      var bits = @next_bits(band, i, step, kind)
      if mask is some(columns) { bits = lanes_of(k => bits[k] & columns[k]) }

      pairs = mixed(bits, above, 0xaaaa_aaaa_aaaa_aaaa)
      nibbles = mixed(pairs, pairs_above[i % 2], 0xcccc_cccc_cccc_cccc)
      bytes = mixed(nibbles, nibbles_above[i % 4], 0xf0f0_f0f0_f0f0_f0f0)
      above = bits
      pairs_above[i % 2] = pairs
      nibbles_above[i % 4] = nibbles

      if kind is :twisted {
        x = lanes_of(k => (bytes[k] & first_and_third_mask) ^ third_mask)
        y = lanes_of(k => (bytes[k] & second_and_third_mask) ^ third_mask)
        for place in 0..places {
          add_products(edit sums[0][place], x, @digits[band][i][place])
          add_products(edit sums[1][place], y, @twisted_digits[band][i][place])
        }
      } else {
        for place in 0..places {
          add_products(edit sums[i % 2][place], bytes, @digits[band][i][place])
        }
      }
    }
  }

  var values = [repeated(0.0); 2]
  for place in reverse 0..places {
    var both = [i32(0); 2 * lanes]
    for k in 0..2 * lanes { both[k] = sums[0][place][k] +% sums[1][place][k] }
    for half in 0..2 {
      values[half] = row(k => values[half][k].mul_add(256.0, F64(both[half * lanes + k])))
    }
  }

  values
}

// Moves one row on by a word, and returns which of its numbers count.
inline fn Strips.next_bits(edit self, band: Size, i: Size, step: Step, kind: Kind) -> Words {
  require band < max_bands, i < band_size

  before = @words[band][i]
  own = step.next(before)
  if kind is :odd {
    @words[band][i] = own
    return own
  }

  partner_before = @partner_words[band][i]
  partner = step.next(partner_before)
  difference = lanes_of(k => {
    if before[k] < partner_before[k] { own[k] -% partner[k] -% 1 } else { own[k] -% partner[k] }
  })

  @words[band][i] = own
  @partner_words[band][i] = partner
  lanes_of(k => own[k] ^ partner[k] ^ difference[k])
}

// Takes the bits of `b` where the mask is set, and those of `a` elsewhere.
inline fn mixed(a: Words, b: Words, mask: u64) -> Words {
  lanes_of(k => a[k] ^ ((a[k] ^ b[k]) & mask))
}

// This is one instruction. A row adds under 2^18, so the rows of a strip can't make a sum wrap.
inline fn add_products(edit sums: Sums, words: Words, digits: u32) {
  var a = [u8(0); 8 * lanes], b = [i8(0); 8 * lanes]
  for k in 0..8 * lanes { a[k] = u8.wrap(words[k / 8] >> (8 * (k % 8))) }
  for k in 0..8 * lanes { b[k] = i8.wrap(digits >> (8 * (k % 4))) }
  for k in 0..2 * lanes {
    sums[k] = sums[k] +% (
      i32(a[4 * k]) * i32(b[4 * k]) + i32(a[4 * k + 1]) * i32(b[4 * k + 1])
        + i32(a[4 * k + 2]) * i32(b[4 * k + 2]) + i32(a[4 * k + 3]) * i32(b[4 * k + 3])
    )
  }
}
