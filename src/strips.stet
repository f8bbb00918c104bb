// Adds up the weights of the odd numbers in a strip of chains. Nearly all of the time that a large
// Bernoulli number takes is spent here.
//
// A strip is 64 halvings wide. Each of its rows is a word, whose bits say which of those 64 numbers
// are odd. Going up a row and right a column doubles a number's weight. So if bit k of each byte is
// taken from the row k above, the byte's value is the sum of eight weights, as a multiple of the
// first. A dot product of bytes then adds 512 numbers at once, from eight strips in eight lanes.
//
// The bits can also say which numbers are below their partners, where a partner is a fixed multiple
// of the number. Those are the borrows when the partners' word is taken from the numbers' own.
import cpu/simd512
import ./grids { Grid, Move, Moves, Tables, band_size, bands_for, max_bands, max_height, times }
import ./modular { Modulus, Word }
import ./rows { Moduli, lanes, repeated, row }

// Up to this prime, a weight fits in three signed bytes.
const max_narrow_prime = 2 * 0x7f_7f7f + 1

type Words = [u64; lanes]

// One total for each half of a word.
type Sums = [i32; 2 * lanes]

// The cases of a `grids.Rule`, as constants that each get a loop of their own.
type Kind = odd | below | twisted

// The rows and the tables for one prime. They're kept together so that the next can use them too.
pub type Strips {
  words: [[Words; band_size]; max_bands],
  partner_words: [[Words; band_size]; max_bands],
  pub tables: Tables,
}

pub inline fn Strips.new() -> Strips {
  Strips {
    words: [[[0; lanes]; band_size]; max_bands],
    partner_words: [[[0; lanes]; band_size]; max_bands],
    tables: Tables(),
  }
}

// Eight rectangles of one height. Each one's top left corner is 64 halvings after its move, and
// each is at most as wide as the first and at least as wide as the last.
pub data Pass { height: Size, moves: Moves, widths: [Int; lanes] } where height <= max_height

// Returns the sum of the weights of the numbers that count, with the rectangles moved by `start`.
pub fn Strips.sum(edit self, grid: Grid, pass: Pass, start: Move) -> Word {
  if grid.modulus.value <= max_narrow_prime {
    @sum_in<3>(grid, pass, start)
  } else {
    @sum_in<4>(grid, pass, start)
  }
}

// A weight has `places` digits.
simd fn Strips.sum_in<places>(edit self, grid: Grid, pass: Pass, start: Move) -> Word {
  simd512.enable()
  modulus = grid.modulus
  step = Step { negated_prime: -modulus.value, inverse: grid.inverse }
  numbers = times(pass.moves.numbers, start.number, modulus)
  start_rows(edit @words, @tables, pass.height, step.words(numbers))
  if grid.rule is :below(partner) | :twisted(partner, _) {
    start_rows(
      edit @partner_words,
      @tables,
      pass.height,
      step.words(times(numbers, partner, modulus)),
    )
  }

  match grid.rule {
    :odd => @across<places>(grid, step, pass, start.weight, :odd, excess: 0)
    :below(_) => @across<places>(grid, step, pass, start.weight, :below, excess: 0)
    :twisted(_, twist) => {
      excess = @excess(modulus, bands_for(pass.height), twist)
      @across<places>(grid, step, pass, start.weight, :twisted, excess)
    }
  }
}

// The word before a number is that number's share of the prime, in 64 bits. A multiple of it is a
// little less than the word before that multiple of the number, which is all that `next` needs.
inline fn start_rows(
  edit words: [[Words; band_size]; max_bands],
  tables: Tables,
  height: Size,
  firsts: Words,
) {
  require height <= max_height

  full = height / band_size
  for band in 0..full {
    for i in 0..band_size {
      words[band][i] = lanes_of(k => firsts[k] *% tables.starts[band][i])
    }
  }

  // The rows below the last are 0, and stay so.
  for i in 0..band_size {
    kept = u64.wrap((i - height % band_size) >> 63)
    words[full][i] = lanes_of(k => firsts[k] *% (tables.starts[full][i] & kept))
    words[min(full + 1, max_bands - 1)][i] = [0; lanes]
  }
}

// Adds up all of the strips, from left to right. `excess` is taken from each half of each word.
inline fn Strips.across<places>(
  edit self,
  grid: Grid,
  step: Step,
  pass: Pass,
  first_weight: Word,
  kind: Kind,
  excess: Word,
) -> Word {
  modulus = grid.modulus
  moduli = Moduli(repeated(F64(modulus.value)))
  bands = bands_for(pass.height)
  var totals = [repeated(0.0); 2], weight = first_weight
  for column in 0..pass.widths[0] by 64 {
    weight = modulus.multiply(weight, grid.word_ratio)
    values = if pass.widths[lanes - 1] - column >= 64 {
      @strip<places>(bands, step, kind, mask: none)
    } else {
      @strip<places>(bands, step, kind, lanes_of(k => low_bits(pass.widths[k] - column)))
    }

    for half in 0..2 {
      scaled = moduli.multiply(row(k => values[half][k] - F64(excess)), repeated(F64(weight)))
      totals[half] = rows.plus(totals[half], scaled)
    }
  }

  ratios = row(k => if k % 2 == 0 { 1.0 } else { F64(grid.half_ratio) })
  for half in 0..2 {
    scales = row(k => F64(pass.moves.weights[half * lanes / 2 + k / 2]))
    totals[half] = moduli.multiply(totals[half], moduli.multiply(scales, ratios))
  }

  total = rows.sum(rows.plus(totals[0], totals[1]))
  modulus.reduce(rows.to_int(total) + 2 * lanes * modulus.value)
}

inline fn low_bits(count: Int) -> u64 {
  if count >= 64 { u64.max_value() } else { (u64(1) << max(count, 0)) - 1 }
}

inline fn lanes_of(item: fn(Int) -> u64) -> Words {
  var words = [u64(0); lanes]
  for k in 0..lanes { words[k] = item(k) }
  words
}

type Step { negated_prime: Int, inverse: u64 }

// The 64 bits of -number/prime, modulo 2^64, say which of the 64 numbers from this one on are odd.
inline fn Step.words(self, numbers: [u32; lanes]) -> Words {
  lanes_of(k => u64(numbers[k]) *% (0 -% @inverse))
}

// The top of a word, times the prime, is just under the next number.
inline fn Step.next(self, words: Words) -> Words {
  lanes_of(k => u64.wrap((Int(words[k] >> 32) *% @negated_prime) >> 32) *% @inverse)
}

// With a twist t, the weight of a byte's bit k has a factor of t^k, which is 1, t or -1 - t. So the
// byte is x + t * y, where x and y both subtract the third kind of bit. They add its opposite
// instead, which makes each of them too large by `third_bits`.
const third_bits = 0b0010_0100
const third_mask: u64 = 0x2424_2424_2424_2424
const first_and_third_mask: u64 = 0x6d6d_6d6d_6d6d_6d6d
const second_and_third_mask: u64 = 0xb6b6_b6b6_b6b6_b6b6

inline fn Strips.excess(self, modulus: Modulus, bands: Size, twist: Word) -> Word {
  var total = u64(0)
  for weights in @tables.weights[..bands] {
    for weight in weights { total += weight }
  }

  modulus.multiply(modulus.reduce(Int(total) * third_bits), twist + 1)
}

// Moves each row on by a word, and returns the total for each half of a word.
inline fn Strips.strip<places>(
  edit self,
  bands: Size,
  step: Step,
  kind: Kind,
  mask: Words?,
) -> [rows.Row; 2] {
  require bands <= max_bands

  // There are two sets of sums, so that no product waits for the one before it.
  var sums = [[[i32(0); 2 * lanes]; places]; 2]
  var above = [u64(0); lanes], pairs_above = [above; 2], nibbles_above = [above; 4]
  for band in 0..bands {
    for i in 0..band_size {
      var bits = @next_bits(band, i, step, kind)
      if mask is some(columns) { bits = lanes_of(k => bits[k] & columns[k]) }

      pairs = mixed(bits, above, 0xaaaa_aaaa_aaaa_aaaa)
      nibbles = mixed(pairs, pairs_above[i % 2], 0xcccc_cccc_cccc_cccc)
      bytes = mixed(nibbles, nibbles_above[i % 4], 0xf0f0_f0f0_f0f0_f0f0)
      above = bits
      pairs_above[i % 2] = pairs
      nibbles_above[i % 4] = nibbles

      if kind is :twisted {
        x = lanes_of(k => (bytes[k] & first_and_third_mask) ^ third_mask)
        y = lanes_of(k => (bytes[k] & second_and_third_mask) ^ third_mask)
        for place in 0..places {
          add_products(edit sums[0][place], x, @tables.digits[band][4 * i + place])
          add_products(edit sums[1][place], y, @tables.twisted_digits[band][4 * i + place])
        }
      } else {
        for place in 0..places {
          add_products(edit sums[i % 2][place], bytes, @tables.digits[band][4 * i + place])
        }
      }
    }
  }

  var values = [repeated(0.0); 2]
  for place in reverse 0..places {
    var both = [i32(0); 2 * lanes]
    for k in 0..2 * lanes { both[k] = sums[0][place][k] + sums[1][place][k] }
    for half in 0..2 {
      values[half] = row(k => values[half][k].mul_add(256.0, F64(both[half * lanes + k])))
    }
  }

  values
}

// Moves one row on by a word, and returns which of its numbers count.
inline fn Strips.next_bits(edit self, band: Size, i: Size, step: Step, kind: Kind) -> Words {
  require band < max_bands, i < band_size

  before = @words[band][i]
  own = step.next(before)
  if kind is :odd {
    @words[band][i] = own
    return own
  }

  partner_before = @partner_words[band][i]
  partner = step.next(partner_before)
  difference = lanes_of(k => {
    if before[k] < partner_before[k] { own[k] -% partner[k] -% 1 } else { own[k] -% partner[k] }
  })

  @words[band][i] = own
  @partner_words[band][i] = partner
  lanes_of(k => own[k] ^ partner[k] ^ difference[k])
}

// Takes the bits of `b` where the mask is set, and those of `a` elsewhere.
inline fn mixed(a: Words, b: Words, mask: u64) -> Words {
  lanes_of(k => a[k] ^ ((a[k] ^ b[k]) & mask))
}

// This is one instruction. A row adds under 2^18, so the rows of a strip can't make a sum wrap.
inline fn add_products(edit sums: Sums, words: Words, digits: u32) {
  var a = [u8(0); 8 * lanes], b = [i8(0); 8 * lanes]
  for k in 0..8 * lanes { a[k] = u8.wrap(words[k / 8] >> (8 * (k % 8))) }
  for k in 0..8 * lanes { b[k] = i8.wrap(digits >> (8 * (k % 4))) }
  for k in 0..2 * lanes {
    sums[k] = sums[k] +% (
      i32(a[4 * k]) * i32(b[4 * k]) + i32(a[4 * k + 1]) * i32(b[4 * k + 1])
        + i32(a[4 * k + 2]) * i32(b[4 * k + 2]) + i32(a[4 * k + 3]) * i32(b[4 * k + 3])
    )
  }
}
