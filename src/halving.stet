// Adds up signed powers along a chain of halvings modulo an odd number. That serves the spare,
// and the primes that have no grid.
//
// The chain from y is y, y/2, y/4 and so on. Each number in it contributes its power, with a plus
// if the number is odd and a minus if it's even. Two facts make that cheap:
// - Each power is the next one times `ratio`, which is 2^exponent. So Horner's rule adds them up,
//   and only the number at the end of the chain has to be raised to a power.
// - The 32 bits of `y * (-1/modulus)` modulo 2^32 say which of the chain's next 32 numbers are odd.
//   So one multiplication gives a word of signs, and eight small tables give what they add.
//
// A long chain is cut into 32 equal stretches, which are followed side by side in vector lanes.
import big/limbs
import ./modular { Modulus, Word }

const word_bits = 32
const nibbles = word_bits / 4

// Two rows of lanes keep the processor busy while either one waits for a multiplication.
const rows = 2
const row_size = 16
const lane_count = rows * row_size

// With fewer words than this for each lane, setting the lanes up costs more than it saves.
const min_words_per_lane = 4

// A lane's total is below twice the modulus before a word's eight table entries are added to it.
// Up to this modulus, it then still fits in 32 bits.
const max_narrow_modulus = (1 << 32) / (2 + nibbles)

type Lanes = [[u32; row_size]; rows]

// For each nibble of a word of signs, what each of its 16 values adds to the total.
type Tables = [[u32; 16]; nibbles]

// All that the chains for one modulus and one exponent have in common.
pub type Chains {
  modulus: Modulus,
  exponent: Size,
  ratio: Word,
  word_ratio: Word,      // ratio^32
  negated_inverse: u32,  // -1/modulus, modulo 2^32
  tables: Tables,
}

// A place in a chain. The sum of the numbers before it is `total * number^exponent`.
type Place { number: Word, total: Word }

pub fn Chains.new(modulus: Modulus, exponent: Size) -> Chains {
  require modulus.value % 2 == 1

  ratio = modulus.power(2, exponent)

  // Bit i of a word of signs has the weight ratio^(32 - i).
  var weights: [Word; word_bits] = [0; word_bits], weight: Word = 1
  for bit in reverse 0..word_bits {
    weight = modulus.multiply(weight, ratio)
    weights[bit] = weight
  }

  var tables = [[u32(0); 16]; nibbles]
  for nibble in 0..nibbles {
    tables[nibble] = signed_sums(modulus, weights[4 * nibble..][..4])
  }

  negated_inverse = u32.wrap(limbs.montgomery_inverse(u64(modulus.value)))
  Chains { modulus, exponent, ratio, word_ratio: weights[0], negated_inverse, tables }
}

// Item i of the result adds the weights whose bits are set in i, and subtracts the others.
fn signed_sums(modulus: Modulus, weights: [Word]) -> [u32; 16] {
  require weights.size == 4

  var sums = [u32(0); 16]
  sums[0] = u32(modulus.negate(modulus.reduce(weights.sum())))
  for bit, weight in weights {
    twice = modulus.add(weight, weight)
    for i in 0..1 << bit { sums[(1 << bit) + i] = u32(modulus.add(sums[i], twice)) }
  }

  sums
}

// Returns the sum of the signed powers of the first `length` numbers in the chain from `start`.
pub fn Chains.sum(self, start: Word, length: Size) -> Word {
  require 0 < start < @modulus.value

  var place = Place { number: start, total: 0 }, words_left = length / word_bits
  if words_left >= lane_count * min_words_per_lane {
    place = @after_lanes(start, words_left / lane_count)
    words_left %= lane_count
  }

  for _ in 0..words_left { place = @after_word(place) }
  for _ in 0..length % word_bits { place = @after_halving(place) }

  @modulus.multiply(place.total, @modulus.power(place.number, @exponent))
}

fn Chains.after_halving(self, place: Place) -> Place {
  parity = place.number % 2
  sign = if parity == 1 { 1 } else { @modulus.value - 1 }
  Place {
    number: (place.number + parity * @modulus.value) / 2,
    total: @modulus.reduce((place.total + sign) * @ratio),
  }
}

// Has the same effect as 32 calls of `after_halving`.
fn Chains.after_word(self, place: Place) -> Place {
  signs = u32(place.number) *% @negated_inverse
  var total = place.total * @word_ratio
  for nibble in 0..nibbles { total += @tables[nibble][(signs >> (4 * nibble)) & 15] }

  Place {
    number: (place.number + Int(signs) * @modulus.value) >> word_bits,
    total: @modulus.reduce(total),
  }
}

// Returns the place that's `words_per_lane * lane_count` words along the chain from `start`.
fn Chains.after_lanes(self, start: Word, words_per_lane: Size) -> Place {
  half = @modulus.value / 2 + 1
  leap = @modulus.power(half, word_bits * words_per_lane)
  var numbers = [[u32(0); row_size]; rows], number = start
  for lane in 0..lane_count {
    numbers[lane / row_size][lane % row_size] = u32(number)
    number = @modulus.multiply(number, leap)
  }

  totals = if @modulus.value <= max_narrow_modulus {
    @unreduced_totals(numbers, words_per_lane)
  } else {
    @reduced_totals(numbers, words_per_lane)
  }

  lane_ratio = @modulus.power(@word_ratio, words_per_lane)
  var total: Word = 0
  for row in totals {
    for lane_total in row { total = @modulus.reduce(total * lane_ratio + lane_total) }
  }

  Place { number, total }
}

simd fn Chains.unreduced_totals(self, starts: Lanes, words: Size) -> Lanes {
  @lane_totals(starts, words, reduces_each_sum: false)
}

simd fn Chains.reduced_totals(self, starts: Lanes, words: Size) -> Lanes {
  @lane_totals(starts, words, reduces_each_sum: true)
}

// Does what `words` calls of `after_word` would in each lane, but may leave the totals unreduced.
inline fn Chains.lane_totals(self, starts: Lanes, words: Size, reduces_each_sum: Bool) -> Lanes {
  modulus = u32(@modulus.value)
  ratio = u32(@word_ratio)
  scaled_ratio = u32((@word_ratio << 32) / @modulus.value)

  var numbers = starts, totals = [[u32(0); row_size]; rows]
  for _ in 0..words {
    for row in 0..rows {
      var signs = [u32(0); row_size], total = totals[row]
      for k in 0..row_size { signs[k] = numbers[row][k] *% @negated_inverse }

      // The product's low half and the old number add up to exactly 2^32, which carries a 1.
      for k in 0..row_size { numbers[row][k] = high_half(signs[k], modulus) +% 1 }

      // This is Shoup's multiplication. Both products wrap, but they differ by under 2 * modulus.
      for k in 0..row_size {
        total[k] = total[k] *% ratio -% high_half(total[k], scaled_ratio) *% modulus
      }

      for nibble in 0..nibbles {
        if reduces_each_sum {
          for k in 0..row_size { total[k] = min(total[k], total[k] -% modulus) }
        }

        // These sums can't wrap, as `max_narrow_modulus` explains. A guard would cost too much.
        sums = @tables[nibble]
        for k in 0..row_size { total[k] = total[k] +% sums[(signs[k] >> (4 * nibble)) & 15] }
      }

      totals[row] = total
    }
  }

  totals
}

inline fn high_half(a: u32, b: u32) -> u32 { u32((u64(a) * u64(b)) >> 32) }
