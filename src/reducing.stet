// The remainder of a long number. The spare primes' checks rest on this, so it uses no floats.
//
// A block of limbs has the same remainder as the sum of each limb times its place's remainder.
import cpu/simd512
import ./carrying { Limb, base, place, value_of, value_of_joined }
import ./wholes { Whole }
import ./wide { Modulus, Remainder }

const block_size = 256

// A place's remainder is kept in two halves, so that a block's products add up without overflow.
const half_limit = 1 << 25
type Half = i32 where 0 <= it < half_limit

// The places' remainders for one modulus. `leap` is the remainder of the place after a block.
pub type Reducer {
  pub readonly modulus: Modulus,
  lows: [Half; block_size],
  highs: [Half; block_size],
  leap: Remainder,
}
  claim every i in 0..block_size { @lows[i] + @highs[i] * half_limit == place(i) % @modulus }
  claim @leap == place(block_size) % @modulus

pub fn Reducer.new(modulus: Modulus) -> Reducer {
  claim result.modulus == modulus

  var lows = [Half(0); block_size], highs = [Half(0); block_size], weight: Remainder = 1
  for at in 0..block_size {
    invariant weight == place(at) % modulus

    (lows[at], highs[at]) = (Half(weight % half_limit), Half(weight / half_limit))
    weight = wide.multiply(weight, base, modulus)
  }

  Reducer { modulus, lows, highs, leap: weight }
}

pub simd fn Reducer.remainder(self, number: Whole) -> Remainder {
  claim result == number.value().floor_mod(@modulus)

  simd512.enable()
  var at = number.size().round_down(block_size)
  var rest = wide.reduce(@block_sum(number.limbs[at..]), @modulus)
  while at > 0 {
    invariant 0 <= at <= number.size() and at % block_size == 0
    invariant rest == value_of(number.limbs[at..]).floor_mod(@modulus)

    at -= block_size
    block = number.limbs[at..][..block_size]
    sum = @block_sum(block)
    spec above = number.limbs[at + block_size..]
    prove block + above == number.limbs[at..]
    proof value_of_joined(block, above)
    proof wide.same_sums(sum, value_of(block), rest, place(block_size), @modulus)
    proof wide.same_sums(
      value_of(block),
      value_of(block),
      place(block_size),
      value_of(above),
      @modulus,
    )
    rest = wide.reduce(i128(rest) * @leap + sum, @modulus)
  }

  rest
}

inline fn Reducer.block_sum(self, block: [Limb]) -> i128 {
  require block.size <= block_size
  claim result.floor_mod(@modulus) == value_of(block).floor_mod(@modulus)

  var low = 0, high = 0
  for i, limb in block {
    // Each product has at most 40 bits, so neither sum can overflow.
    invariant -i * (1 << 40) <= low <= i * (1 << 40) and -i * (1 << 40) <= high <= i * (1 << 40)
    invariant (low + high * half_limit).floor_mod(@modulus)
      == value_of(block[..i]).floor_mod(@modulus)

    proof value_of_joined(block[..i], [limb])
    low += Int(limb) * Int(@lows[i])
    high += Int(limb) * Int(@highs[i])
  }

  i128(high) * half_limit + low
}
