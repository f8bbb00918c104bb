// Limbs in base 10,000, and carrying between them.
//
// A limb may be negative, and a little over half of the base. So a carry never has to travel far,
// and many limbs can be carried at once.
part proofs/carrying

import cpu/simd512
import ./rows { Row, lanes, repeated, rounded_product, row }

pub const base = 10_000

// A limb is always in range. That's checked when it's printed.
pub type Limb = i16

pub inline fn is_in_range(limb: i32) -> Bool { -5_100 <= limb <= 5_100 }

pub spec fn value_of(limbs: [Int]) -> Int {
  if limbs.size == 0 { 0 } else { limbs[0] + base * value_of(limbs[1..]) }
}

// What a 1 is worth in this limb.
pub spec fn place(at: Int) -> Int {
  claim result >= 1

  if at <= 0 { 1 } else { base * place(at - 1) }
}

// Returns the nearest multiple of the base, divided by the base, and what's left over.
inline fn split(numbers: Row) -> (Row, Row) {
  carries = row(k => rounded_product(numbers[k], 1.0 / F64(base)))
  (carries, row(k => carries[k].mul_add(-F64(base), numbers[k])))
}

// Each number has to be whole. One that gets clamped is too large for a limb, so it panics too.
pub inline fn to_limbs(numbers: Row) -> [Limb; lanes] {
  var limbs = [Limb(0); lanes]
  for k in 0..lanes {
    limbs[k] = Limb(numbers[k].to_int_clamped(-(1 << 30), 1 << 30))
  }

  limbs
}

// Turns a stream of whole numbers, of up to 9 * 10^13, into limbs. Three rounds are enough for
// that.
pub type Carrier { carries: [Row; 3] }

pub inline fn Carrier.new() -> Carrier { Carrier { carries: [repeated(0.0); 3] } }

// Takes eight numbers in a row.
pub inline fn Carrier.next(edit self, numbers: Row) -> [Limb; lanes] {
  var rest = numbers
  for round in 0..3 {
    (carries, kept) = split(rest)
    earlier = @carries[round]
    moved = row(k => if k == 0 { earlier[lanes - 1] } else { carries[k - 1] })
    rest = row(k => kept[k] + moved[k])
    @carries[round] = carries
  }

  to_limbs(rest)
}

// Turns a stream of whole numbers of up to 10^15 into limbs, with a separate number in each lane.
// Rounding each carry from a running total that isn't rounded leaves less to wait for.
pub type LaneCarrier { total: Row, carries: Row }

pub inline fn LaneCarrier.new() -> LaneCarrier {
  LaneCarrier { total: repeated(0.0), carries: repeated(0.0) }
}

pub inline fn LaneCarrier.next(edit self, numbers: Row) -> Row {
  @total = row(k => @total[k].mul_add(1.0 / F64(base), numbers[k]))
  carries = row(k => rounded_product(@total[k], 1.0 / F64(base)))
  limbs = row(k => carries[k].mul_add(-F64(base), numbers[k]) + @carries[k])
  @carries = carries
  limbs
}

const block_size = 32

// Returns `low + high * base^shift`.
pub simd fn shifted_sum(take low: List<Limb>, high: [Limb], shift: Size) -> List<Limb> {
  claim value_of(result) == value_of(old low) + place(shift) * value_of(high)

  simd512.enable()
  var limbs = low
  size = (max(limbs.size, shift + high.size) + 1).round_up(block_size)
  limbs.reserve_exact(size - limbs.size)
  limbs.grow_to(size, 0)

  proof zeros_add_nothing(old low, limbs)
  spec padded = limbs
  add_each(edit limbs[shift..][..high.size], high)
  proof value_of_changed(padded, limbs, shift, shift + high.size)

  spec total = value_of(limbs)

  var earlier = [Limb(0); block_size]
  for block in shift / block_size..size / block_size {
    invariant limbs.size == size
      and value_of(limbs) + place(block * block_size) * earlier[block_size - 1] == total
    invariant if block * block_size < size {
      limbs[size - 1] == 0
    } else {
      earlier[block_size - 1] == 0
    }

    at = block * block_size
    spec before = limbs
    earlier = carry_block(edit limbs[at..][..block_size], earlier)
    proof value_of_changed(before, limbs, at, at + block_size)
    proof places_multiply(at, block_size)
  }

  trim(edit limbs)
  limbs
}

inline fn add_each(edit limbs: [Limb], others: [Limb]) {
  require limbs.size == others.size
  claim value_of(limbs) == value_of(old limbs) + value_of(others)

  for i in 0..others.size { limbs[i] = limbs[i] + others[i] }
  proof value_of_sums(old limbs, others, limbs)
}

// Moves each limb's carry up by one place, and returns the carries. The first limb gets the last of
// the `earlier` ones.
inline fn carry_block(edit block: [Limb], earlier: [Limb; block_size]) -> [Limb; block_size] {
  require block.size == block_size
  claim value_of(block) + place(block_size) * result[block_size - 1]
    == value_of(old block) + earlier[block_size - 1]
  claim if (old block)[block_size - 1] == 0 { result[block_size - 1] == 0 }

  var carries = [Limb(0); block_size], moved = [Limb(0); block_size]
  for k in 0..block_size {
    carries[k] = if block[k] > base / 2 { 1 } else if block[k] < -base / 2 { -1 } else { 0 }
  }

  for k in 0..block_size {
    moved[k] = if k == 0 { earlier[block_size - 1] } else { carries[k - 1] }
  }

  for k in 0..block_size { block[k] = block[k] - carries[k] * base + moved[k] }
  proof carries_keep_value(old block, block, carries, earlier[block_size - 1])
  carries
}

// Removes the zeros at the top.
pub fn trim(edit limbs: List<Limb>) {
  claim value_of(limbs) == value_of(old limbs)

  while limbs.last() == 0 {
    proof value_of_joined(limbs[..limbs.size - 1], [0])
    limbs.pop()
  }
}
