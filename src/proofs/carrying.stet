// How the value of some limbs follows from that of their parts.
part of carrying

pub proof fn value_of_joined(low: [Int], high: [Int]) {
  claim value_of(low + high) == value_of(low) + place(low.size) * value_of(high)

  if low.size > 0 { value_of_joined(low[1..], high) }
}

pub proof fn places_multiply(a: Int, b: Int) {
  require a >= 0, b >= 0
  claim place(a + b) == place(a) * place(b)

  if a > 0 { places_multiply(a - 1, b) }
}

pub proof fn zeros_add_nothing(limbs: [Int], padded: [Int]) {
  require limbs.is_prefix_of(padded), every i in limbs.size..padded.size { padded[i] == 0 }
  claim value_of(padded) == value_of(limbs)
  decreases padded.size

  if padded.size > limbs.size { zeros_add_nothing(limbs, padded[..padded.size - 1]) }
}

proof fn value_of_sums(a: [Int], b: [Int], sums: [Int]) {
  require a.size == sums.size, b.size == sums.size, every i, sum in sums { sum == a[i] + b[i] }
  claim value_of(sums) == value_of(a) + value_of(b)

  if sums.size > 0 { value_of_sums(a[1..], b[1..], sums[1..]) }
}

proof fn value_of_changed(before: [Int], after: [Int], from: Int, to: Int) {
  require 0 <= from <= to <= before.size, after.size == before.size
  require after[..from] == before[..from], after[to..] == before[to..]
  claim value_of(after) - value_of(before)
    == place(from) * (value_of(after[from..to]) - value_of(before[from..to]))

  value_of_joined(before[..from], before[from..])
  value_of_joined(before[from..to], before[to..])
  value_of_joined(after[from..to], after[to..])
}

proof fn carries_keep_value(before: [Int], after: [Int], carries: [Int], first: Int) {
  require before.size > 0, after.size == before.size, carries.size == before.size
  require every k, limb in after {
    limb == before[k] - carries[k] * base + if k == 0 { first } else { carries[k - 1] }
  }

  claim value_of(after) + place(after.size) * carries[after.size - 1] == value_of(before) + first

  if after.size > 1 {
    carries_keep_value(before[1..], after[1..], carries[1..], carries[0])
  }
}
