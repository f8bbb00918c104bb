// Which Bernoulli numbers and power sums can be asked for.

// B(100,000,000) takes about three quarters of the bits that the primes below 2^31 can supply.
pub const max_index = 100_000_000

pub type Index = Int where 0 <= it <= max_index

// These are the indexes that take any work. B(0) is 1, B(1) is -1/2, and the others are 0.
pub type EvenIndex = Int where 2 <= it <= max_index and it % 2 == 0

pub fn takes_work(index: Index) -> Bool { index > 0 and index % 2 == 0 }

// B(2) is positive, and the signs alternate from there.
pub fn is_negative(index: EvenIndex) -> Bool { index % 4 == 0 }

// A formula's memory grows with the square of its exponent, and is about 7 GB for this one.
pub const max_exponent = 100_000

pub type Exponent = Int where 0 <= it <= max_exponent

// A total has about K times as many digits as N. With this many, it takes up to about 9 GB.
pub const max_total_digits = 1_000_000_000

// A sum's N is read as text, since the command line's own reader of a Nat stops at 5,000 digits.
pub type Digits = Text
  where it.size > 0 and it.bytes.all(byte => byte.is_digit()), "expected a whole number, 0 or more"

// Whether a sum's total is within the limit on its length. A sum with no N has no total to refuse.
pub fn total_is_short_enough(exponent: Exponent, last: Digits?) -> Bool {
  // Just the totals above the limit are refused, however many zeros N starts with.
  claim result == total_is_within_limit(exponent, last)

  text = last else return true
  zeros = text.bytes.skip(0, "0")
  proof zeros_do_not_count(text, zeros)
  proof one_decimal(text.bytes[zeros..])
  i128(exponent) * (text.size - zeros) <= max_total_digits
}

pub spec fn total_is_within_limit(exponent: Int, last: Digits?) -> Bool {
  text = last else return true
  exponent * decimal(value_of_digits(text, 10)).size <= 1_000_000_000
}

proof fn zeros_do_not_count(text: [u8], zeros: Int) {
  require 0 <= zeros <= text.size, every i in 0..zeros { text[i] == '0' }
  claim value_of_digits(text, 10) == value_of_digits(text[zeros..], 10)

  if text.size > 0 {
    zeros_do_not_count(text[..text.size - 1], min(zeros, text.size - 1))
  }
}
