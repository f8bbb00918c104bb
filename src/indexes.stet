// Which Bernoulli numbers and power sums can be asked for.

// B(100,000,000) takes about three quarters of the bits that the primes below 2^31 can supply.
pub const max_index = 100_000_000

pub type Index = Int where 0 <= it <= max_index

// These are the indexes that take any work. B(0) is 1, B(1) is -1/2, and the others are 0.
pub type EvenIndex = Int where 2 <= it <= max_index and it % 2 == 0

pub fn takes_work(index: Index) -> Bool { index > 0 and index % 2 == 0 }

// A formula's memory grows with the square of its exponent, and is about 7 GB for this one.
pub const max_exponent = 100_000

pub type Exponent = Int where 0 <= it <= max_exponent

// B(2) is positive, and the signs alternate from there.
pub fn is_negative(index: EvenIndex) -> Bool { index % 4 == 0 }
