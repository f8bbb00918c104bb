// Which Bernoulli numbers can be asked for.

// B(100,000,000) takes about three quarters of the bits that the primes below 2^31 can supply.
pub const max_index = 100_000_000

pub type Index = Int where 0 <= it <= max_index

// These are the indexes that take any work. B(0) is 1, B(1) is -1/2, and the others are 0.
pub type EvenIndex = Int where 2 <= it <= max_index and it % 2 == 0

// B(2) is positive, and the signs alternate from there.
pub fn is_negative(index: EvenIndex) -> Bool { index % 4 == 0 }
