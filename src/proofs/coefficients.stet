// Why the bits that are asked for are enough, and why more are too.
part of coefficients

spec fn bits_in(factors: [Factor]) -> Int { factors.sum(factor => factor.bit_width()) }

proof fn product_fits_its_bits(factors: [Factor]) {
  claim bits_in(factors) >= 0 and product(factors) <= 1 << bits_in(factors)

  if factors.last() is some(last) {
    earlier = factors[..factors.size - 1]
    product_fits_its_bits(earlier)
    prove bits_in(factors) == bits_in(earlier) + last.bit_width()
    shift_of_sum(bits_in(earlier), last.bit_width())
  }
}

proof fn bits_add_up(k: Int, j: Int, bits: Int, factors: [Factor], total: Int) {
  require bits >= 0,
    bound.covers_coefficient(1 << bits, k, j, 1),
    total >= bits + bits_in(factors) + 2
  claim total >= 0 and bound.covers_coefficient(1 << total, k, j, 4 * product(factors))

  product_fits_its_bits(factors)
  shift_of_sum(bits, total - bits)
  shift_of_sum(bits_in(factors), total - bits - bits_in(factors))
  prove 1 << (total - bits - bits_in(factors)) >= 4
  bound.covers_in_proportion(1 << bits, k, j, 4 * product(factors), 1 << total)
}

proof fn more_primes_are_more(primes: [WidePrime], few: Int, many: Int) {
  require 0 <= few <= many <= primes.size
  claim product(primes[..few]) <= product(primes[..many])

  if few < many { more_primes_are_more(primes, few, many - 1) }
}

proof fn more_is_enough(number: Int, more: Int, k: Int, batch: Int) {
  require number <= more, is_enough(number, k, batch)
  claim is_enough(more, k, batch)
}
