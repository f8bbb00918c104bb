// Proth's theorem, for the numbers that this program tries.
//
// If root^half is -1 modulo some odd number, for a half that's a power of 2, then the first
// 2 * half powers of the root are all different modulo that number. So the number is at least that
// large. That goes for each divisor of a candidate, and no two such numbers multiply to it.
part of proth

proof fn proths_theorem(number: Int) {
  require 2 <= number < 1 << 49, number % (1 << twos) == 1
  claim if Int(3).power(number / 2) % number == number - 1 { primes.prime(number) }

  if Int(3).power(number / 2) % number == number - 1 {
    root = Int(3).power(number >> twos)
    power_of_power(3, number >> twos, 1 << (twos - 1))
    prove every divisor in 2..number { number % divisor != 0 } by {
      if number % divisor == 0 {
        divisors_are_large(number, root, twos - 1, divisor, number / divisor)
        divisors_are_large(number, root, twos - 1, number / divisor, divisor)
      }
    }
  }
}

proof fn divisors_are_large(number: Int, root: Int, bits: Int, divisor: Int, partner: Int) {
  require root >= 0,
    bits >= 0,
    divisor >= 2,
    partner >= 1,
    number == divisor * partner,
    number % 2 == 1
  require (root.power(1 << bits) + 1) % number == 0
  claim divisor >= 2 * (1 << bits)

  order = 2 * (1 << bits)
  prove every j in 0..order {
    every i in 0..j { root.power(i) % divisor != root.power(j) % divisor }
  } by {
    powers_differ(root, bits, divisor, i, j)
  }

  pigeonhole_in_range(
    range_list(0, order).map(i => root.power(i) % divisor),
    rest => rest,
    0,
    divisor,
  )
}

proof fn powers_differ(root: Int, bits: Int, modulus: Int, i: Int, j: Int) {
  require root >= 0, bits >= 0, modulus > 2, (root.power(1 << bits) + 1) % modulus == 0
  require 0 <= i < j < 2 * (1 << bits)
  claim root.power(i) % modulus != root.power(j) % modulus

  // Multiplying both by this makes the second one 1.
  rest = 2 * (1 << bits) - j
  power_of_sum(root, i, rest)
  power_of_sum(root, j, rest)
  power_of_power(root, 1 << bits, 2)
  powers_of_minus_one(root.power(1 << bits), 2, modulus)
  no_smaller_order(root, bits, modulus, i + rest)
  same_products(root.power(i), root.power(j), root.power(rest), modulus)
}

proof fn same_products(a: Int, b: Int, factor: Int, modulus: Int) {
  require a >= 0, b >= 0, factor >= 0, modulus > 0
  claim if a % modulus == b % modulus { a * factor % modulus == b * factor % modulus }
}

proof fn no_smaller_order(root: Int, bits: Int, modulus: Int, exponent: Int) {
  require root >= 0, bits >= 0, modulus > 2, (root.power(1 << bits) + 1) % modulus == 0
  require 0 < exponent < 2 * (1 << bits)
  claim root.power(exponent) % modulus != 1
  decreases bits

  if exponent % 2 == 0 {
    power_of_power(root, 2, 1 << (bits - 1))
    no_smaller_order(root.power(2), bits - 1, modulus, exponent / 2)
  } else {
    // One number is a power of this one.
    power_of_power(root, exponent, 1 << bits)

    // The same number is an odd power of -1.
    power_of_power(root, 1 << bits, exponent)
    powers_of_minus_one(root.power(1 << bits), exponent, modulus)
    power_of_remainder(root.power(exponent), 1 << bits, modulus)
    powers_of_one(1 << bits)
  }
}

proof fn powers_of_minus_one(base: Int, exponent: Int, modulus: Int) {
  require base >= 0, exponent >= 0, modulus > 2, (base + 1) % modulus == 0
  claim base.power(exponent) % modulus == if exponent % 2 == 0 { 1 } else { modulus - 1 }

  if exponent > 0 { powers_of_minus_one(base, exponent - 1, modulus) }
}

proof fn powers_of_one(exponent: Int) {
  claim Int(1).power(exponent) == 1

  if exponent > 0 { powers_of_one(exponent - 1) }
}
