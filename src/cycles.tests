import ./modular { Modulus }

// 8,191 and 43,691 have many short cycles.
test "the cycles visit each class once" {
  class_size = each(2, 6)
  tried = (primes.odd_primes_between(3, 700) + [8_191, 43_691]).filter(p => p % class_size == 1)
  for i, cycles in find(tried.map(prime => u32(prime)), tried.map(_ => u32(class_size))) {
    prime = tried[i]
    modulus = Modulus(prime)
    if class_size == 6 { expect modulus.power(cycles.generator, (prime - 1) / 3) > 1 }
    expect cycles.length * cycles.count * class_size == prime - 1
    expect modulus.power(2, cycles.length * class_size) == 1

    var seen = Set<Word>()
    for cycle in 0..cycles.count {
      var number = modulus.power(cycles.generator, cycle)
      for _ in 0..cycles.length {
        seen.add(modulus.power(number, class_size))
        number = modulus.multiply(number, 2)
      }
    }

    expect seen.size * class_size == prime - 1
  }
}
