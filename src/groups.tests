import ./plain

fn evens(first: Int, last: Int, step: Int) -> List<Member> {
  List.filled_by((last - first) / step + 1, i => Member(first + i * step))
}

test "a group's numbers are those of the plain method" {
  numbers = plain.numbers_up_to(300)
  for members in [evens(2, 2, 2), evens(2, 6, 2), evens(2, 300, 2), evens(32, 300, 36)] {
    found = Group(members).numbers(0, members.size)
    expect found.map(number => (plain.value_of(number.numerator.limbs), number.denominator))
      == members.map(index => (numbers[index].numerator, numbers[index].denominator))
  }
}

test "the numbers may start and end at any member" {
  group = Group(evens(100, 136, 2))
  expected = group.members.map(index => bernoulli.number(index).line())
  for from in 0..=expected.size {
    for to in from..=expected.size {
      expect group.numbers(from, to).map(number => number.line()) == expected[from..to]
    }
  }
}

// The denominator of B(720) has 67 bits, and that of B(722) is 6.
test "the primes are enough for a numerator that's longer than the last one" {
  expect Group([720, 722]).numbers(0, 1)[0].line() == bernoulli.number(720).line()
}

test "one wrong remainder stops the numbers, and the failure names its index" {
  var group = Group(evens(200, 240, 2))
  (member, prime) = (each(0, 7, 8, 20), each(0, group.forest.primes.size - 1))
  group.remainders[prime / lanes][member][prime % lanes] += 1.0
  expect group.numbers(0, 21) fails FailedCheck(check) and check.index == 200 + 2 * member
  expect group.numbers(0, member).size == member
}

// A spare that took its remainder from the same series would let these pass.
test "the spare catches a sign that's wrong for every prime" {
  var group = Group(evens(200, 240, 2))
  member = each(0, 1)
  for edit list in group.remainders { list[member] = rows.minus(repeated(0.0), list[member]) }
  expect group.numbers(0, 21) fails FailedCheck(check) and check.index == 200 + 2 * member
}

test "the largest group has fewer primes than the scripts try in joins and series" {
  bits = bound.shared_bits(max_member, evens(2, max_member, 2).map(denominators.denominator))
  expect selection.select_wide([bits], batch_joining.leaf_size).primes.size < 32_768
}
