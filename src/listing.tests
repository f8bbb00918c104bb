import ./plain
import ./primes

type Small = Int where 0 <= it <= 120

fn text_of(table: Table) -> Text {
  var lister = Lister(table), text = List<u8>()
  for row in 0..table.size() { lister.line(table.index(row)).append_to(edit text) }
  text.into_text() else panic("a table is ASCII")
}

fn plain_text(table: Table) -> Text {
  numbers = plain.numbers_up_to(table.last)
  var text = ""
  for index in table.first..=table.last by table.step {
    plain.Ratio { numerator, denominator } = numbers[index]
    text.add(match table.kind {
      :numbers(:fraction) if denominator.to_u64() != 1 => "{index} {numerator}/{denominator}\n"
      :numbers(_) => "{index} {numerator}\n"
      :denominators => "{index} {denominator}\n"
      :remainders(prime) => "{index} {plain_remainder(numbers[index], prime)}\n"
    })
  }

  text
}

// Tries each remainder in turn.
fn plain_remainder(number: plain.Ratio, prime: Size) -> Text {
  for remainder in 0..prime {
    if number.has_remainder(remainder, prime) { return "{remainder}" }
  }

  "undefined"
}

fn single_remainders(table: Table, prime: UserPrime) -> Text {
  var text = List<u8>()
  for index in table.first..=table.last by table.step {
    text.extend(concat(["{index} ", remainders_for_mod.line(remainders_for_mod.of(index, prime))]))
  }

  text.into_text() else panic("a table is ASCII")
}

// Returns the groups that a table is cut into, with each number that's found by itself as a group
// of one.
fn groups_of(table: Table) -> List<List<Int>> {
  var found = List<List<Int>>(), done = 0
  for index in table.first..=table.last by table.step {
    if index <= done or index % 2 == 1 { continue }
    members: List<Int> =
      members_from(table, Evens(table, index))?.map(member => Int(member)) else [index]
    done = members[members.size - 1]
    found.push(members)
  }

  found
}

test "any table is that of the plain method" (a: Small, b: Small, stride: u8) {
  kind: Kind = each(:numbers(:fraction), :numbers(:numerator), :denominators)
  table = Table { first: min(a, b), last: max(a, b), step: 1 + stride % 6, kind }
  expect text_of(table) == plain_text(table)
}

test "so is a table that has several groups" {
  form = each(Form.all)
  table = Table { first: each(0, 1), last: 300, step: each(1, 3), kind: :numbers(form) }
  expect groups_of(table).count(members => members.size > 1) >= 2
  expect text_of(table) == plain_text(table)
}

test "so is any table of remainders" (a: Small, b: Small, stride: u8, place: u8) {
  candidates = [2] + primes.odd_primes_between(3, 200)
  prime = candidates[place % candidates.size]
  table = Table {
    first: min(a, b),
    last: max(a, b),
    step: 1 + stride % 6,
    kind: :remainders(prime),
  }

  expect text_of(table) == plain_text(table)
}

test "remainders that are found in several batches are those of single numbers" {
  (first, step) = (each(0, 99_000_001), each(1, 2, 7))
  table = Table {
    first,
    last: first + 2 * step * short_lines_at_once + 50,
    step,
    kind: :remainders(37),
  }

  expect text_of(table) == single_remainders(table, 37)
}

test "so are those on both sides of where the recurrence has to stop" {
  (first, step, prime) = (each(0, 1, 100), each(1, 2, 3), each(5, 211, 223))
  table = Table { first, last: 500, step, kind: :remainders(prime) }
  expect for_recurrence(Evens(Table { ..table, first: 2, step: 1 }, 2), prime)?.last() == prime - 3
  expect text_of(table) == single_remainders(table, prime)
}

test "the recurrence is only used where it's quick, and quicker than the congruence" {
  prime = 99_999_989
  (first, last, step, end) = each(
    (2, 10_000, 4, some(9_998)),
    (90_000, 100_000_000, 1, some(100_000)),
    (10, 100_000_000, 99_999_988, some(10)),
    (99_990, 100_000, 1, none),
    (100_002, 200_000, 1, none),
  )

  expect for_recurrence(Evens(Table { first, last, step }, first), prime)?.last() == end
}

test "a group that's joined in several pieces has the lines of single numbers" {
  table = Table { first: 600, last: 1_201 }
  expect groups_of(table).any(members => members.size > numbers_at_once)

  var expected = List<u8>()
  for index in 600..=1_201 {
    expected.extend(concat(["{index} ", bernoulli.number(index).line()]))
  }

  expect text_of(table).bytes == expected
}

test "a line is right even if it's asked for out of order" (asked: List<Small>) {
  table = Table { first: 0, last: 120 }
  expected = plain_text(table)
  var lister = Lister(table)
  for index in asked {
    var text = List<u8>()
    lister.line(index).append_to(edit text)
    expect text == "{expected.lines()[index]}\n".bytes
  }
}

test "a long table has few groups, and each fits in memory" {
  found = groups_of(Table { first: 0, last: each(10_000, 65_537, 100_000) })
  expect found.size < 32
  expect found.all(members => members.size * members[members.size - 1] <= max_area)
}

test "short, sparse and large tables are worked out a number at a time" {
  (first, last, step) = each((99_990, 100_000, 1), (0, 100_000, 20_000), (1_000_000, 1_010_000, 1))
  expect groups_of(Table { first, last, step }).all(members => members.size == 1)
}

test "a table's first lines don't wait for a group" {
  found = groups_of(Table { first: 90_000, last: 100_000 })
  expect found[..8].all(members => members.size == 1) and found[8].size > 1
}
