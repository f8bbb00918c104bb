fn Evens.list(self) -> List<Int> { List.filled_by(@size(), i => Int(@at(i))) }

test "they're a table's even indexes, cut anywhere" (half: u8, more: u8, stride: u8, cut: u8) {
  first = 2 * Int(half) + 2
  table = Table { first, last: first + more, step: 1 + stride % 12 }
  expected = List.filled_by(table.size(), row => Int(table.index(row))).filter(n => n % 2 == 0)

  evens = Evens(table, first)
  expect evens.list() == expected and evens.last() == expected.last()
  expect evens.first_items(Int(cut) + 1).list() == expected.first_items(Int(cut) + 1)
  expect (evens.up_to(2 * Int(cut))?.list() else []) == expected.filter(n => n <= 2 * Int(cut))
}
