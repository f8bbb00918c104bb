fn places(length: Word, step: Word, layout: [Rectangle; 2]) -> List<Int> {
  var found = List<Int>(), start = 0
  for rectangle in layout {
    for _ in 0..rectangle.height {
      for column in 0..rectangle.width { found.push((start + column) % length) }
      start += step
    }
  }

  found.sorted()
}

test "every layout has each place once" {
  width_cost = each(0, 1, 5, 1_000)
  for length in 1..50 {
    for step in 0..length {
      layout = rectangles(length, step, part => part.height + width_cost * part.width)
      expect places(length, step, layout) == List.filled_by(length, place => place)
    }
  }
}

test "the cheapest layout is chosen" {
  expect rectangles(89, 55, part => part.height + part.width)
    == [Rectangle { height: 8, width: 8 }, Rectangle { height: 5, width: 5 }]
}
