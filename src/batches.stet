// Numerators are joined and checked in batches, with one in each lane.
import ./rows { lanes }

// Returns the items of these batches, which are full but for the last. `flatten` would copy them,
// and they may take gigabytes.
pub fn items_of<T>(take batches: List<List<T>>, count: Size) -> List<T> {
  proved require batches.size == count.ceil_div(lanes)
  proved require every at, batch in batches { batch.size == min(lanes, count - at * lanes) }
  claim result.size == count
  claim every i, item in result { identical(item, (old batches)[i / lanes][i % lanes]) }

  var all = List<T>()
  all.reserve_exact(count)
  for at, batch in take batches {
    invariant all.size == min(at * lanes, count)

    all.append(batch)
  }

  all
}

expect items_of<Int>([[1, 2, 3, 4, 5, 6, 7, 8], [9]], 9) == [1, 2, 3, 4, 5, 6, 7, 8, 9]
expect items_of<Int>([], 0) == []
