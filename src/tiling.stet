// Lays out a cycle of halvings as two rectangles.
//
// The places in a cycle are numbered modulo its length. Row t starts at the place `t * step`, and
// runs up to the nearest start of another row. After any round of Euclid's algorithm on the step
// and the length, there's a number of rows for which those runs have just two widths.
import ./modular { Word }

pub data Rectangle { height: Word, width: Word }

// Returns the cheapest layout. The second rectangle's rows follow the first's, and either may be
// empty. A rectangle has to cost at least its height.
pub inline fn rectangles(length: Word, step: Word, cost: fn(Rectangle) -> Int) -> [Rectangle; 2] {
  require step < length

  var first = Rectangle { height: 0, width: step }, second = Rectangle { height: 1, width: length }
  var best = [first, second], least_cost = cost(second)
  while first.width > 0 and second.width > 0 and first.height + second.height < least_cost {
    if second.width > first.width {
      (first, second) = (taller(first, second), narrower(second, first))
    } else {
      (first, second) = (narrower(first, second), taller(second, first))
    }

    total = cost(first) + cost(second)
    if total < least_cost { (best, least_cost) = ([first, second], total) }
  }

  best
}

// A round cuts as many pieces of the thin rectangle's width as it can from the wide one, and stacks
// them on the thin one.
inline fn taller(thin: Rectangle, wide: Rectangle) -> Rectangle {
  Rectangle { ..thin, height: thin.height + u32(wide.width) / u32(thin.width) * wide.height }
}

inline fn narrower(wide: Rectangle, thin: Rectangle) -> Rectangle {
  Rectangle { ..wide, width: u32(wide.width) % u32(thin.width) }
}
