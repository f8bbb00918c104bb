// The indexes in a table that take work. They're the even ones, so they're equally spaced.
import ./indexes { EvenIndex, Index }
import ./tables { Table }

type Gap = Int where it >= 2 and it % 2 == 0

// These are `first`, `first + gap` and so on, as far as `limit`, which needn't be one of them.
pub data Evens { first: EvenIndex, gap: Gap, limit: Index } where first <= limit

// Returns the table's even indexes from this one on.
pub fn Evens.new(table: Table, first: EvenIndex) -> Evens {
  require first <= table.last

  gap = if table.step % 2 == 0 { table.step } else { 2 * table.step }
  Evens { first, gap, limit: table.last }
}

pub fn Evens.size(self) -> Size { (@limit - @first) / @gap + 1 }

pub fn Evens.at(self, place: Size) -> EvenIndex {
  proved require place < @size()
  claim result == @first + place * @gap and result <= @limit

  @first + place * @gap
}

pub fn Evens.last(self) -> EvenIndex { @at(@size() - 1) }

// Returns those that aren't above `limit`, or none if they all are.
pub fn Evens.up_to(self, limit: Int) -> Evens? {
  if limit < @first { return none }
  Evens { ..self, limit: min(@limit, limit) }
}

// Returns at most `count` of them.
pub fn Evens.first_items(self, count: Size) -> Evens {
  require count > 0

  Evens { ..self, limit: min(@limit, @first + (count - 1) * @gap) }
}
