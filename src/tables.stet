// Which lines a table of Bernoulli numbers has, and how they're printed.
import cli
import ./fractions { Fraction }
import ./indexes { Index, max_index }

pub type Step = Int where 1 <= it <= max_index

pub data Table {
  first: Index,
  last: Index,
  step: Step = 1,  // list only FIRST, FIRST + STEP and so on
} where first <= last, "FIRST is above LAST"

pub Table is cli.Cli { first as "FIRST", last as "LAST", step as "--step STEP" }

// Returns the number of lines.
pub fn Table.size(self) -> Size {
  // The last line doesn't pass LAST, and one more would.
  claim @first + (result - 1) * @step <= @last < @first + result * @step

  (@last - @first) / @step + 1
}

pub fn Table.index(self, row: Size) -> Index {
  require row < @size()
  claim result == @first + row * @step

  @first + row * @step
}

pub data Line { index: Index, number: Fraction }

pub spec fn Line.written(self) -> [u8] { decimal(@index) + [' '] + @number.written() }

pub fn Line.append_to(self, edit text: List<u8>) {
  claim text == old text + @written()

  text.extend_number(@index, 10)
  text.push(' ')
  text.extend(@number.line())
}
