// Which lines a table of Bernoulli numbers has, and how they're printed.
import big { Nat }
import cli
import ./bernoulli
import ./digits
import ./fractions { Fraction }
import ./indexes { Index, max_index }
import ./recurrence
import ./remainders_for_mod { MaybeRemainder, UserPrime }

pub type Step = Int where 1 <= it <= max_index
pub type Part = numerator | denominator

pub data Table {
  first: Index,
  last: Index,
  step: Step = 1,  // list only FIRST, FIRST + STEP and so on
  only: Part?,     // print just this part of each number
  // print just the remainders modulo P, a prime up to 100000000, or "undefined" where there's none
  prime: UserPrime? = none,
}
  where first <= last, "FIRST is above LAST",
    only is none or prime is none, "--mod can't be used with --only"

pub Table is cli.Cli {
  first as "FIRST", last as "LAST", step as "--step STEP", only as "--only PART", prime as "--mod P"
}

// Returns the number of lines.
pub fn Table.size(self) -> Size {
  // The last line doesn't pass LAST, and one more would.
  claim @first + (result - 1) * @step <= @last < @first + result * @step

  (@last - @first) / @step + 1
}

pub fn Table.index(self, row: Size) -> Index {
  require row < @size()

  @first + row * @step
}

pub data Line { index: Index, value: Value }

// What a line shows. A numerator keeps its denominator, which its check depends on.
pub type Value =
  | number(Fraction)
  | numerator(Fraction)
  | denominator(Nat)
  | remainder(MaybeRemainder)

// Whether a line shows the part that was asked for, of a number that has passed its check, or
// its remainder by either method. That those two agree is only tested.
pub spec fn Table.is_right(self, line: Line) -> Bool {
  match line.value {
    :number(fraction) =>
      @only is none and @prime is none and bernoulli.is_checked(line.index, fraction)
    :numerator(fraction) => @only is some(:numerator) and bernoulli.is_checked(line.index, fraction)
    :denominator(number) =>
      @only is some(:denominator) and number.value() == bernoulli.denominator_of(line.index)
    :remainder(remainder) => @prime is some(prime)
      and (recurrence.follows_euler(line.index, prime, remainder)
        or remainders_for_mod.follows_voronoi(line.index, prime, remainder))
  }
}

// Whether these are the table's first lines, with none missing, repeated or out of order.
pub spec fn Table.starts_with(self, lines: [Line]) -> Bool {
  every row, line in lines {
    line.index == @first + row * @step and line.index <= @last and @is_right(line)
  }
}

// Works out one line by itself.
pub fn Table.line(self, index: Index) -> Line {
  claim if succeeds { result.index == index and @is_right(result) }

  if @prime is some(prime) {
    return Line { index, value: :remainder(remainders_for_mod.of(index, prime)) }
  }

  if @only is some(:denominator) { return denominator_line(index) }
  @line_with(index, bernoulli.number(index))
}

pub fn denominator_line(index: Index) -> Line {
  Line { index, value: :denominator(bernoulli.denominator_alone(index)) }
}

pub fn Table.line_with(self, index: Index, take number: Fraction) -> Line {
  proved require bernoulli.is_checked(index, number) and @only is not some(:denominator)
  proved require @prime is none
  claim result.index == index and @is_right(result)

  Line { index, value: if @only is none { :number(number) } else { :numerator(number) } }
}

pub spec fn written(lines: [Line]) -> [u8] { lines.flat_map(line => line.written()) }

pub spec fn Line.written(self) -> [u8] {
  decimal(@index) + [' '] + match @value {
    :number(fraction) => fraction.written()
    :numerator(fraction) => signed_decimal(fraction.numerator.value()) + ['\n']
    :denominator(number) => decimal(number.value()) + ['\n']
    :remainder(remainder) => remainders_for_mod.written(remainder)
  }
}

pub fn Line.append_to(self, edit text: List<u8>) {
  claim text == old text + @written()

  text.extend_number(@index, 10)
  text.push(' ')
  match @value {
    :number(fraction) => text.extend(fraction.line())
    :numerator(fraction) => {
      digits.append_signed(edit text, fraction.numerator)
      text.push('\n')
    }
    :denominator(number) => text.extend("{number.decimal()}\n")
    :remainder(remainder) => text.extend(remainders_for_mod.line(remainder))
  }
}
