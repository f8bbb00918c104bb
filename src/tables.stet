// Which lines a table of Bernoulli numbers has, and how they're printed.
import big { Nat }
import ./bernoulli
import ./digits
import ./fractions { Fraction }
import ./indexes { Index, max_index }
import ./recurrence
import ./remainders_for_mod { MaybeRemainder, UserPrime }

pub type Step = Int where 1 <= it <= max_index

// What a table shows for each index.
pub type Kind = numbers(Form) | denominators | remainders(UserPrime)

// How much of a number is printed. Either way, all of it is found, since its check needs that.
pub type Form = fraction | numerator

pub data Table { first: Index, last: Index, step: Step = 1, kind: Kind = :numbers(:fraction) }
  where first <= last

// Returns the number of lines.
pub fn Table.size(self) -> Size {
  // The last line doesn't pass LAST, and one more would.
  claim @first + (result - 1) * @step <= @last < @first + result * @step

  (@last - @first) / @step + 1
}

pub fn Table.index(self, row: Size) -> Index {
  require row < @size()

  @first + row * @step
}

pub data Line { index: Index, value: Value }

pub type Value = number(Form, Fraction) | denominator(Nat) | remainder(MaybeRemainder)

// Whether a line shows the part that was asked for, of a number that has passed its check, or
// its remainder by either method. That those two agree is only tested.
pub spec fn Kind.is_right(self, line: Line) -> Bool {
  match line.value {
    :number(form, fraction) => self == :numbers(form) and bernoulli.is_checked(line.index, fraction)
    :denominator(number) =>
      self is :denominators and number.value() == bernoulli.denominator_of(line.index)
    :remainder(remainder) => self is :remainders(prime)
      and (recurrence.follows_euler(line.index, prime, remainder)
        or remainders_for_mod.follows_voronoi(line.index, prime, remainder))
  }
}

// Whether these are the table's first lines, with none missing, repeated or out of order.
pub spec fn Table.starts_with(self, lines: [Line]) -> Bool {
  every row, line in lines {
    line.index == @first + row * @step and line.index <= @last and @kind.is_right(line)
  }
}

// Works out one line by itself.
pub inline fn Kind.line(self, index: Index) -> Line {
  claim if succeeds { result.index == index and @is_right(result) }

  value: Value = match self {
    :numbers(form) => :number(form, bernoulli.number(index))
    :denominators => :denominator(bernoulli.denominator_alone(index))
    :remainders(prime) => :remainder(remainders_for_mod.of(index, prime))
  }

  Line { index, value }
}

pub spec fn written(lines: [Line]) -> [u8] { lines.flat_map(line => line.written()) }

pub spec fn Line.written(self) -> [u8] {
  decimal(@index) + [' '] + match @value {
    :number(:fraction, fraction) => fraction.written()
    :number(:numerator, fraction) => signed_decimal(fraction.numerator.value()) + ['\n']
    :denominator(number) => decimal(number.value()) + ['\n']
    :remainder(remainder) => remainders_for_mod.written(remainder)
  }
}

pub fn Line.append_to(self, edit text: List<u8>) {
  claim text == old text + @written()

  text.extend_number(@index, 10)
  text.push(' ')
  match @value {
    :number(:fraction, fraction) => text.extend(fraction.line())
    :number(:numerator, fraction) => {
      digits.append_signed(edit text, fraction.numerator)
      text.push('\n')
    }
    :denominator(number) => text.extend("{number.decimal()}\n")
    :remainder(remainder) => text.extend(remainders_for_mod.line(remainder))
  }
}
