// Works out each kind of answer, and prints it. No other module writes an answer.
import io
import ./bernoulli { FailedCheck }
import ./digits
import ./indexes { Digits, Exponent, Index }
import ./listing { Lister }
import ./power_sums { Formula }
import ./remainders_for_mod { UserPrime }
import ./tables { Line, Table }
import ./wholes { Whole }

// A piece of output this large still fits in a cache.
const piece_size = 1 << 18

pub fn print_number(index: Index, prime: UserPrime?) {
  // All that's printed is the number that was asked for, once it has passed its check, or else its
  // remainder if there's a prime.
  claim before io.write_stdout(text) {
    match prime {
      none => any bernoulli.number(asked) returned fraction {
        asked == index and text == fraction.written()
      }
      some(modulus) => any remainders_for_mod.of(_, _) returned remainder {
        remainders_for_mod.follows_voronoi(index, modulus, remainder)
          and text == remainders_for_mod.written(remainder)
      }
    }
  }

  claim if succeeds {
    io.write_stdout.calls.size == 1 and io.write_stdout returned _
  }

  claim never uses Stdout except [io.write_stdout]

  io.write_stdout(match prime {
    none => bernoulli.number(index).line()
    some(modulus) => remainders_for_mod.line(remainders_for_mod.of(index, modulus))
  })
}

// Writes whole lines, and keeps none waiting while it works on later ones.
pub fn print_table(table: Table) {
  // Each write leaves the output as the table's first lines, whole and checked.
  claim before io.write_stdout(text) {
    io.printed() is some(out)
      and out + text == tables.written(lines_found())
      and table.starts_with(lines_found())
  }

  claim if succeeds {
    io.printed() == tables.written(lines_found()) and lines_found().size == table.size()
  }

  claim if (bernoulli.number failed _) or (Lister.line failed _) { fails FailedCheck }

  // A failed check names an index that's after all of those lines.
  claim if fails FailedCheck(failure) {
    every line in lines_found() { line.index < failure.index }
  }

  claim never uses Stdout except [io.write_stdout]

  var lister = Lister(table), text = List<u8>()
  for row in 0..table.size() {
    invariant lister.table == table
      and lines_found().size == row
      and table.starts_with(lines_found())
    invariant io.printed() is some(out) and out + text == tables.written(lines_found())

    index = table.index(row)
    if text.size >= piece_size or not (lister.is_ready(index) or text.is_empty()) {
      io.write_stdout(text)
      text.clear()
    }

    lister.line(index).append_to(edit text)
  }

  io.write_stdout(text)
}

spec fn lines_found() -> [Line] { Lister.line.calls.filter_map(call => call.result) }

pub fn print_sum(exponent: Exponent, last: Digits?) {
  // Nothing is printed until the formula and the total have both passed their checks.
  claim before write_sum(formula, total) {
    formula.exponent == exponent and match total {
      some(found) => last is some(text)
        and found.n.value() == value_of_digits(text, 10)
        and formula.is_total(found.n, found.sum)
      none => last is none
    }
  }

  claim if succeeds { write_sum.calls.size == 1 and write_sum returned _ }
  claim never uses Stdout except [write_sum]

  formula = power_sums.formula(exponent)
  text = last else return write_sum(formula, none)
  n = Whole.parse(text)
  write_sum(formula, Total { n, sum: formula.total(n) })
}

type Total { n: Whole, sum: Whole }

spec fn written_total(total: Total?) -> [u8] {
  Total { n, sum } = total else return []
  "\nS(".bytes + signed_decimal(n.value()) + ") = " + signed_decimal(sum.value())
}

// Writes the text a piece at a time.
fn write_sum(formula: Formula, total: Total?) {
  claim if succeeds {
    io.printed() == "S(n) = ".bytes + formula.written(formula.size()) + written_total(total) + "\n"
  }

  var text = copy "S(n) = ".bytes
  for i in 0..formula.size() {
    invariant io.printed() is some(out) and out + text == "S(n) = ".bytes + formula.written(i)

    formula.append_term(edit text, i)
    if text.size >= piece_size {
      io.write_stdout(text)
      text.clear()
    }
  }

  if total is some(Total { n, sum }) {
    text.extend("\nS(")
    digits.append_signed(edit text, n)
    text.extend(") = ")
    digits.append_signed(edit text, sum)
  }

  text.push('\n')
  io.write_stdout(text)
}
