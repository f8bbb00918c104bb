// The command line. This is the only module that prints, or that chooses the number of threads.
import cli
import cores
import io
import ./bernoulli { FailedCheck }
import ./digits
import ./indexes { Digits, Exponent, Index, total_is_short_enough, max_exponent }
import ./listing { Lister }
import ./power_sums { FailedSum, Formula }
import ./remainders_for_mod { UserPrime }
import ./tables { Line, Table }
import ./wholes { Whole }

// A piece of output this large still fits in a cache.
const piece_size = 1 << 18

// Prints exact Bernoulli numbers, and formulas for sums of powers.
data Options {
  threads: Threads?,  // use at most COUNT threads, and not one for each core
  command: Command,
}

type Command =
  // print the Bernoulli number B(INDEX), in lowest terms, or with --mod P, modulo the prime P
  | number(index: Index, NumberOptions)
  // print each index from FIRST to LAST, and its Bernoulli number, or with --mod P, its remainder
  | table(Table)
  // print the formula for 1^K + 2^K + ... + n^K (K is 0 to 100000), and its total for n = N
  // (K times the count of N's digits is at most 1000000000)
  | sum(Sum)

data NumberOptions {
  // print just the remainder modulo P, a prime up to 100000000, or "undefined" if there's none
  prime: UserPrime?,
}

data Sum { exponent: Exponent, last: Digits? }
  where total_is_short_enough(exponent, last),
    "K times the count of N's digits must be at most 1000000000"

type Threads = Int where it >= 1

Options is cli.Cli { threads as "-j --threads COUNT", command as "COMMAND" }
NumberOptions is cli.Cli { prime as "--mod P" }
Sum is cli.Cli { exponent as "K", last as "N" }

// No work on a formula is ever begun for an exponent above the limit. `Exponent` sees to that, so
// this only fails if that type is widened or left out.
claim before power_sums.formula(exponent) { exponent <= 100_000 }

fn run(command: Command) {
  // It answers the request that it was given, once, and only succeeds if that's been printed.
  claim before print_number(index, prime) { command == :number(index, NumberOptions { prime }) }
  claim before print_table(table) { command == :table(table) }
  claim before print_sum(exponent, last) {
    command is :sum(sum) and sum.exponent == exponent and sum.last == last
  }

  claim print_number.calls.size + print_table.calls.size + print_sum.calls.size <= 1
  claim succeeds
    == ((print_number returned _) or (print_table returned _) or (print_sum returned _))
  claim never uses Stdout except [print_number, print_table, print_sum]

  // No work on a sum is ever begun if K times the count of N's digits is above the limit.
  claim before print_sum(exponent, last) { indexes.total_is_within_limit(exponent, last) }
  claim never uses Formula.total except [print_sum]

  match command {
    :number(index, options) => print_number(index, options.prime)
    :table(table) => print_table(table)
    :sum(sum) => print_sum(sum.exponent, sum.last)
  }
}

fn print_number(index: Index, prime: UserPrime?) {
  // All that's printed is the number that was asked for, once it has passed its check, or else its
  // remainder if there's a prime.
  claim before io.write_stdout(text) {
    match prime {
      none => any bernoulli.number(asked) returned fraction {
        asked == index and text == fraction.written()
      }
      some(modulus) => any remainders_for_mod.of(_, _) returned remainder {
        remainders_for_mod.follows_voronoi(index, modulus, remainder)
          and text == remainders_for_mod.written(remainder)
      }
    }
  }

  claim if succeeds {
    io.write_stdout.calls.size == 1 and io.write_stdout returned _
  }

  claim never uses Stdout except [io.write_stdout]

  io.write_stdout(match prime {
    none => bernoulli.number(index).line()
    some(modulus) => remainders_for_mod.line(remainders_for_mod.of(index, modulus))
  })
}

// Writes whole lines, and keeps none waiting while it works on later ones.
fn print_table(table: Table) {
  // Each write leaves the output as the table's first lines, whole and checked.
  claim before io.write_stdout(text) {
    io.printed() is some(out)
      and out + text == tables.written(lines_found())
      and table.starts_with(lines_found())
  }

  claim if succeeds {
    io.printed() == tables.written(lines_found()) and lines_found().size == table.size()
  }

  claim if (bernoulli.number failed _) or (Lister.line failed _) { fails FailedCheck }

  // A failed check names an index that's after all of those lines.
  claim if fails FailedCheck(failure) {
    every line in lines_found() { line.index < failure.index }
  }

  claim never uses Stdout except [io.write_stdout]

  var lister = Lister(table), text = List<u8>()
  for row in 0..table.size() {
    invariant lister.table == table
      and lines_found().size == row
      and table.starts_with(lines_found())
    invariant io.printed() is some(out) and out + text == tables.written(lines_found())

    index = table.index(row)
    if text.size >= piece_size or not (lister.is_ready(index) or text.is_empty()) {
      io.write_stdout(text)
      text.clear()
    }

    lister.line(index).append_to(edit text)
  }

  io.write_stdout(text)
}

spec fn lines_found() -> [Line] { Lister.line.calls.filter_map(call => call.result) }

fn print_sum(exponent: Exponent, last: Digits?) {
  // Nothing is printed until the formula and the total have both passed their checks.
  claim before write_sum(formula, total) {
    formula.exponent == exponent and match total {
      some(found) => last is some(text)
        and found.n.value() == value_of_digits(text, 10)
        and formula.is_total(found.n, found.sum)
      none => last is none
    }
  }

  claim if succeeds { write_sum.calls.size == 1 and write_sum returned _ }
  claim never uses Stdout except [write_sum]

  formula = power_sums.formula(exponent)
  text = last else return write_sum(formula, none)
  n = Whole.parse(text)
  write_sum(formula, Total { n, sum: formula.total(n) })
}

type Total { n: Whole, sum: Whole }

spec fn written_total(total: Total?) -> [u8] {
  Total { n, sum } = total else return []
  "\nS(".bytes + signed_decimal(n.value()) + ") = " + signed_decimal(sum.value())
}

// Writes the text a piece at a time.
fn write_sum(formula: Formula, total: Total?) {
  claim if succeeds {
    io.printed() == "S(n) = ".bytes + formula.written(formula.size()) + written_total(total) + "\n"
  }

  var text = copy "S(n) = ".bytes
  for i in 0..formula.size() {
    invariant io.printed() is some(out) and out + text == "S(n) = ".bytes + formula.written(i)

    formula.append_term(edit text, i)
    if text.size >= piece_size {
      io.write_stdout(text)
      text.clear()
    }
  }

  if total is some(Total { n, sum }) {
    text.extend("\nS(")
    digits.append_signed(edit text, n)
    text.extend(") = ")
    digits.append_signed(edit text, sum)
  }

  text.push('\n')
  io.write_stdout(text)
}

// The command line's own reader leaves out the limit if K is too long for an Int.
fn with_exponent_limit(take error: cli.Error) -> cli.Error {
  if error.reason is :invalid and error.name == "K" {
    return cli.invalid("bernoulli", "K must be 0 to {max_exponent}")
  }

  error
}

// The user keeps a table's lines, but a write can be cut anywhere, and half a line can look whole.
fn lost_output(command: Command, reason: io.Error) -> LogLine {
  if command is not :table(_) { return "the output is incomplete: {reason}" }
  "the output is incomplete: {reason}; drop a last line that has no newline"
}

fn main() -> u8 {
  // It runs the command that was read, once, and the exit code says how that ended.
  claim before run(command) {
    any cli.read<Options> returned options { command == options.command }
  }

  claim run.calls.size <= 1
  claim if not (cli.read<Options> failed _) { (result == 0) == (run returned _) }
  claim if (bernoulli.number failed _) or (Lister.line failed _) { result == 1 }
  claim if (power_sums.formula failed _) or (Formula.total failed _) { result == 1 }
  claim if (run failed FailedCheck) or (run failed FailedSum) { result == 1 }
  claim if run failed io.Error(_) { result == 3 }
  claim never uses Stdout except [run, cli.read, cli.report]

  options = cli.read<Options>("bernoulli") catch e { return cli.report(with_exponent_limit(e)) }
  if options.threads is some(threads) { cores.at_most(threads) }

  run(options.command) catch e {
    return match e {
      FailedCheck(check) => io.report(1, "bernoulli: {check}")
      FailedSum(check) => io.report(1, "bernoulli: {check}")
      io.Error(reason) => io.report(3, "bernoulli: {lost_output(options.command, reason)}")
    }
  }

  0
}
