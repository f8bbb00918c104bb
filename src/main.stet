// The command line. This is the only module that prints, or that chooses the number of threads.
import cli
import cores
import io
import ./bernoulli { FailedCheck }
import ./digits
import ./indexes { Index }
import ./power_sums { FailedSum }
import ./wholes { Whole }

// A piece of output this large still fits in a cache.
const piece_size = 1 << 18

// Prints exact Bernoulli numbers, and formulas for sums of powers.
data Options {
  threads: Threads?,  // use at most COUNT threads, and not one for each core
  command: Command,
}

type Command =
  | number(index: Index)  // print the Bernoulli number B(INDEX), in lowest terms
  // print the formula for 1^K + 2^K + ... + n^K, and its total for n = N
  | sum(k: Index, n: Digits?)

// This is read as text, since the command line's own reader of a Nat stops at 5,000 digits.
type Digits = Text
  where it.size > 0 and it.bytes.all(byte => byte.is_digit()), "expected a whole number, 0 or more"

type Threads = Int where it >= 1

Options is cli.Cli { threads as "-j --threads COUNT", command as "COMMAND" }

fn run(command: Command) {
  match command {
    :number(index) => io.write_stdout(bernoulli.number(index).line())
    :sum(exponent, last) => print_sum(exponent, last)
  }
}

// Nothing is printed until the total is ready too. The text is then written a piece at a time.
fn print_sum(exponent: Index, last: Digits?) {
  formula = power_sums.formula(exponent)
  n = last.map(text => Whole.parse(text))
  total = n.map(number => formula.total(number))

  var text = copy "S(n) = ".bytes
  for i in 0..formula.size() {
    formula.append_term(edit text, i)
    if text.size >= piece_size {
      io.write_stdout(text)
      text.clear()
    }
  }

  if n is some(number) and total is some(sum) {
    text.extend("\nS({digits.text_of(number)}) = ")
    digits.append(edit text, sum)
  }

  text.push('\n')
  io.write_stdout(text)
}

fn main() -> u8 {
  options = cli.read<Options>("bernoulli") catch e { return cli.report(e) }
  if options.threads is some(threads) { cores.at_most(threads) }

  run(options.command) catch e {
    return match e {
      FailedCheck(check) => io.report(1, "bernoulli: {check}")
      FailedSum(check) => io.report(1, "bernoulli: {check}")
      io.Error(reason) => io.report(3, "bernoulli: the output is incomplete: {reason}")
    }
  }

  0
}
