// The command line. This is the only module that prints, or that chooses the number of threads.
import big { Nat }
import cli
import cores
import io
import system
import ./bernoulli { FailedCheck }
import ./indexes { Index }
import ./power_sums

// Prints exact Bernoulli numbers, and formulas for sums of powers.
data Options {
  threads: Threads?,  // use at most COUNT threads, and not one for each core
  command: Command,
}

type Command =
  | number(index: Index)  // print the Bernoulli number B(INDEX), in lowest terms
  // print the formula for 1^K + 2^K + ... + n^K, and its total for n = N
  | sum(k: Index, n: Digits?)

// This is read as text, since the command line's own reader of a Nat stops at 5,000 digits.
type Digits = Text
  where it.size > 0 and it.bytes.all(byte => byte.is_digit()), "expected a whole number, 0 or more"

type Threads = Int where it >= 1

Options is cli.Cli { threads as "-j --threads COUNT", command as "COMMAND" }

fn run(command: Command) {
  match command {
    :number(index) => io.write_stdout("{bernoulli.number(index).decimal()}\n")
    :sum(exponent, last) => io.write_stdout(sum_report(exponent, last))
  }
}

fn sum_report(exponent: Index, last: Digits?) -> Text {
  formula = power_sums.formula(exponent)
  var report = "S(n) = {formula.text()}\n"
  if last is some(digits) {
    n = Nat.parse_decimal(digits, system.no_limit) else panic("Digits has only digits")
    report.add("S({n}) = {formula.total(n)}\n")
  }

  report
}

fn main() -> u8 {
  options = cli.read<Options>("bernoulli") catch e { return cli.report(e) }
  if options.threads is some(threads) { cores.at_most(threads) }

  run(options.command) catch e {
    return match e {
      FailedCheck(check) => io.report(1, "bernoulli: {check}")
      io.Error(reason) => io.report(3, "bernoulli: the output is incomplete: {reason}")
    }
  }

  0
}
