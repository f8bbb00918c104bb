// Reads a command, runs it on the threads that are allowed, and gives the exit code.
import cli
import cores
import io
import ./bernoulli { FailedCheck }
import ./commands { Command, NumberOptions, Options }
import ./indexes
import ./listing { Lister }
import ./messages { lost_output, with_exponent_limit }
import ./power_sums { FailedSum, Formula }
import ./printing { print_number, print_sum, print_table }

// No work on a formula is ever begun for an exponent above the limit. `Exponent` sees to that, so
// this only fails if that type is widened or left out.
claim before power_sums.formula(exponent) { exponent <= 100_000 }

fn run(command: Command) {
  // It answers the request that it was given, once, and only succeeds if that's been printed.
  claim before print_number(index, prime) { command == :number(index, NumberOptions { prime }) }
  claim before print_table(table) { command is :table(options) and options.ask_for(table) }
  claim before print_sum(exponent, last) {
    command is :sum(sum) and sum.exponent == exponent and sum.last == last
  }

  claim print_number.calls.size + print_table.calls.size + print_sum.calls.size <= 1
  claim succeeds
    == ((print_number returned _) or (print_table returned _) or (print_sum returned _))
  claim never uses Stdout except [print_number, print_table, print_sum]

  // No work on a sum is ever begun if K times the count of N's digits is above the limit.
  claim before print_sum(exponent, last) { indexes.total_is_within_limit(exponent, last) }
  claim never uses Formula.total except [print_sum]

  match command {
    :number(index, options) => print_number(index, options.prime)
    :table(options) => print_table(options.table())
    :sum(sum) => print_sum(sum.exponent, sum.last)
  }
}

fn main() -> u8 {
  // It runs the command that was read, once, and the exit code says how that ended.
  claim before run(command) {
    any cli.read<Options> returned options { command == options.command }
  }

  claim run.calls.size <= 1
  claim if not (cli.read<Options> failed _) { (result == 0) == (run returned _) }
  claim if (bernoulli.number failed _) or (Lister.line failed _) { result == 1 }
  claim if (power_sums.formula failed _) or (Formula.total failed _) { result == 1 }
  claim if (run failed FailedCheck) or (run failed FailedSum) { result == 1 }
  claim if run failed io.Error(_) { result == 3 }
  claim never uses Stdout except [run, cli.read, cli.report]

  options = cli.read<Options>("bernoulli") catch e { return cli.report(with_exponent_limit(e)) }
  if options.threads is some(threads) { cores.at_most(threads) }

  run(options.command) catch e {
    return match e {
      FailedCheck(check) => io.report(1, "bernoulli: {check}")
      FailedSum(check) => io.report(1, "bernoulli: {check}")
      io.Error(reason) => io.report(3, "bernoulli: {lost_output(options.command, reason)}")
    }
  }

  0
}
