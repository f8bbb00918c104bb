// The command line. This is the only module that prints, or that chooses the number of threads.
import cli
import cores
import io
import ./bernoulli { FailedCheck }
import ./indexes { Index }

// Prints exact Bernoulli numbers.
data Options {
  threads: Threads?,  // use at most N threads, and not one for each core
  command: Command,
}

type Command =
  | number(index: Index)  // print the Bernoulli number B(INDEX), in lowest terms

type Threads = Int where it >= 1

Options is cli.Cli { threads as "-j --threads N", command as "COMMAND" }

fn run(command: Command) {
  match command {
    :number(index) => io.write_stdout("{bernoulli.number(index).decimal()}\n")
  }
}

fn main() -> u8 {
  options = cli.read<Options>("bernoulli") catch e { return cli.report(e) }
  if options.threads is some(threads) { cores.at_most(threads) }

  run(options.command) catch e {
    return match e {
      FailedCheck(check) => io.report(1, "bernoulli: {check}")
      io.Error(reason) => io.report(3, "bernoulli: the output is incomplete: {reason}")
    }
  }

  0
}
