// The commands and options that can be given. The comments on them are the text of `--help`.
import cli
import ./indexes { Digits, Exponent, Index, total_is_short_enough }
import ./remainders_for_mod { UserPrime }
import ./tables { Table }

// Prints exact Bernoulli numbers, and formulas for sums of powers.
pub data Options {
  threads: Threads?,  // use at most COUNT threads, and not one for each core
  command: Command,
}

pub type Command =
  // print the Bernoulli number B(INDEX), in lowest terms, or with --mod P, modulo the prime P
  | number(index: Index, NumberOptions)
  // print each index from FIRST to LAST, and its Bernoulli number, or with --mod P, its remainder
  | table(Table)
  // print the formula for 1^K + 2^K + ... + n^K (K is 0 to 100000), and its total for n = N
  // (K times the count of N's digits is at most 1000000000)
  | sum(Sum)

pub data NumberOptions {
  // print just the remainder modulo P, a prime up to 100000000, or "undefined" if there's none
  prime: UserPrime?,
}

pub data Sum { exponent: Exponent, last: Digits? }
  where total_is_short_enough(exponent, last),
    "K times the count of N's digits must be at most 1000000000"

pub type Threads = Int where it >= 1

pub Options is cli.Cli { threads as "-j --threads COUNT", command as "COMMAND" }
pub NumberOptions is cli.Cli { prime as "--mod P" }
pub Sum is cli.Cli { exponent as "K", last as "N" }
