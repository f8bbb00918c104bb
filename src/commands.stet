// The commands and options that can be given. The comments on them are the text of `--help`.
import cli
import ./indexes { Digits, Exponent, Index, total_is_short_enough }
import ./remainders_for_mod { UserPrime }
import ./tables { Kind, Step, Table }

// Prints exact Bernoulli numbers, and formulas for sums of powers.
pub data Options {
  threads: Threads?,  // use at most COUNT threads, and not one for each core
  command: Command,
}

pub type Command =
  // print the Bernoulli number B(INDEX), in lowest terms, or with --mod P, modulo the prime P
  | number(index: Index, NumberOptions)
  // print each index from FIRST to LAST, and its Bernoulli number, or with --mod P, its remainder
  | table(TableOptions)
  // print the formula for 1^K + 2^K + ... + n^K (K is 0 to 100000), and its total for n = N
  // (K times the count of N's digits is at most 1000000000)
  | sum(Sum)

pub data NumberOptions {
  // print just the remainder modulo P, a prime up to 100000000, or "undefined" if there's none
  prime: UserPrime?,
}

pub data TableOptions {
  first: Index,
  last: Index,
  step: Step = 1,  // list only FIRST, FIRST + STEP and so on
  only: Part?,     // print just this part of each number
  // print just the remainders modulo P, a prime up to 100000000, or "undefined" where there's none
  prime: UserPrime? = none,
}
  where first <= last, "FIRST is above LAST",
    only is none or prime is none, "--mod can't be used with --only"

pub type Part = numerator | denominator

pub data Sum { exponent: Exponent, last: Digits? }
  where total_is_short_enough(exponent, last),
    "K times the count of N's digits must be at most 1000000000"

pub type Threads = Int where it >= 1

pub Options is cli.Cli { threads as "-j --threads COUNT", command as "COMMAND" }
pub NumberOptions is cli.Cli { prime as "--mod P" }

pub TableOptions is cli.Cli {
  first as "FIRST", last as "LAST", step as "--step STEP", only as "--only PART", prime as "--mod P"
}

pub Sum is cli.Cli { exponent as "K", last as "N" }

pub fn TableOptions.table(self) -> Table {
  claim @ask_for(result)

  kind: Kind = match @only {
    some(:numerator) => :numbers(:numerator)
    some(:denominator) => :denominators
    none if @prime is some(prime) => :remainders(prime)
    none => :numbers(:fraction)
  }

  Table { first: @first, last: @last, step: @step, kind }
}

// Whether the table has just these indexes, and shows just what these options name.
pub spec fn TableOptions.ask_for(self, table: Table) -> Bool {
  (table.first, table.last, table.step) == (@first, @last, @step) and match table.kind {
    :numbers(:fraction) => @only is none and @prime is none
    :numbers(:numerator) => @only is some(:numerator)
    :denominators => @only is some(:denominator)
    :remainders(prime) => @prime == prime
  }
}
