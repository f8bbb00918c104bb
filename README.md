# bernoulli

This command prints exact Bernoulli numbers, which are the fractions that appear in formulas for
sums of powers. It can give you one number, a table of them, their remainders modulo a prime, or the
formula for a sum of powers and its total.

Build it with `stet release -o out/bernoulli`, and then try these:

    $ out/bernoulli number 12
    -691/2730
    $ out/bernoulli table 10 12
    10 5/66
    11 0
    12 -691/2730
    $ out/bernoulli table 32 36 --step 2 --mod 37
    32 0
    34 2
    36 undefined
    $ out/bernoulli sum 2 100
    S(n) = 1/3*n^3 + 1/2*n^2 + 1/6*n
    S(100) = 338350

## Commands
- `number INDEX` prints the Bernoulli number B(INDEX) in lowest terms. B(1) is -1/2.
- `table FIRST LAST` prints each index from FIRST to LAST, with its number, as the work goes on.
  `--step STEP` lists only FIRST, FIRST + STEP and so on. `--only numerator` or `--only denominator`
  prints just that part. The numerator has the sign, and a whole number's denominator is 1.
- `sum K [N]` prints the formula for S(n) = 1^K + 2^K + … + n^K. With N, it adds the total S(N).

After `number` or `table`, `--mod P` prints each number modulo the prime P. That's the r from 0 to
P - 1 for which P divides numerator - r × denominator. If P divides the denominator, it prints
`undefined`, which isn't an error. You can't use `--mod` with `--only`.

The program uses every core, unless `--threads COUNT` limits it.

### Limits
- INDEX, FIRST and LAST may be 0 to 100,000,000, and FIRST can't be above LAST.
- STEP may be 1 to 100,000,000.
- P may be any prime up to 100,000,000.
- K may be 0 to 100,000.
- N may be 0 or more, but K times the count of its digits may be at most 1,000,000,000. Leading
  zeros don't count. So K = 100,000 allows 10,000 digits, and K = 7,629 allows 131,071, which is the
  most that Linux allows in one argument.

### Exit codes
| Code | Meaning |
|-:|-|
| 0 | The whole answer was written. |
| 1 | An answer failed the program's own check, which takes a bug or faulty hardware. |
| 2 | An argument is wrong, or is past its limit. |
| 3 | The answer couldn't be written. |
| 101 | The program panicked, or couldn't write its help. |
| 102 | Memory ran out, though the system may kill the program first. |

### Starting a cut table again
A line only counts once it has its newline. A full disk or Ctrl-C can cut a write, and leave `426 5`
where the line is `426 5421`. So drop a last line that has no newline, keep the others, and go on
from the next index. The message for the exit code 3 reminds you of this, but Ctrl-C gives none.

## Time and memory
These figures are all from one machine, which has four cores with AVX-512. With only AVX2, a large
number takes about five times as long, and a power sum up to twice as long. A development build is
far slower.

| Request | Time | Memory |
|-|-:|-:|
| `number 100000`, which has 376,772 digits | 0.04 s | 15 MB |
| `number 1000000`, which has 4,767,554 digits | 2 s | 55 MB |
| `table 0 10000` | 0.1 s | 62 MB |
| `table 0 100000`, which prints 9 GB | 36 s | 1.2 GB |
| `table 99000000 100000000 --only denominator` | 3 s | 4 MB |
| `number 99999998 --mod 99999989` | 0.06 s | 51 MB |
| `table 0 100000 --mod 99999989` | 0.07 s | 6 MB |
| `table 100002 110000 --mod 99999989` | 15 s | 51 MB |
| `sum 10000 1000000` | 0.1 s | 80 MB |
| `sum 100000` | 20 s | 7 GB |
| `sum 1000`, with an N of 131,071 digits | 9 s | 440 MB |
| `sum 7629`, with an N of 131,071 digits | 8 min | 3 GB |
| `sum 100000`, with an N of 10,000 digits | 9 min | 9 GB |

As the last three rows show, a long total costs far more than its formula.

For a number, ten times the index takes up to about 100 times as long. Past about 37,000,000 the
time climbs faster, to a day or more for the largest index.

Up to the index 100,000, a table's lines can share their work. So its output may pause, even for a
minute or more, while it does work that later lines need too. Past there, a table may take as long
as its numbers do one at a time. With `--mod`, that time grows with P, and hardly depends on the
index.

## How it works
A divisibility rule gives a number's denominator, and Euler's formula gives a bound on its
numerator. The program finds the numerator's remainders modulo enough primes to exceed that bound,
and joins them into one long number. It then checks that number against its remainder modulo one
more prime, which is called the *spare*. A wrong number has about one chance in the spare of
passing, and every spare is above a million.

Each file in src/ begins by saying what it does. These are the ones to start from.

| To follow | Read |
|-|-|
| The command line | main, commands, printing |
| One number, whose remainders come from Voronoi's congruence | bernoulli, selection, remainders_for_joins, joining |
| A power sum, whose remainders come from one power series | power_sums, coefficients, bernoulli_series, batch_joining |
| A table, whose numbers may share that series in groups | tables, listing, groups |
| `--mod` | remainders_for_mod, recurrence |
| Long numbers, which are multiplied in floats | wholes, products |

`stet prove --thorough` proves the claims, and `stet test --thorough --scripts` runs the tests.
slow/largest.sh checks larger answers, and takes some minutes.

## What's proved
It isn't proved that an answer is right. It's proved that each numerator is built from enough
primes, passes its check, and is printed as it is. The proofs cover every index and exponent, but
only runs that don't panic or run out of memory. They take the number theory from the textbooks: the
divisibility rule (von Staudt, Clausen, Adams and Legendre), Euler's bound and his recurrence,
Voronoi's congruence and Faulhaber's formula. That a fraction is in lowest terms rests on the first.

- **Known values.** B(0), B(1) and the zeros are right, with or without `--mod`, and S(0) is 0.
  Every other denominator is the one that the divisibility rule gives.
- **Primes.** The primes for each numerator are all different, and multiply to more than Euler's
  bound on it. A prime that can't give a remainder for the index is never used.
- **Checks.** Each numerator that's joined is checked on every run, with its sign, against a spare
  that had no part in building it. A whole formula is also checked at one point, for
  S(x) - S(x - 1) = x^K, and a total above 0 is checked against the formula's value at N. The
  total's spare is above 2^46, and divides neither N nor a denominator. A remainder from `--mod` and
  a denominator that's printed alone need no numerator, so no spare checks them.
- **Failed checks.** If a check fails, the exit code is 1. Then `number` and `sum` print nothing,
  and a table has printed only whole lines, all from before the index that its message names.
- **Tables.** The lines come in order from FIRST, with no index missing or repeated, and each shows
  what was asked for.
- **Formulas.** A formula has just the powers of n that Faulhaber's has, and its first two terms are
  right. No work begins if K or the total is above its limit, and the limit on a total refuses
  nothing that's within it.
- **Remainders.** `--mod` prints `undefined` just if P divides the denominator. Any other remainder
  is below P. For an even index above 0, it follows Voronoi's congruence or, in a table, may follow
  Euler's recurrence.
- **Arithmetic.** Adding, subtracting and taking the remainder of long numbers is exact. So are
  the sums, products and powers in src/modular.stet and src/wide.stet, though most of the work is
  done by vector code that's only tested. The sieve lists exactly the odd primes.
- **Output.** The program prints just what it worked out for the request, in decimal. A request only
  ends with 0 if its whole answer was written.

Two more rules are checked on every run, and the program panics if one fails: an exact quotient
times its factor is the number, and each group of four digits is in range when it's printed.

## What's only tested
- **The digits.** Finding the remainders, even the spare's, and joining them are only tested, and so
  are factoring and all arithmetic in floats. Every digit is compared with other methods for a table
  to 3,000, and for many of those numbers alone. For a few larger ones, up to 5,000,000, the tests
  check the length, the first 45 digits and the remainder modulo the denominator. For larger ones
  still, only the parts of the method are tested.
- **Power sums.** They're compared with adding up the powers: exactly for some exponents to 1,500,
  and modulo a prime for a few up to 24,000, and for one total at 100,000. No test works out a total
  at the limit.
- **Remainders.** They're compared with the fractions for many primes, and for some indexes to
  131,074. Voronoi's congruence needs a primitive root of P, and finding that is only tested. A
  wrong root could give a wrong remainder with no warning.
- **Agreement.** Tests check that a table's lines agree with `number`, and so are the same wherever
  it starts, and that the digits are the same on any number of threads, and without AVX-512.
- **The rest.** Tests also cover reading the command line, `--threads`, time and memory, stopping
  when the output is closed, starting a cut table again, and that the program gives an answer at
  all, with no panic and no failed check.
