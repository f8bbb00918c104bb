# bernoulli

Prints exact Bernoulli numbers, tables of them, and exact formulas for sums of powers. Each
numerator is worked out modulo many small primes, on all cores, and the remainders are joined in a
balanced tree. It can also give just a number's remainder modulo a prime of your own.

Build it with `stet release -o out/bernoulli`, and then:

    $ out/bernoulli number 12
    -691/2730
    $ out/bernoulli table 10 12
    10 5/66
    11 0
    12 -691/2730
    $ out/bernoulli table 12 30 --step 12 --only numerator
    12 -691
    24 -236364091
    $ out/bernoulli number 12 --mod 691
    0
    $ out/bernoulli table 30 36 --step 2 --mod 37
    30 2
    32 0
    34 2
    36 undefined
    $ out/bernoulli sum 4
    S(n) = 1/5*n^5 + 1/2*n^4 + 1/3*n^3 - 1/30*n
    $ out/bernoulli sum 2 100
    S(n) = 1/3*n^3 + 1/2*n^2 + 1/6*n
    S(100) = 338350
    $ out/bernoulli --threads 2 number 100000 | wc -c
    376791

- `number INDEX` prints B(INDEX) in lowest terms. B(1) is -1/2.
- `table FIRST LAST` prints a line for each index from FIRST to LAST, with the index, a space and
  what `number` prints. FIRST can't be above LAST.
  - `--step STEP` lists only FIRST, FIRST + STEP and so on. STEP may be 1 to 100,000,000.
  - `--only numerator` or `--only denominator` prints just that part. The numerator has the sign,
    and a whole number's denominator is 1.
  - A table is printed as the work goes on, and stops when it can't be written. If a check fails,
    the message names the index.
  - A line only counts once it has its newline. A full disk or Ctrl-C can cut a write, and leave
    `426 5` for `426 5421`. So to start again, drop a last line that has no newline, keep the
    others, and go on from the next index. With the exit code 3, the message says to drop it too.
    Ctrl-C gives no message.
- `--mod P`, after `number` or `table`, prints each number modulo P in place of the fraction. That's
  the r from 0 to P - 1 for which P divides numerator - r × denominator, so B(1) is 5 modulo 11.
  - If P divides the denominator, it prints `undefined`, and the exit code is still 0.
  - P may be any prime from 2 to 100,000,000, above or below the index. Any other P is a wrong
    argument, and so is `--mod` with `--only` or with `sum`.
- `sum K [N]` prints the formula for S(n) = 1^K + 2^K + … + n^K, and with N, the total S(N).
- INDEX, FIRST and LAST may be 0 to 100,000,000.
- K may be 0 to 100,000, with or without N, and a larger one is a wrong argument. A formula's memory
  grows with the square of K, to about 7 GB for 100,000.
- K times the count of N's digits may be at most 1,000,000,000, and more is a wrong argument.
  Leading zeros don't count. So K = 100,000 allows 10,000 digits, and K = 7,629 allows 131,071,
  which is the most that Linux allows in one argument.
- A long total costs far more than its formula. With an N of 131,071 digits, `sum 1000` took 26
  seconds and 415 MB, and `sum 2000` took 98 seconds and 753 MB. At the limit, with K = 100,000, a
  total took 19 minutes and 9 GB. With K = 7,629, it took 17 minutes and 3 GB.
- The exit code is 1 if a spare prime's check fails, 2 for a wrong argument, 3 if the answer can't be
  written, 101 for a panic or if the help can't be written, and 102 for out of memory. If the
  machine's memory fills up, the system may kill the program first.

Ten times the index takes about 100 times as long. Past about 37,000,000 the grids' primes run out,
and the time climbs faster, to a day or more for the largest index. These times are from four cores
with AVX-512, and another such machine took three times as long. With only AVX2, a large number
takes about five times as long, and a power sum up to twice as long. A development build has no
vector instructions, and is far slower.

| Request | Digits | Time | Memory |
|-|-:|-:|-:|
| `number 10000` | 27,691 | 0.005 s | 3 MB |
| `number 100000` | 376,772 | 0.04 s | 15 MB |
| `number 1000000` | 4,767,554 | 1.8 s | 56 MB |
| `number 2500000` | 12,913,689 | 10 s | 117 MB |
| `sum 1000 1000000` | 0.5 million | 0.004 s | 4 MB |
| `sum 10000 1000000` | 75 million | 0.12 s | 79 MB |

Up to the index 100,000, a table's numbers share their work if there are enough of them. Otherwise
each takes as long as `number` does, though denominators alone are quick at any index.

A line may wait for work that it shares with later lines, so a table's output can pause for a while.
`--threads 1 table 90000 100000` has paused for a minute. The times below are from a slower machine
with four cores, with the output thrown away.

| Request | Time | Memory | To compare |
|-|-:|-:|-|
| `table 0 10000` | 0.2 s | 62 MB | `sum 10000` takes 0.15 s |
| `table 0 30000` | 2.5 s | 470 MB | `sum 30000` takes 2.2 s |
| `table 0 100000`, which prints 9 GB | 58 s | 1.2 GB | `sum 100000` takes 36 s |
| `table 0 100000 --step 36` | 20 s | 550 MB | |
| `table 0 100000 --step 20000` | 0.2 s | 16 MB | |
| `table 99990 100000` | 0.4 s | 17 MB | Its six even numbers take 0.4 s one at a time |
| `table 1000000 1000004` | 10 s | 77 MB | Its three take 10 s |
| `table 0 1000000 --only denominator` | 0.4 s | 2 MB | |
| `table 99000000 100000000 --only denominator` | 3.8 s | 4 MB | |

With `--mod`, a table that ends by 100,000 takes at most about twice as long as its fractions, or a
second if that's more, for any P. For `number`, and for a table's lines past 100,000, the time for
each even index grows with P, and hardly depends on the index. The memory is at most about P/2
bytes, or 50 MB for the largest. These times are from the slower machine too.

| Request | Time |
|-|-:|
| `number 100000000 --mod 1000003` | 0.003 s |
| `number 99999998 --mod 99999989` | 0.08 s, or 0.3 s on one thread |
| `table 2 100000 --step 2 --mod 100003` | 0.12 s |
| `table 2 1000000 --step 2 --mod 1000003` | 9 s |
| `table 0 10000 --mod 99999989` | 0.004 s |
| `table 0 100000 --mod 99999989` | 0.15 s |
| `table 100002 110000 --mod 99999989` | 16 s |
| `table 0 100000000 --mod 37` | 4.4 s |

## How it works
For one Bernoulli number:

| Step | Modules in src/ |
|-|-|
| The denominator is the product of the primes p for which p - 1 divides the index. | denominators |
| Euler's formula bounds the numerator. | bound |
| The cheapest odd primes are taken until they exceed the bound, skipping any that divides 2^index - 1. | selection, budgets |
| Voronoi's congruence gives the numerator's remainder modulo each one. | remainders_for_joins |
| For most primes, its sum is laid out as a grid, and added up 512 numbers at a time. | cycles, tiling, diagonals, grids, strips |
| For the others, and for the spare, it's taken along chains of halvings. | halving |
| The Chinese remainder theorem joins the remainders. | joining |
| A spare prime checks the result, with its sign. | bernoulli, reducing |

For a power sum, whose coefficients come from B(0) to B(K) by Faulhaber's formula:

| Step | Modules in src/ |
|-|-|
| Each coefficient's denominator comes from divisibility rules, and Euler's formula bounds its numerator. | denominators, bound |
| Primes of 49 bits are taken until they exceed each bound. | proth, selection |
| One power series for each prime gives the remainders of all of the numerators. | bernoulli_series, series, coefficients |
| They're joined eight numerators at a time, and a spare prime checks each result. | batch_joining, coefficients |
| The total is the formula's value. | power_sums |
| A second spare prime checks the whole formula. | power_sums, polynomials, spares |
| It checks the total too, unless it divides N. Then the next spare that doesn't is used. | power_sums, polynomials, spares |

For a table:

| Step | Modules in src/ |
|-|-|
| The even indexes to 100,000 are cut into groups that fit in memory. Where a group wouldn't pay, and past there, each number is found as above. | listing |
| A group's numbers share primes of 49 bits, which exceed Euler's bound on each numerator. | groups, bound, selection |
| The power sums' series gives their remainders, and they're joined a few hundred at a time. | groups, bernoulli_series, batch_joining |
| A spare prime checks each one, with its sign, by Voronoi's congruence. | bernoulli |
| The lines are written in order, before any work on later ones. | tables, printing |

For `--mod P`:

| Step | Modules in src/ |
|-|-|
| An even index has no remainder if P - 1 divides it. | remainders_for_mod |
| The least primitive root of P gives (P - 1)/2 small weights, which serve every index. | remainders_for_mod |
| By Voronoi's congruence, a polynomial with those weights gives the remainder. | remainders_for_mod |
| A table's remainders are found in batches, on all cores. | listing |
| Where it's faster, a table's indexes to 100,000 that are below P - 1 come from Euler's recurrence instead, on one core. | listing, recurrence |

Long numbers are kept in base 10,000, so printing takes no conversion (wholes, carrying, digits).
They're multiplied by a Fourier transform in floats (products, fourier), and the vector lanes do
their modular arithmetic in floats too (rows). No proof covers those floats, so their results are
checked in whole numbers (reducing, wide, long_products). The longer lemmas are in src/proofs/.

## What's proved
It isn't proved that an answer is right. What's proved is that a numerator is built from enough
suitable primes, that it passes the checks below, and that it's printed as it is. A remainder from
`--mod`, or a denominator that's printed alone, needs no numerator, so no spare prime checks it. The
proofs cover every index and exponent, but only the runs that end without a panic or running out of
memory.

They take these from the textbooks: the divisibility rule (von Staudt and Clausen, with Adams's
theorem and Legendre's formula for a power sum), Euler's bound and his recurrence, Voronoi's
congruence and Faulhaber's formula. That a fraction is in lowest terms rests on the first.

For `number`, without `--mod`:
- B(0) is 1, B(1) is -1/2, and the other odd ones are 0.
- The denominator is exactly the product that the divisibility rule describes.
- The primes that are joined multiply to more than 4 × denominator × n! × (53/333)^n, which Euler's
  formula puts above the numerator of B(n).
- They're all primes, all different and all suitable: each is odd, and doesn't divide 2^n - 1. No
  unsuitable prime is ever asked for a remainder.
- The spare is a suitable prime above a million, and isn't one of the others.

For `sum`:
- No work on a formula is begun for a K above 100,000, or if K times the count of N's digits is
  above 1,000,000,000. That second limit refuses no K and N that are within it.
- The formula has just the powers of n that Faulhaber's has, and starts with n^(K+1)/(K+1) and, if
  K isn't 0, n^K/2.
- Each other denominator is exactly what the divisibility rule describes.
- The join of each numerator is given primes that multiply to at least four times Euler's bound on
  it, which for B(j) is 4 × denominator × (53/333)^j × K! / (K + 1 - j)!.
- They're all primes and all different, and the spares are primes that aren't among them. Proth's
  theorem is proved for this. Each is far above K + 2, which makes it suitable for the formula.
- S(0) is 0. For any other N, the total's spare is a prime above 2^46 that divides neither N nor a
  denominator. So two different totals can't both pass its check if the gap between them is below
  2^46, or is such a number times a power of N.

For `table`:
- The lines come in order from FIRST, with no index missing or repeated. Each has the part that was
  asked for, and any numerator in it has passed its check.
- Each write that finishes ends with a whole line. One that's cut may not.
- If a check fails, the index that it names is after all of the printed lines.
- B(0), B(1), the zeros and the denominators are the same as `number`'s. That the other numerators
  are the same is only tested.
- A number that's found by itself has the primes and the spare that are described for `number`.
- Where a group of numbers shares its primes, they multiply to more than four times the bound on
  each numerator. They're all primes, all different, and all above the index + 2, which makes them
  suitable. The spare is a suitable prime above a million, and isn't one of them.

For `--mod`:
- It prints `undefined` just if P divides the denominator that `number` prints.
- Otherwise it prints a number from 0 to P - 1, which is the right one for B(0), B(1) and the zeros.
- For any other index, that it matches the fraction is only tested. What's proved is that `number`
  follows a formula from Voronoi's congruence, which is right if it's given a primitive root of P.
  Finding that root is only tested, and a wrong one could give a wrong remainder with no warning.
- A table's line either has the same remainder as `number` gives, or follows Euler's recurrence, for
  a P above the index + 1. That the recurrence agrees with `number`, and so that a line is the same
  wherever the table starts, is only tested.

For every request:
- It prints just what was worked out for the request, in decimal. Reading the request from the
  command line is only tested, apart from turning the digits of N into a number.
- If a spare's check fails, the exit code is 1, and `number` and `sum` print nothing.
- A request only ends with 0 if its whole answer was written.
- The sieve lists exactly the odd primes, and factoring ends. That the factors are right is only
  tested.
- Adding, subtracting and taking the remainder of long numbers is exact. So are the sums,
  products and powers modulo a prime in modular and wide. The vector lanes do most of the work, with
  arithmetic of their own, which is only tested.

## What's checked on every run
It's proved that no joined numerator, formula or total skips these checks, and that each is made on
the exact value of the number that's then printed. A wrong number has about one chance in the spare
prime of passing. S(0) needs no check, since it's proved to be 0.

| Check | What it catches | What's only tested in it |
|-|-|-|
| A Bernoulli number's numerator, with its sign, has the remainder that the spare calls for. | A bad grid, remainder, join or sign | Finding that remainder. It comes from the chains, which some of the other primes use too. |
| So does each numerator in a table's group. | A bad series, join or sign | Finding that remainder. It comes from the chains, which a group doesn't use. |
| So does each numerator in a formula. | A bad remainder or join | Finding that remainder. It comes from the same series as the others. |
| S(x) - S(x - 1) is x^K for one fixed x of 48 bits, modulo the second spare. | A wrong series, denominator, sign or power too | Nothing |
| A total is the formula's value at N, modulo a spare that doesn't divide N. | A bad product in floats | Nothing |

Two more checks end in a panic: that an exact quotient times its factor is the number, which is
worked out by proved long multiplication, and that each limb is in range when it's printed.

## What's only tested
- The remainders, from the grids, the chains and the series, both joins, and so the numerators
  themselves. Every digit is compared with other methods for all indexes to 300, and for some to
  3,000. For a few larger ones, up to 5,000,000 in slow/, the tests check the length, the first 45
  digits and the remainder modulo the denominator. No test runs a larger index whole, but the
  choice of its primes, the largest primes and the joins' largest transforms are tested alone.
- Tables, against other methods for every digit to 3,000, and against `number` for some lines to
  12,000, or to 100,000 in slow/. Denominators alone are compared with a sieve's to 1,000,000.
- Remainders from `--mod`, against the fractions: for every prime below 300 with every index to 130,
  and for some primes up to the largest, with some indexes to 131,074. Indexes up to the largest are
  compared with the chains. Three whole searches for irregular indexes are checked by their totals.
- That a table's remainders from the recurrence agree with `number`: with the fractions for each
  suitable prime below 300 and each index to 130, and for some primes up to the largest with indexes
  to 10,000. They're compared with `number --mod` for some indexes to 100,000.
- That every P that's allowed has a multiplier small enough for its weights, that a wrong P is
  refused, and how long `--mod` takes. A hundred random tables are timed, on one thread.
- That a table's line doesn't wait for a slow later number that it shares no work with, that the
  table stops when its output is closed, and its time and memory.
- That a table that can't be written warns of a cut line, and that starting again as described above
  gives the whole table, after a full file or Ctrl-C.
- Power sums, against adding up the powers: exactly for some exponents to 1,500, and modulo a prime
  for a few larger ones, up to 24,000 in slow/. For 100,000, slow/ checks just a total. The longest
  series and the deepest joins are tested alone.
- That a K or a total above its limit is refused at once, with the code 2, and that `--help` gives
  both limits. No test works out a total at the limit.
- That there's a spare for every N, up to the longest product of spares that Linux allows.
- All arithmetic in floats, including that rounding never changes a product. In the largest
  transform, on the worst limbs that a search found, the error is 0.04, and it would take 0.5.
- That the program gives an answer at all, with no panic and no failed check.
- That the digits are the same on 1, 2, 3, 7 and 16 threads, and that `--threads` is obeyed.
- That a build without AVX-512 passes the same checks of answers, primes, series and joins.
