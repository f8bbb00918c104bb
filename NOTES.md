# Notes

## Open questions about the spec
None.

## Rules that must always hold
1. Every answer is exact. A fraction is the Bernoulli number that I asked for, in lowest terms. A
   power sum's formula and total are what I'd get by adding up the powers. A remainder from `--mod`
   is what I'd get by reducing the fraction, and is `undefined` just if my prime divides the
   denominator.
2. Each numerator, whether it's alone, in a table or in a formula, is built from primes that
   multiply to more than a proven bound on it. A prime that can't give a remainder for my index is
   never used.
3. I never see a numerator, a sign, a formula or a total above 0 until it has passed the check of a
   spare prime, which had no part in building it. Nor do I see any of that numerator's line in a
   table. A total's spare doesn't divide my N.
4. I get the same digits on any number of threads. Each line of a table, with or without `--mod`,
   agrees with `number` for its index, wherever the table starts.
5. Whenever a table stops, what it has printed is the beginning of the right table, with no index
   missing, repeated or out of order. A line only counts once it has its newline. The table only
   ends with 0 if all of it was written, and with 3, its message tells me to drop a last line that
   has no newline.
6. These are refused before any work is done, on every machine:
   - An exponent above 100,000.
   - A total for which K times the count of N's digits, without leading zeros, is above
     1,000,000,000. No other total is refused for its length.
   - A modulus that isn't a prime from 2 to 100,000,000, and `--mod` with `--only` or with `sum`.

## Other rules
- A whole Bernoulli number is printed with no denominator, so B(0) is `1` and B(3) is `0`.
- A formula lists the highest power first. It leaves out terms that are 0, and a coefficient of 1.
- A power sum needn't build each Bernoulli number first. The program scales their remainders, and
  joins the numerators of the formula's coefficients. Each has its own bound and its own check.
- No N is refused for being a multiple of the primes that serve as spares. It only takes longer.
- `--threads` never starts more threads than there are cores.
- The program doesn't look at how much memory the machine has.
- `number` and `sum` print nothing until the whole answer is ready, so it has to fit in memory. A
  table's memory doesn't keep growing with its count of lines.
- A table's line never waits for a slow later number that's found by itself.
- A table whose check fails may stop some lines short of the index that it names, since close
  numbers are worked out together.
- A table finds that its output is closed or full when it next writes. So it first finishes the
  numbers that it's working on.
- For every P, a table with `--mod` and a LAST up to 100,000 takes at most about twice as long as
  the same table without it, or a second if that's more. It stays within 2 GB.
- A remainder takes a few seconds at most, for any index and prime. So does all of
  `table 2 100000 --step 2 --mod 100003`.
