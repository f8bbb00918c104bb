# Notes

## Open questions about the spec
None.

## Rules that must always hold
1. The fraction that I get is exactly the Bernoulli number that I asked for, in lowest terms.
2. The primes that are used always multiply to more than a proven bound on the numerator.
3. A prime that can't give a remainder for my index is never used.
4. I never see a numerator, a sign or a formula that hasn't passed the check of a spare prime, which
   had no part in building it.
5. I get the same digits on any number of threads.
6. A power sum's formula and total are exactly what I'd get by adding up the powers.
7. An exponent above the limit, which is 100,000 on every machine, is refused before any work is
   done.
8. I never see a total above 0 unless it has passed the check of a spare prime that had no part in
   building it and doesn't divide my N.
9. Whenever a table stops, what it has printed is the beginning of the right table, with no index
   missing, repeated or out of order. A line only counts once it has its newline. The table only
   ends with 0 if all of it was written, and with 3, its message tells me to drop a last line that
   has no newline.
10. Each line of a table agrees with `number` for its index, on any number of threads, and wherever
    the table starts.
11. Rules 2 to 4 hold for each numerator in a table, before any of its line is printed.
12. A remainder from `--mod` is exactly what I'd get by reducing the fraction that `number` prints
    for that index. It's `undefined` just if my prime divides the denominator.
13. A table's remainders agree with those of `number`, on any number of threads, and wherever the
    table starts.
14. A modulus that isn't a prime from 2 to 100,000,000 is refused before any work is done. So is
    `--mod` with `--only`, or with `sum`.
15. A total is refused before any work is done if K times the count of N's digits, without leading
    zeros, is above 1,000,000,000. No other total is refused for its length.

## Other rules
- B(1) is -1/2.
- A power sum runs from 1 to n, with n included.
- An index may be 0 to 100,000,000.
- A power sum needn't build each Bernoulli number first. The program scales their remainders, and
  joins the numerators of the formula's coefficients. Each has its own bound and its own check.
- The program doesn't look at how much memory the machine has.
- A whole Bernoulli number is printed with no denominator, so B(0) is `1` and B(3) is `0`.
- A formula lists the highest power first. It leaves out terms that are 0, and a coefficient of 1.
- S(0) is 0 for every exponent. Every prime divides 0, so that total has no spare.
- No N is refused for being a multiple of the primes that serve as spares. It only takes longer.
- `--threads` is an upper limit: it never starts more threads than there are cores.
- `number` and `sum` print nothing until the whole answer is ready, so it has to fit in memory. A
  table is printed as the work goes on, and its memory doesn't keep growing with its count of lines.
- A line may wait for work that it shares with later lines, even for a minute or more. It never
  waits for a slow later number that's found by itself.
- Past the index 100,000, a table may take as long as its numbers do one at a time.
- A table whose check fails has printed only whole lines, all from before the index that it names.
  It may stop some lines short of that index, since close numbers are worked out together.
- A table finds that its output is closed or full when it next writes. So it first finishes the
  numbers that it's working on.
- A table of denominators builds no numerator, so no spare prime checks it. Nor does one check a
  remainder from `--mod`, for the same reason.
- For every P, a table with `--mod` and a LAST up to 100,000 takes at most about twice as long as
  the same table without it, or a second if that's more. It stays within 2 GB.
- A remainder takes a few seconds at most, for any index and prime. So does all of
  `table 2 100000 --step 2 --mod 100003`.
- `--mod` comes after the command's name, as `--step` does.
