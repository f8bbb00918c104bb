# Reviews

## 2027-01-09, at e7b26ea, after `--mod`
No bug was found.

### What was tried
The right answers came from code that shares nothing with the program: the plain recurrence modulo
a prime, and the sum of the powers below P, modulo P². Times are for a release build on four cores
with AVX-512.

- `--mod`: every prime below 5,000 with every index to 700, against the fractions. Then 19,000
  random numbers and as many tables, with P and the index up to their limits, and the index at or
  beside a multiple of P, P - 1, P² or P(P - 1).
- The multiplier of `--mod`, which README.md calls only tested. It's the least primitive root for
  each of the 5,761,454 odd primes that are allowed.
- 10,900 random tables to 100,000, with each `--only`, many steps and 1 to 4 threads, and 4,400
  numbers to 2,000,000, all modulo a prime. 300 denominators to 100,000,000, exactly.
- 46,000 totals, modulo a prime, with N up to 131,071 digits, leading zeros, and runs of 0000, 4999,
  5000 and 9999. Also five more of up to 260 million digits.
- Wrong and oddly written arguments, and output that's full, closed, non-blocking or interrupted.

No fraction above the index 2,000,000, and no formula above K = 30,000, was run in this review.

### For the owner to decide
None of these breaks a rule in SPEC.md or NOTES.md, but each could hurt a user.

1. **Should a table that's cut short be able to end in half a line?** Its last line can then look
   whole, with a wrong value. With the output's file limited to 2,048 bytes,
   `table 2 100000 --step 2 --mod 100003` ends in `426 5`, and the right line is `426 5421`. The
   exit code is 3, there's a message, and that line has no newline. Ctrl-C while a pipe is full
   cuts a line too, with no message. Someone who starts again after the last line would keep the
   wrong value.
2. **Should a table of small indexes be this slow modulo a large P?** README.md says that a line's
   time grows with P. So the remainders can take far longer than the fractions that they replace:

   | Request | With `--mod 99999989` | Without |
   |-|-:|-:|
   | `--threads 1 table 0 10000` | 67 s | 0.4 s |
   | `table 0 30000` | 44 s | 1.8 s |

3. **Should a table get ten times slower past 100,000?** README.md says that numbers share their
   work only up to there. `table 96000 100000` takes 7 s, and `table 100000 104000` takes 72 s.
4. **May a line wait for its whole group?** NOTES.md says that no line waits for a later number that
   takes seconds. But `--threads 1 table 90000 100000` prints nothing for 16 s before the line for
   90016, while it does the work that the later lines share. No one number there takes a second.
5. **Should a very long total have a limit, or a warning?** With an N of 131,071 digits, `sum 1000`
   takes 10 s, `sum 2000` takes 38 s, and `sum 4000` takes 129 s and 1.5 GB. At that rate, K =
   100,000 would need most of a day and over 30 GB. It's allowed, and README.md gives only the
   formula's memory, which is 7 GB.

## 2027-01-09, at 18d9719, a second review
No bug was found. The five questions above are still open, and this review adds none.

### What was tried
This looked where the first didn't: at the largest answers, at each coefficient of a formula, and at
whole ranges in place of samples. Times are for `stet build`, on four cores with AVX-512.

- Formulas for every K to 8,000, and 17 larger ones up to 100,000, each with a total. Every
  coefficient is in lowest terms, and matches the plain recurrence modulo 2^61 - 1.
- Every even index to 100,000: `number` on one thread has the same digits as the table on four.
- Nine numbers from 2,097,152 to 10,000,000, and B(37,000,004), which needs primes past the grids'
  limit. That one has 234 million digits, and took 51 minutes on shared cores. Each has the right
  sign, size and denominator, and the right remainders modulo its denominator and 1,000,000,007.
- Through a caller that isn't committed: 421,000 remainders for indexes up to the largest and primes
  up to 2^31, against the chains, and 1,600 of them against a separate sum. They favored primes with
  short cycles, and indexes beside a multiple of p or p - 1. Also, choosing the primes succeeds for
  57 indexes from 2,000,000 to the largest.
- A build without AVX-512 gives the same output for six large requests, and meets `--mod`'s times.
- Output to a terminal, a socket and a pipe while the program is stopped and resumed, and to a
  reader that waits for 75 s. Also one core, a small stack, and huge counts of threads.
- Too little memory gives the exit code 102, and leaves a table with whole lines. A table from
  100,002 on was under 50 MB after 5,000 lines, and had nearly stopped growing.

No fraction above the index 37,000,004 was run, and x86-64 is the only processor that was tried.

The owner has since settled all five questions, and NOTES.md has the rules.
