# Notes

## Open questions about the spec
- **Which sign does B(1) have?** Both are in use. The program prints -1/2, as the DLMF does.
- **Where does a power sum start and stop?** The program adds 1^k + 2^k + … + n^k, with n included.
- **How large may an index be?** The spec gives no limit, but word-sized primes run out. The
  program takes an index or an exponent of up to 100,000,000. A Bernoulli number uses primes below
  2^31, and a power sum uses primes of 49 bits.
- **Should a formula that can't fit in the machine's memory be refused?** The program doesn't look at
  how much there is. From an exponent of about 180,000 on a machine with 24 GB, it would fill the
  memory until the system stops it. A lower limit on the exponent would prevent that, but would also
  refuse formulas that a larger machine could give.
- **Should a total's spare prime depend on N?** It's fixed, so its check is weak for an N that's a
  multiple of it. Choosing one that doesn't divide N would mean reducing the formula again.
- **Does a power sum have to build each Bernoulli number first?** The program doesn't. It scales
  the Bernoulli numbers' remainders, and joins the numerators of the formula's coefficients. Each of
  those has its own bound, and its own check by a spare prime.

## Rules that must always hold
1. The fraction that I get is exactly the Bernoulli number that I asked for, in lowest terms.
2. The primes that are used always multiply to more than a proven bound on the numerator.
3. A prime that can't give a remainder for my index is never used.
4. I never see a numerator, a sign, a formula or a total that hasn't passed the check of a spare
   prime, which had no part in building it.
5. I get the same digits on any number of threads.
6. A power sum's formula and total are exactly what I'd get by adding up the powers.

## Other rules
- A whole Bernoulli number is printed with no denominator, so B(0) is `1` and B(3) is `0`.
- A formula lists the highest power first. It leaves out terms that are 0, and a coefficient of 1.
- S(0) is 0 for every exponent.
- `--threads` is an upper limit: it never starts more threads than there are cores.
- Nothing is printed until the whole answer is ready, so the answer has to fit in memory.
- An exponent above about 727,000 always ends as out of memory, since the primes of 49 bits run out.
  Its formula would have over 600 billion digits.
