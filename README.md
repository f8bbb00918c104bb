# bernoulli

Prints exact Bernoulli numbers, and exact formulas for sums of powers. Each numerator is worked out
modulo many small primes, on all cores, and the remainders are joined in a balanced tree.

Build it with `stet release -o out/bernoulli`, and then:

    $ out/bernoulli number 12
    -691/2730
    $ out/bernoulli sum 4
    S(n) = 1/5*n^5 + 1/2*n^4 + 1/3*n^3 - 1/30*n
    $ out/bernoulli sum 2 100
    S(n) = 1/3*n^3 + 1/2*n^2 + 1/6*n
    S(100) = 338350
    $ out/bernoulli --threads 2 number 100000 | wc -c
    376791

- `number INDEX` prints B(INDEX) in lowest terms. B(1) is -1/2.
- `sum K [N]` prints the formula for S(n) = 1^K + 2^K + … + n^K, and with N, the total S(N).
- INDEX and K may be 0 to 100,000,000, though a K above about 780,000 runs out of memory. N may have
  any number of digits.
- The exit code is 1 if a spare prime's check fails, 2 for a wrong argument, and 3 if the output
  can't be written.

Ten times the index takes up to 100 times as long. These times are from four cores with AVX-512.
With only AVX2, a large number takes about five times as long, and a power sum up to twice as long.
A development build has no vector instructions, and is far slower.

| Request | Digits | Time | Memory |
|-|-:|-:|-:|
| `number 10000` | 27,691 | 0.005 s | 3 MB |
| `number 100000` | 376,772 | 0.04 s | 15 MB |
| `number 1000000` | 4,767,554 | 1.8 s | 56 MB |
| `number 2500000` | 12,913,689 | 10 s | 117 MB |
| `sum 1000 1000000` | 0.5 million | 0.004 s | 4 MB |
| `sum 10000 1000000` | 75 million | 0.12 s | 79 MB |

## How it works
For one Bernoulli number:

| Step | Modules in src/ |
|-|-|
| The denominator is the product of the primes p for which p - 1 divides the index. | denominators |
| Euler's formula bounds the numerator. | bound |
| The cheapest odd primes are taken until they exceed the bound, skipping any that divides 2^index - 1. | selection, budgets |
| Voronoi's congruence gives the numerator's remainder modulo each one. | remainders |
| For most primes, its sum is laid out as a grid, and added up 512 numbers at a time. | cycles, tiling, diagonals, grids, strips |
| For the others, and for the spare, it's taken along chains of halvings. | halving |
| The Chinese remainder theorem joins the remainders. | joining |
| A spare prime checks the result. | bernoulli |

For a power sum, whose coefficients come from B(0) to B(K) by Faulhaber's formula:

| Step | Modules in src/ |
|-|-|
| Each coefficient's denominator comes from divisibility rules, and Euler's formula bounds its numerator. | denominators, bound |
| Primes of 49 bits are taken until they exceed each bound. | proth, selection |
| One power series for each prime gives the remainders of all of the numerators. | series, coefficients |
| They're joined eight numerators at a time, and a spare prime checks each result. | batch_joining, coefficients |
| The total is the formula's value. | power_sums |

Long numbers are kept in base 10,000, so printing takes no conversion (wholes, carrying, digits).
They're multiplied by a Fourier transform in floats (products, fourier), and the vector lanes do
their modular arithmetic in floats too (rows).

## What's proved
The theorems above are taken from the textbooks. These facts about `number` are proved for every
index:
- The denominator is exactly the product that the divisibility rule describes.
- The primes that are joined multiply to more than 4 × denominator × n! × (53/333)^n, which Euler's
  formula puts above the numerator of B(n). That they're all primes, suitable and different is only
  tested.
- The spare is a suitable prime above a million. That it isn't one of the others is only tested.
- Adding, multiplying and raising to a power modulo a word give the exact remainder. The vector
  lanes do most of the work, with arithmetic of their own, which is only tested.

Nothing is proved about `sum`. Its bounds, denominators and choice of primes are only tested.

## What's checked on every run
- Each reconstructed numerator has to have the right remainder modulo a spare prime, or nothing is
  printed. It's proved that `number` never skips this check, though the code that finds the two
  remainders is only tested. That `sum` makes the check is only tested.
- For `number`, the spare's remainder comes from the chains, so it checks the grids as well as the
  join. For `sum`, it comes from the same code as the others, so it catches a bad remainder or a
  bad join, but not a wrong series or denominator.
- A power sum's total has to come out whole.

## What's only tested
- The remainders, the joining, and so the numerator itself. Every digit is compared with other
  methods for all indexes to 300, and for some to 3,000. For a few larger ones, up to 5,000,000 in
  slow/, the tests check the length, the first 45 digits and the remainder modulo the denominator.
  Larger indexes haven't been run whole, though the largest primes are tested alone.
- Power sums, against adding up the powers: exactly for some exponents to 1,500, and modulo a prime
  for a few larger ones, up to 24,000 in slow/.
- Arithmetic on long numbers, including that rounding never changes a product, and all printing.
- That the digits are the same on 1, 2, 3, 7 and 16 threads.
