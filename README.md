# bernoulli

Prints exact Bernoulli numbers, and exact formulas for sums of powers. Each numerator is worked out
modulo many small primes, on all cores, and the remainders are joined in a balanced tree.

Build it with `stet release -o out/bernoulli`, and then:

    $ out/bernoulli number 12
    -691/2730
    $ out/bernoulli sum 4
    S(n) = 1/5*n^5 + 1/2*n^4 + 1/3*n^3 - 1/30*n
    $ out/bernoulli sum 2 100
    S(n) = 1/3*n^3 + 1/2*n^2 + 1/6*n
    S(100) = 338350
    $ out/bernoulli --threads 2 number 100000 | wc -c
    376791

- `number INDEX` prints B(INDEX) in lowest terms. B(1) is -1/2.
- `sum K [N]` prints the formula for S(n) = 1^K + 2^K + … + n^K, and with N, the total S(N).
- INDEX and K may be 0 to 100,000,000. N may have any number of digits.
- The exit code is 1 if a spare prime's check fails, 2 for a wrong argument, and 3 if the output
  can't be written.

Ten times the index takes up to 100 times as long. These times are from four cores with AVX-512.
With only AVX2, the large ones take about twice as long.

| Request | Digits | Time | Memory |
|-|-:|-:|-:|
| `number 10000` | 27,691 | 0.03 s | under 15 MB |
| `number 100000` | 376,772 | 0.4 s | under 15 MB |
| `number 1000000` | 4,767,554 | 10 s | 114 MB |
| `number 2500000` | 12,913,689 | 50 s | 278 MB |
| `sum 1000 1000000` | 0.5 million | 0.2 s | 13 MB |
| `sum 10000 1000000` | 75 million | 15 s | 200 MB |

## How it works
| Step | Module in src/ |
|-|-|
| The denominator is the product of the primes p for which p - 1 divides the index. | denominators |
| Euler's formula bounds the numerator. | bound |
| Odd primes are taken in order until they exceed the bound, skipping any that divides 2^index - 1. | selection |
| Voronoi's congruence gives the numerator's remainder modulo each one. | remainders, halving |
| The Chinese remainder theorem joins the remainders. | joining |
| One more prime checks the result. | bernoulli |
| Faulhaber's formula turns B(0) to B(K) into a power sum. | power_sums |

## What's proved
The theorems above are taken from the textbooks. These facts about the code are proved for every
index:
- The denominator is exactly the product that the divisibility rule describes.
- The primes that are joined multiply to more than 4 × denominator × n! × (53/333)^n, which Euler's
  formula puts above the numerator of B(n). None is unsuitable, and none is used twice. That the
  sieve lists only primes is just tested.
- The spare is a suitable prime above a million, and isn't one of the others.
- Adding, multiplying and raising to a power modulo a word give the exact remainder. The vector
  lanes have arithmetic of their own, which is only tested.

## What's checked on every run
- Each reconstructed numerator has to have the right remainder modulo the spare prime, or nothing is
  printed. It's proved that none skips this check. The spare's remainder comes from the same code as
  the others, so the check catches a bad remainder or a bad join, but not a wrong congruence.
- A power sum's total has to come out whole.

## What's only tested
- The remainders, the joining, and so the numerator itself. Every digit is compared with other
  methods for all indexes to 300, and for some to 3,000. For a few larger ones, up to 2,500,000 in
  slow/, the tests check the length, the first 45 digits and the remainder modulo the denominator.
  Larger indexes haven't been run whole, though the largest primes are tested alone.
- Power sums, against adding up the powers, and all printing.
- That the digits are the same on 1, 2, 3, 7 and 16 threads.
