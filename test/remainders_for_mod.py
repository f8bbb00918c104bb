#!/usr/bin/env python3
"""Compares the remainders from `--mod` with the fractions that the built program prints."""
import random
from math import ceil, isqrt
from subprocess import DEVNULL

from program import OutOfTime, cost, output, remainder, started

# The largest prime that's allowed, the one with the largest primitive root, and a divisor of
# 2^64 - 1, which the multiplier 2 wouldn't suit for each 64th index.
LARGE_PRIMES = [99_999_989, 90_441_961, 6_700_417]


def seconds_for(request, limit):
    """Returns the processor seconds of a run that's stopped at the limit, and checks its memory."""
    try:
        seconds, memory = cost(request, limit)
    except OutOfTime:
        return limit
    assert memory < 2 * 10**9, request
    return seconds


def reduced(fraction, prime):
    numerator, _, denominator = fraction.strip().partition("/")
    below = remainder(denominator or "1", prime)
    if below == 0:
        return "undefined"
    return str(remainder(numerator, prime) * pow(below, -1, prime) % prime)


def check_table(request, primes):
    lines = [line.split() for line in output(request).splitlines()]
    for prime in primes:
        expected = [f"{index} {reduced(fraction, prime)}" for index, fraction in lines]
        found = output(f"{request} --mod {prime}").splitlines()
        assert found == expected, f"{request} modulo {prime}"


def check_number(index, primes):
    fraction = output(f"number {index}")
    for prime in primes:
        found = output(f"number {index} --mod {prime}", seconds=5)
        assert found == reduced(fraction, prime) + "\n", f"B({index}) modulo {prime}"


def check_against_numbers(first, last, step, prime):
    """Compares a table's first and last lines, and some between, with single remainders."""
    request = f"table {first} {last} --step {step} --mod {prime}"
    lines = output(request, seconds=10).splitlines(keepends=True)
    indexes = range(first, last + 1, step)
    assert [int(line.split()[0]) for line in lines] == list(indexes), request
    for row in {*range(0, len(lines), len(lines) // 4 + 1), *range(len(lines))[-4:]}:
        index = indexes[row]
        assert lines[row] == f"{index} " + output(f"number {index} --mod {prime}"), request


def check_search(prime):
    """Checks a whole search for irregular indexes, and compares some of its lines with `number`."""
    last = prime - 3
    lines = output(f"table 2 {last} --step 2 --mod {prime}", seconds=10).splitlines()
    found = dict(map(int, line.split()) for line in lines)
    assert list(found) == list(range(2, last + 1, 2)), f"the indexes for {prime}"
    for index in [*range(2, last, 9998), last]:
        expected = reduced(output(f"number {index}"), prime)
        assert str(found[index]) == expected, f"B({index}) for {prime}"

    # The sum of C(p - 1, k) * B(k) for k below p - 1 is 0, and C(p - 1, k) is (-1)^k modulo p. So
    # these lines add up to -3/2, and a wrong one anywhere shows here.
    assert (2 * sum(found.values()) + 3) % prime == 0, f"the total for {prime}"


def check_time(request, prime):
    """Remainders may take twice as long as the fractions, or a second if that's more."""
    request = f"--threads 1 {request}"
    seconds = seconds_for(f"{request} --mod {prime}", limit=10)
    assert seconds < 10, f"{request} --mod {prime} was stopped"
    if seconds > 1:
        fractions = seconds_for(request, limit=ceil(seconds / 2))
        assert seconds <= 2 * fractions, f"{request} --mod {prime} took {seconds} s"


def is_prime(number):
    return all(number % factor for factor in range(2, isqrt(number) + 1))


def check_any_time(rng):
    """Draws a table of any length and spacing, and a prime of any size."""
    last = rng.choice([100_000, rng.randrange(100_000), rng.randrange(10_000)])
    first = last - rng.choice([last, round(last ** rng.random())])
    step = rng.choice([1, 2, round(10_000 ** rng.random())])
    limit = rng.choice([100_000_000, round(10 ** rng.uniform(4, 8))])
    check_time(f"table {first} {last} --step {step}", next(filter(is_prime, range(limit, 1, -1))))


def check_closed_output(prime):
    """The whole table would take days."""
    with started(f"table 2 100000000 --step 2 --mod {prime}", stderr=DEVNULL) as process:
        assert process.stdout.readline() == b"2 %d\n" % pow(6, -1, prime)
        process.stdout.close()
        assert process.wait(timeout=60) == 3


small_primes = list(filter(is_prime, range(2, 110)))
check_table("table 0 1500", [*small_primes, 691, 1499, 8191, 65_537])
check_table("table 0 130", LARGE_PRIMES)
check_table("table 1001 9000 --step 37", [37, 149, 3617, 131_071])
check_table("table 2 10000 --step 4", [9973, *LARGE_PRIMES])
check_table("table 0 700 --step 2", [691])

# These end on each side of where the recurrence stops: at 100,000, or 3 below the prime.
for prime in [99_991, 100_003, 1_000_003, 99_999_989]:
    check_against_numbers(0, 100_004, 2, prime)
check_against_numbers(0, 99_992, 2, 99_991)
check_against_numbers(50_001, 100_000, 7, 90_441_961)

# These are multiples of a prime or of one less, or powers to which 2 is 1 modulo a prime.
for index in [100_002, 131_070, 131_072, 131_074]:
    check_number(index, [2, 3, 65_537, 100_003, 131_071, *LARGE_PRIMES])

assert output("--threads 2 number 99999998 --mod 99999989", seconds=5) == "93181808\n"
far_apart = output("table 10 100000000 --step 99999988 --mod 99999989")
assert far_apart == "10 25757573\n99999998 93181808\n"
assert output("number 99999988 --mod 99999989", seconds=5) == "undefined\n"
for prime in [100_003, 65_537, 131_071]:
    check_search(prime)
check_closed_output(99_999_989)

rng = random.Random(1)
for _ in range(100):
    check_any_time(rng)
check_time("table 0 10000", 99_999_989)
