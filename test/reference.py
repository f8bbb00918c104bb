#!/usr/bin/env python3
"""Compares the built program with methods that it doesn't use.

With `number INDEX`, `sum K N` or `total K N` as its arguments, it checks just that large answer.
"""
import sys
from decimal import MAX_EMAX, MIN_EMIN, Context, Decimal, setcontext
from fractions import Fraction
from math import gcd, isqrt, prod

from program import output, remainder, started

sys.set_int_max_str_digits(0)
setcontext(Context(prec=60, Emax=MAX_EMAX, Emin=MIN_EMIN))
PI = Decimal("3.14159265358979323846264338327950288419716939937510582097494459")

# Large power sums are checked modulo this, which has to be above the exponent + 1.
PRIME = 100_003


def tangent_numbers(count):
    """Returns a list whose item k is the kth tangent number, by Brent and Harvey's method."""
    numbers = [0, 1]
    for k in range(2, count + 1):
        numbers.append((k - 1) * numbers[k - 1])
    for k in range(2, count + 1):
        for j in range(k, count + 1):
            numbers[j] = (j - k) * numbers[j - 1] + (j - k + 2) * numbers[j]
    return numbers


def check_every_digit(indexes):
    tangents = tangent_numbers(max(indexes) // 2)
    lines = output(f"table 0 {max(indexes)}").splitlines()
    for n in range(2, max(indexes) + 1, 2):
        expected = Fraction((-1) ** (n // 2 - 1) * n * tangents[n // 2], 2**n * (2**n - 1))
        assert lines[n] == f"{n} {expected}", f"the table's line for {n}"
        if n in indexes:
            assert output(f"number {n}") == f"{expected}\n", f"B({n})"


def check_large_number(n):
    numerator, denominator = output(f"number {n}", seconds=None).strip().split("/")
    sign = -1 if numerator.startswith("-") else 1
    digits = numerator.removeprefix("-")
    assert sign == (-1) ** (n // 2 - 1), f"the sign of B({n})"

    # By von Staudt and Clausen, adding 1/p for these primes makes a whole number. That checks all
    # of the digits, modulo the denominator.
    candidates = [d + 1 for d in range(1, n + 1) if n % d == 0]
    primes = [p for p in candidates if all(p % q for q in range(2, isqrt(p) + 1))]
    product = prod(primes)
    assert int(denominator) == product, f"the denominator of B({n})"
    assert (remainder(numerator, product) + sum(product // p for p in primes)) % product == 0

    # Euler's formula gives the length and the leading digits. At this size, zeta(n) rounds to 1.
    expected = 2 * product * prod(Decimal(k) for k in range(1, n + 1)) / (2 * PI) ** n
    actual = Decimal(digits[:50]).scaleb(len(digits) - 50)
    assert abs(actual / expected - 1) < Decimal("1e-45"), f"the leading digits of B({n})"


def terms_of(formula):
    """Yields each term's numerator and denominator, as text, and its power."""
    for term in formula.removeprefix("S(n) = ").replace(" - ", " + -").split(" + "):
        factor, _, power = term.partition("n")
        coefficient = {"": "1", "-": "-1"}.get(factor, factor.removesuffix("*"))
        numerator, _, denominator = coefficient.partition("/")
        yield numerator, denominator or "1", int(power.removeprefix("^") or 1)


def evaluate(formula, n):
    return sum(Fraction(int(a), int(b)) * n**power for a, b, power in terms_of(formula))


def check_power_sum(exponent, n):
    formula, total = output(f"sum {exponent} {n}").splitlines()
    expected = sum(i**exponent for i in range(1, n + 1))
    assert total == f"S({n}) = {expected}", f"the total for exponent {exponent}"
    assert evaluate(formula, n) == expected, f"the formula for {exponent}"


def check_total(exponent, n, total):
    """Checks the total's line modulo the prime, and returns its remainder."""
    # The powers repeat modulo the prime, and each whole round adds up to 0.
    expected = sum(pow(i, exponent, PRIME) for i in range(1, n % PRIME + 1)) % PRIME
    assert remainder(total.removeprefix(f"S({n}) = "), PRIME) == expected, f"the total for {exponent}"
    return expected


def check_total_alone(exponent, n):
    """Drops the formula as it's printed, since it may be too large to keep."""
    with started(f"sum {exponent} {n}", seconds=None, text=True) as process:
        while (piece := process.stdout.readline(1 << 20)) and not piece.endswith("\n"):
            pass
        total = process.stdout.read().strip()
        assert process.wait() == 0, f"the exit code for {exponent}"
    check_total(exponent, n, total)


def check_large_power_sum(exponent, n):
    """Checks the formula and the total modulo the prime."""
    formula, total = output(f"sum {exponent} {n}", seconds=None).splitlines()
    expected = check_total(exponent, n, total)

    value = 0
    for numerator, denominator, power in terms_of(formula):
        below = int(denominator)
        above = remainder(numerator, PRIME * below)
        assert gcd(above, below) == 1, f"the coefficient of n^{power} isn't in lowest terms"
        value += above * pow(below, -1, PRIME) * pow(n, power, PRIME)
    assert value % PRIME == expected, f"the formula for {exponent}"


def multiple_of_most_spares():
    """Returns the product of the first spare primes, as many as Linux allows in one argument."""
    product, limit = 1, 10**131_071
    for candidate in range(281_473_567_424_513, 0, -(3 << 25)):
        if pow(3, candidate // 2, candidate) == candidate - 1:
            if product * candidate >= limit:
                return product
            product *= candidate


if sys.argv[1:2] == ["number"]:
    check_large_number(int(sys.argv[2]))
elif sys.argv[1:2] == ["sum"]:
    check_large_power_sum(int(sys.argv[2]), int(sys.argv[3]))
elif sys.argv[1:2] == ["total"]:
    check_total_alone(int(sys.argv[2]), int(sys.argv[3]))
else:
    check_every_digit([*range(2, 2600, 38), 720, 2048, 2520, 3000])
    for index in [30_030, 110_880, 262_146]:
        check_large_number(index)
    for exponent in [0, 1, 10, 101, 1500]:
        check_power_sum(exponent, 1000)
    for exponent, n in [(7, 7**50_000), (2000, 3**2095), (5001, 1_234_567_890_123), (10_000, 10**6)]:
        check_large_power_sum(exponent, n)
    check_large_power_sum(5, multiple_of_most_spares())
    check_large_power_sum(3000, 281_473_567_424_513 * 281_472_057_475_073)
