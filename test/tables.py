#!/usr/bin/env python3
"""Checks how the built program prints long tables, and what they cost.

With K as its argument, it checks just the table from 0 to K.
"""
import sys
from math import isqrt
from subprocess import PIPE

from program import cost, final_cost, output, started

GIGABYTE = 10**9


def seconds_for(request):
    return cost(request)[0]


def line_for(index):
    return f"{index} " + output(f"number {index}")


def sieved_denominators(last):
    found = [1] * (last + 1)
    found[1] = 2
    is_prime = bytearray([1]) * (last + 2)
    for factor in range(2, isqrt(last + 1) + 1):
        is_prime[factor * factor :: factor] = bytes(len(range(factor * factor, last + 2, factor)))
    for prime in range(2, last + 2):
        if is_prime[prime]:
            step = max(prime - 1, 2)
            for index in range(step, last + 1, step):
                found[index] *= prime
    return found


def check_long_table(last):
    """Checks each line's index, sign and denominator, and compares some whole lines with `number`."""
    denominators, count = sieved_denominators(last), 0
    with started(f"table 0 {last}") as process:
        for index, line in enumerate(map(bytes.decode, process.stdout)):
            count += 1
            if index < 2 or index % 998 == 0 or index == last:
                assert line == line_for(index), f"line {index}"
            elif index % 2 == 1:
                assert line == f"{index} 0\n", f"line {index}"
            else:
                start = f"{index} "
                assert line.startswith(start), f"the index of line {index}"
                assert line.startswith(start + "-") == (index % 4 == 0), f"the sign of line {index}"
                assert line.endswith(f"/{denominators[index]}\n"), f"the end of line {index}"
        seconds, memory = final_cost(process)

    assert count == last + 1, f"the table to {last} has {count} lines"
    assert memory < 2 * GIGABYTE, f"the table to {last} took {memory} bytes"
    assert seconds < 5 * seconds_for(f"sum {last}"), f"the table to {last} took {seconds} s"


def check_denominators(last):
    expected = "".join("%d %d\n" % line for line in enumerate(sieved_denominators(last)))
    assert output(f"table 0 {last} --only denominator") == expected, "the denominators"


def check_against_single_numbers(first, last, step):
    indexes = range(first, last + 1, step)
    request = f"table {first} {last} --step {step}"
    assert output(request) == "".join(map(line_for, indexes)), request
    assert seconds_for(request) < 3 * sum(seconds_for(f"number {n}") for n in indexes), request


def check_first_line(first):
    """The table's other line would take a day."""
    with started(f"table {first} 100000000 --step {100_000_000 - first}") as process:
        assert process.stdout.readline().decode() == line_for(first), first


def check_closed_output(options):
    with started(f"table 0 100000000 {options}", stderr=PIPE) as process:
        assert process.stdout.readline() == b"0 1\n", options
        process.stdout.close()
        assert process.wait(timeout=60) == 3, options
        assert process.stderr.read().count(b"\n") == 1, options


if len(sys.argv) > 1:
    check_long_table(int(sys.argv[1]))
else:
    check_long_table(12_000)
    check_denominators(1_000_000)
    for table in [(99_995, 100_003, 1), (0, 100_000, 20_000), (5, 6000, 37)]:
        check_against_single_numbers(*table)
    for first in [0, 50_000, 99_999_999]:
        check_first_line(first)
    for options in ["", "--only denominator"]:
        check_closed_output(options)
