#!/usr/bin/env python3
"""Checks how the built program prints long tables, and what they cost.

With K as its argument, it checks just the table from 0 to K.
"""
import os
import resource
import subprocess
import sys
from contextlib import contextmanager
from math import isqrt

GIGABYTE = 10**9


def limit_time():
    """Ends a table that goes on working when it should have printed a line."""
    resource.setrlimit(resource.RLIMIT_CPU, (1800, 1800))


@contextmanager
def started(request, stdout=subprocess.PIPE):
    """Kills the program afterward, since some of these tables would take years."""
    command = [os.environ["PROGRAM"], *request.split()]
    with subprocess.Popen(
        command, stdout=stdout, stderr=subprocess.PIPE, bufsize=1 << 20, preexec_fn=limit_time
    ) as process:
        try:
            yield process
        finally:
            process.kill()


def output(request):
    with started(request) as process:
        text = process.stdout.read()
        assert process.wait() == 0, request
    return text


def cost(process):
    """Returns processor seconds, which depend little on what else is running, and peak bytes."""
    _, status, usage = os.wait4(process.pid, 0)
    assert status == 0, process.args
    return usage.ru_utime + usage.ru_stime, usage.ru_maxrss * (1 if sys.platform == "darwin" else 1024)


def seconds_for(request):
    with started(request, stdout=subprocess.DEVNULL) as process:
        return cost(process)[0]


def sieved_denominators(last):
    found = [1] * (last + 1)
    found[1] = 2
    is_prime = bytearray([1]) * (last + 2)
    for factor in range(2, isqrt(last + 1) + 1):
        is_prime[factor * factor :: factor] = bytes(len(range(factor * factor, last + 2, factor)))
    for prime in range(2, last + 2):
        if is_prime[prime]:
            step = max(prime - 1, 2)
            for index in range(step, last + 1, step):
                found[index] *= prime
    return found


def check_long_table(last):
    """Checks each line's index, sign and denominator, and compares some whole lines with `number`."""
    denominators, count = sieved_denominators(last), 0
    with started(f"table 0 {last}") as process:
        for index, line in enumerate(process.stdout):
            count += 1
            if index < 2 or index % 998 == 0 or index == last:
                assert line == b"%d " % index + output(f"number {index}"), f"line {index}"
            elif index % 2 == 1:
                assert line == b"%d 0\n" % index, f"line {index}"
            else:
                start = b"%d " % index
                assert line.startswith(start), f"the index of line {index}"
                assert line.startswith(start + b"-") == (index % 4 == 0), f"the sign of line {index}"
                assert line.endswith(b"/%d\n" % denominators[index]), f"the end of line {index}"
        seconds, memory = cost(process)

    assert count == last + 1, f"the table to {last} has {count} lines"
    assert memory < 2 * GIGABYTE, f"the table to {last} took {memory} bytes"
    assert seconds < 5 * seconds_for(f"sum {last}"), f"the table to {last} took {seconds} s"


def check_denominators(last):
    expected = b"".join(b"%d %d\n" % line for line in enumerate(sieved_denominators(last)))
    assert output(f"table 0 {last} --only denominator") == expected, "the denominators"


def check_against_single_numbers(first, last, step):
    indexes = range(first, last + 1, step)
    request = f"table {first} {last} --step {step}"
    assert output(request) == b"".join(b"%d " % n + output(f"number {n}") for n in indexes), request
    assert seconds_for(request) < 3 * sum(seconds_for(f"number {n}") for n in indexes), request


def check_first_line(first):
    """The table's other line would take a day."""
    with started(f"table {first} 100000000 --step {100_000_000 - first}") as process:
        assert process.stdout.readline() == b"%d " % first + output(f"number {first}"), first


def check_closed_output(options):
    with started(f"table 0 100000000 {options}") as process:
        assert process.stdout.readline() == b"0 1\n", options
        process.stdout.close()
        assert process.wait(timeout=60) == 3, options
        assert process.stderr.read().count(b"\n") == 1, options


if len(sys.argv) > 1:
    check_long_table(int(sys.argv[1]))
else:
    check_long_table(12_000)
    check_denominators(1_000_000)
    for table in [(99_995, 100_003, 1), (0, 100_000, 20_000), (5, 6000, 37)]:
        check_against_single_numbers(*table)
    for first in [0, 50_000, 99_999_999]:
        check_first_line(first)
    for options in ["", "--only denominator"]:
        check_closed_output(options)
