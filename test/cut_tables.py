#!/usr/bin/env python3
"""Cuts the built program's tables short. A line only counts once it has its newline."""
import random
import signal
from pathlib import Path
from subprocess import PIPE

from program import output, started

ADVICE = "; drop a last line that has no newline\n"


def cut_at(size, request):
    """Returns what's written to a file that's limited to this size, and the message."""
    with open("table", "wb") as file:
        with started(request, file_size=size, stdout=file, stderr=PIPE, text=True) as process:
            message = process.stderr.read()
            assert process.wait() == 3, f"{request}, cut at {size}"
    return Path("table").read_text(), message


def expect_warning(message, reason):
    expected = f'bernoulli: the output is incomplete: "standard output": {reason}{ADVICE}'
    assert message == expected, message


def expect_recovery(text, first, last, step, options):
    """Does as README.md says: drops a last line that has no newline, and starts again."""
    kept = text[: text.rfind("\n") + 1]
    again = int(kept.splitlines()[-1].split()[0]) + step if kept else first
    whole, rest = (output(f"table {n} {last} --step {step} {options}") for n in (first, again))
    assert kept + rest == whole, f"table {first} {last} --step {step} {options}, after {len(text)}"


def check_any_cut(rng, options):
    first, step = rng.randrange(50), rng.randrange(1, 5)
    last = first + rng.choice([0, 3, 100, 1500])
    request = f"table {first} {last} --step {step} {options}"
    text, message = cut_at(rng.randrange(len(output(request))), request)
    expect_warning(message, "it's too large")
    expect_recovery(text, first, last, step, options)


def check_interrupt():
    """The table is far longer than a pipe holds, so Ctrl-C stops it partway, with no message."""
    with started("table 0 3000", stderr=PIPE, text=True) as process:
        text = process.stdout.read(500_000)
        process.send_signal(signal.SIGINT)
        text += process.stdout.read()
        assert (process.wait(), process.stderr.read()) == (-signal.SIGINT, "")
    expect_recovery(text, 0, 3000, 1, "")


# The right line is `426 5421`.
text, message = cut_at(2048, "table 2 100000 --step 2 --mod 100003")
assert text.endswith("\n426 5")
expect_warning(message, "it's too large")

rng = random.Random(1)
for options in ["", "--only numerator", "--only denominator", "--mod 37", "--mod 100003"]:
    for _ in range(30):
        check_any_cut(rng, options)
check_interrupt()
