#!/usr/bin/env python3
"""Cuts the built program's tables short. A line only counts once it has its newline."""
import os
import resource
import subprocess
from pathlib import Path

ADVICE = "; drop a last line that has no newline\n"


def command(request):
    return [os.environ["PROGRAM"], *request.split()]


def cut_at(size, request):
    """Returns what's written to a file that's limited to this size, and the message."""
    with open("table", "wb") as file:
        ended = subprocess.run(
            command(request),
            stdout=file,
            stderr=subprocess.PIPE,
            text=True,
            preexec_fn=lambda: resource.setrlimit(resource.RLIMIT_FSIZE, (size, size)),
        )
    assert ended.returncode == 3, f"{request}, cut at {size}"
    return Path("table").read_text(), ended.stderr


def expect_warning(message, reason):
    expected = f'bernoulli: the output is incomplete: "standard output": {reason}{ADVICE}'
    assert message == expected, message


# The right line is `426 5421`.
text, message = cut_at(2048, "table 2 100000 --step 2 --mod 100003")
assert text.endswith("\n426 5")
expect_warning(message, "it's too large")
