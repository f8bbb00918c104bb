"""Runs the built program for the scripts beside this, and reduces the long numbers that it prints.

Limits and costs are in processor seconds, which depend little on what else is running.
"""
import os
import resource
import signal
import subprocess
import sys
from contextlib import contextmanager

# This ends a run that goes on working when it should have printed a line.
MAX_SECONDS = 1800


class OutOfTime(Exception):
    pass


@contextmanager
def started(request, seconds=MAX_SECONDS, file_size=None, stdout=subprocess.PIPE, **options):
    """Yields the process, and kills it afterward, since some requests would take years.

    A limit of None leaves that resource as it is. Any other options go to Popen.
    """

    def prepare():
        # A script that's run in the background would hand down an ignored Ctrl-C.
        signal.signal(signal.SIGINT, signal.SIG_DFL)
        for kind, limit in [(resource.RLIMIT_CPU, seconds), (resource.RLIMIT_FSIZE, file_size)]:
            if limit is not None:
                resource.setrlimit(kind, (limit, limit))

    command = [os.environ["PROGRAM"], *request.split()]
    with subprocess.Popen(
        command, stdout=stdout, bufsize=1 << 20, preexec_fn=prepare, **options
    ) as process:
        try:
            yield process
        finally:
            process.kill()


def output(request, seconds=MAX_SECONDS):
    """Returns the text of a run, which has to succeed."""
    with started(request, seconds) as process:
        text = process.stdout.read().decode()
        assert process.wait() == 0, request
    return text


def final_cost(process):
    """Waits for a run, which has to succeed, and returns its seconds and its peak bytes."""
    _, status, usage = os.wait4(process.pid, 0)
    process.returncode = os.waitstatus_to_exitcode(status)
    if -process.returncode in (signal.SIGXCPU, signal.SIGKILL):
        raise OutOfTime(process.args)
    assert process.returncode == 0, process.args
    memory_unit = 1 if sys.platform == "darwin" else 1024
    return usage.ru_utime + usage.ru_stime, usage.ru_maxrss * memory_unit


def cost(request, seconds=MAX_SECONDS):
    """Returns the seconds and the peak bytes of a run whose output is thrown away."""
    with started(request, seconds, stdout=subprocess.DEVNULL) as process:
        return final_cost(process)


def remainder(number, modulus):
    """Reduces a number's text, which may have a sign. int() would be slow for all of it at once."""
    digits, rest = number.removeprefix("-"), 0
    for at in range(0, len(digits), 1000):
        piece = digits[at : at + 1000]
        rest = (rest * pow(10, len(piece), modulus) + int(piece)) % modulus
    return -rest % modulus if number.startswith("-") else rest
