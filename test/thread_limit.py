#!/usr/bin/env python3
"""Counts the built program's threads as it runs. No claim can speak of `--threads`."""
import os
import sys
import time
from pathlib import Path
from subprocess import DEVNULL

from program import started

if not Path("/proc/self/task").is_dir():
    Path(os.environ["SKIP_FILE"]).write_text("counting threads takes Linux's /proc\n")
    sys.exit()


def most_threads(limit, request):
    # STET_CORES allows more threads than the limit even on a machine that has few cores.
    variables, most = {**os.environ, "STET_CORES": "8"}, 0
    with started(f"--threads {limit} {request}", stdout=DEVNULL, env=variables) as process:
        while process.poll() is None:
            most = max(most, len(os.listdir(f"/proc/{process.pid}/task")))
            time.sleep(0.001)
    assert process.returncode == 0, request
    return most


for request in ["number 200000", "sum 12000 123456789", "table 0 12000"]:
    for limit in [1, 3]:
        most = most_threads(limit, request)
        assert most == limit, f"{request} used {most} threads, with a limit of {limit}"
