#!/usr/bin/env python3
"""Has the built program, $PROGRAM, judge many lines in any order with one long token among them.
The token should cost about what it does alone, and not that much again for each line."""
import os
import subprocess
import time
from pathlib import Path

LINES = 50_000
DIGITS = 1_000_000


def time_rejection(answer, output, limit=None):
    Path("answer").write_text("\n".join(answer))
    Path("output").write_text("\n".join(output))
    command = [os.environ["PROGRAM"], "check", "answer", "output", "--any-order", "--absolute", "1e-6"]
    start = time.monotonic()
    run = subprocess.run(command, capture_output=True, text=True, timeout=limit)
    assert run.returncode == 1 and run.stdout.startswith("rejected: "), run
    return time.monotonic() - start


def expect_quick(files_with, token):
    """`files_with` gives an answer and an output that have a token somewhere in them."""
    print(files_with.__name__, f"{token[:12]}…{token[-12:]}", flush=True)
    apart = time_rejection(*files_with("7.25")) + time_rejection(["0.5"], [token])
    time_rejection(*files_with(token), limit=2 + 10 * apart)


rising = [f"{n}.5" for n in range(LINES)]
nearby = [f"{n}.5000001" for n in range(LINES)]
integers = [str(n) for n in range(LINES)]


def first_in_output(token):
    return rising, [token] + nearby[1:]


def alone_in_answer(token):
    return [token], integers


expect_quick(alone_in_answer, "7" * DIGITS)
expect_quick(first_in_output, "12345." + "3" * DIGITS)
