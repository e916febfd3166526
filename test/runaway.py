#!/usr/bin/env python3
"""Has the built program, $PROGRAM, judge outputs that have far more tokens than their answers."""
import os
import resource
import subprocess
from pathlib import Path

PROGRAM = os.environ["PROGRAM"]
MB = 1_000_000
SURPLUS = 'rejected: line 2, token 1: got "1", expected nothing more\n'


def save(path, text, times=1):
    Path(path).parent.mkdir(parents=True, exist_ok=True)
    with open(path, "w") as file:
        for _ in range(times):
            file.write(text)


def expect(args, code, printed):
    run = subprocess.run([PROGRAM, *args], capture_output=True, text=True)
    assert (run.returncode, run.stdout, run.stderr) == (code, printed, ""), run

    # This is the peak of the largest process, and the C module has one of its own.
    peak = resource.getrusage(resource.RUSAGE_CHILDREN).ru_maxrss * 1024
    assert 2 * peak < 1000 * MB, f"{args} took {peak // MB} MB in one process"


def expect_others_judged(rule):
    save("c/problems/A/rules.txt", rule)
    expect(["rejudge", "c"], 0, f"""\
Verdicts that would change: 1 of 3
cho/A/1: accepted -> rejected
  test 1: line 1, token 1: got "nan", expected "1": not a finite number

Member  Solved  Would be  Change
bob          1         1
ann          0         0
cho          1         0      -1

Problem  Solvers  Would be  Change  Rules
A              2         1      -1  exact{", any order" if rule else ""}
""")


answer, runaway = "c/problems/A/1.ans", "c/submissions/ann/A/1/1.out"
save(answer, "1\n")
save(runaway, "1\n" * (MB // 2), times=200)
save("c/submissions/bob/A/1/1.out", "1\n")
save("c/submissions/cho/A/1/1.out", "nan\n")

expect(["check", answer, runaway], 1, SURPLUS)
expect(["check", answer, runaway, "--any-order"], 1, SURPLUS)
expect_others_judged("")
expect_others_judged("any-order")
