#!/usr/bin/env python3
"""Has the built program, $PROGRAM, reject a runaway that prints digits with no spaces. That should
take under ten times as long as the same file of letters does."""
from functools import cache

from harness import MB, save, timed

answer, output = "c/problems/A/1.ans", "c/submissions/ann/A/1/1.out"


def time_both(rules, reason, limits=(None, None), changes=0):
    """Returns the times of check and rejudge."""
    save("c/problems/A/rules.txt", "\n".join(rules))
    options = [word for rule in rules for word in f"--{rule}".split()]
    verdict, check_seconds = timed(["check", answer, output, *options], 1, limits[0])
    assert f": {reason}\n" in verdict, verdict
    report, rejudge_seconds = timed(["rejudge", "c"], 0, limits[1])
    assert f"Verdicts that would change: {changes} of 1\n" in report, report
    return check_seconds, rejudge_seconds


@cache
def time_of_letters(size, rules):
    save(answer, "1\n")
    save(output, "x" * size)
    return time_both(rules, "not a finite number")


def expect_quick(expected, rules, token, reason, changes=0):
    for order in (), ("any-order",):
        print(expected[:12], *rules, *order, f"{token[:12]}…{token[-12:]}", flush=True)
        limits = [1 + 10 * seconds for seconds in time_of_letters(round(len(token), -6), order)]
        save(answer, expected)
        save(output, token)
        time_both((*rules, *order), reason, limits, changes)


expect_quick("1", [], "1" * 200 * MB, "a different integer")
expect_quick("0.5", ["absolute 1e-6"], "1" * 200 * MB, "beyond the tolerance")

# The digits may be in any part of a number, and the answer may hold anything.
ones, zeros = "1" * 40 * MB, "0" * 40 * MB
for token in f"-{ones}.5", f"0.{ones}", f"0.4999989{ones}", f"0.{zeros}1", f"{zeros}2", f"1e{ones}", f"1e-{ones}":
    expect_quick("0.5", ["absolute 1e-6"], token, "beyond the tolerance")
expect_quick("1", [], f"1.{zeros}1", "a different integer", changes=1)  # as a float, it's 1
expect_quick("7" * 1000, ["relative 1e-9", "columns real"], ones, "beyond the tolerance", changes=1)  # both are inf
expect_quick("YES", ["ignore-case"], ones, "a different word")
expect_quick("1", [], f"{ones}e", "not a finite number")
