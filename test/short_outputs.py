#!/usr/bin/env python3
"""Has the built program, $PROGRAM, rejudge many outputs that are too short for a large answer.
They should cost about as much in any order as they do in order."""
import random

from harness import save, timed

MEMBERS = 200
rng = random.Random(2027)
lines = [f"{rng.uniform(0, 1000):.6f} {rng.uniform(0, 1000):.6f}\n" for _ in range(200_000)]


def time_rejudging(rules, limit=None):
    save("c/problems/A/rules.txt", rules)
    report, seconds = timed(["rejudge", "c"], 0, limit)
    assert report.startswith(f"Verdicts that would change: 0 of {MEMBERS}\n"), report
    assert report.splitlines()[-1].split()[:3] == ["A", "0", "0"], report
    return seconds


def expect_quick(rules, draw_output):
    print(repr(rules), draw_output.__name__, flush=True)
    for member in range(MEMBERS):
        save(f"c/submissions/{member}/A/1/1.out", draw_output())
    time_rejudging(f"{rules}\nany-order", limit=2 + 3 * time_rejudging(rules))


def zeros():
    return "0 0\n"


def right_lines():
    """None or some of the answer's lines, with or without its head, and perhaps cut short."""
    text = "".join(lines[:rng.randrange(2)] + rng.sample(lines, rng.choice([0, 1, 2, 100])))
    return rng.choice([text, text[:len(text) // 2], text.replace("\n", " ")])


def words():
    return rng.choice(["IMPOSSIBLE", "nan nan\n", "Segmentation fault\n"]) * rng.randrange(1, 100)


save("c/problems/A/1.ans", "".join(lines))
expect_quick("absolute 1e-6", zeros)
for rules in "", "head real\nrelative 1e-6", "columns text auto\nignore-case":
    expect_quick(rules, right_lines)
    expect_quick(rules, words)
