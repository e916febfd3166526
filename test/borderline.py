#!/usr/bin/env python3
"""Has the built program, $PROGRAM, write borderline outputs for random answers, and measures the
files with Python's fractions."""
import random
from fractions import Fraction
from pathlib import Path

from harness import run, save

rng = random.Random(2027)


def draw_decimal():
    digits = rng.randrange(10 ** rng.randrange(25))
    form = rng.choice([f"{digits}.", f".{digits}", f"{digits}.50", f"{digits}e{rng.randrange(-70, 70)}"])
    return rng.choice(["", "+", "-"]) + form


def read(folder, name):
    return Path(folder, f"{name}.out").read_text(encoding="utf-8").split()


# The first 60 answers go by their spellings. In the rest, each number is spelled like another kind.
for case in range(90):
    absolute, relative = rng.choice(["0", "0.1", "1e-6", "5e3"]), rng.choice(["0", "0.25", "1e-9", "3"])
    integer = str(rng.randrange(-10**30, 10**30))
    answer = [draw_decimal(), "예", integer, draw_decimal()]
    options = []
    if case >= 60:
        answer[:3] = [str(rng.randrange(-999, 999)), draw_decimal(), rng.choice([f"{integer}.00", f"{integer}e45"])]
        integer, options = int(Fraction(answer[2])), ["--columns", "real,text,integer,real"]
    save("answer", " ".join(answer))
    folder = f"samples{case}"
    command = ["borderline", "answer", folder, "--absolute", absolute, "--relative", relative, *options]
    table = run(command).stdout

    for side, label, sign in [("upper", "plus", 1), ("lower", "minus", -1)]:
        at, past = read(folder, f"at-{side}-limit"), read(folder, f"past-{side}-limit")
        for column in (0, 3):
            want = Fraction(answer[column])
            slack = max(Fraction(absolute), Fraction(relative) * abs(want))
            assert Fraction(at[column]) == want + sign * slack, (command, answer, at)
        assert at[1:3] == answer[1:3] and past[:3] == answer[:3], (command, answer, at, past)

        # The excess is a 1, in the 20th place after the limit's last digit.
        mantissa, _, exponent = at[3].partition("e")
        last_place = int(exponent or 0) - len(mantissa.partition(".")[2])
        excess = Fraction(past[3]) - Fraction(at[3])
        assert excess == sign * Fraction(10) ** (last_place - 20), (command, answer, past)

        neighbor = [*answer[:2], str(int(integer) + sign), answer[3]]
        assert read(folder, f"integer-{label}-one") == neighbor, (command, answer)

    accepted = [row.split()[0] for row in table.splitlines() if row.split()[2] == "accepted"]
    assert accepted == ["at-upper-limit.out", "at-lower-limit.out", "integers-with-point.out"], table
