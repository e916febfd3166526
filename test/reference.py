#!/usr/bin/env python3
"""Rejudges a random contest with the built program, $PROGRAM, and with Python's fractions and
floats, and expects the same changed verdicts and solved counts."""
import itertools
import os
import random
import re
import subprocess
from decimal import Decimal, getcontext
from fractions import Fraction
from pathlib import Path

getcontext().prec = 200
rng = random.Random(2027)


def is_number(token):
    return re.fullmatch(r"[+-]?(\d+\.?\d*|\.\d+)([eE][+-]?\d+)?", token)


def new_match(want, got, absolute, relative):
    if not is_number(want) or not is_number(got):
        return want == got
    error = abs(Fraction(want) - Fraction(got))
    if re.fullmatch(r"[+-]?\d+", want):
        return error == 0
    return error <= max(Fraction(absolute), Fraction(relative) * abs(Fraction(want)))


def old_match(want, got, absolute, relative):
    try:
        error = abs(float(want) - float(got))
    except ValueError:
        return want == got
    return not (error > float(absolute) and error > float(relative) * abs(float(want)))


def passes(match, answer, output, limits):
    return all(match(want, got, *limits) for want, got in zip(sum(answer, []), sum(output, [])))


def draw_token():
    integer = str(rng.randrange(-10**25, 10**25) // 10 ** rng.randrange(25))
    return rng.choice(["예", integer, f"{rng.uniform(-9, 9):.2f}", f"{rng.uniform(-9, 9):.3e}"])


def disturb(token, absolute, relative):
    if not is_number(token) or rng.random() < 0.7:
        return token
    value, side = Decimal(token), rng.choice([-1, 1])
    limit = value + side * max(Decimal(absolute), Decimal(relative) * abs(value))
    hair = Decimal("1e-40")
    return str(rng.choice([limit, limit, limit + hair, limit - hair, value + side, f"{value:e}", "nan", "inf"]))


def save(path, lines):
    Path(path).parent.mkdir(parents=True, exist_ok=True)
    Path(path).write_text("".join(" ".join(line) + "\n" for line in lines), encoding="utf-8")


members = [f"회원{n}" for n in range(12)]
changes, solved_before, solved_now = set(), set(), set()
for problem in "ABCDEFGHIJKLMNOPQRST":
    limits = rng.choice(["0", "0.1", "1e-6"]), rng.choice(["0", "0.25", "1e-9"])
    any_order = rng.random() < 0.4
    rules = [["absolute", limits[0]], ["relative", limits[1]], ["any-order"] * any_order]
    save(f"c/problems/{problem}/rules.txt", rules)
    answers = [[[draw_token(), draw_token()] for _ in range(size)] for size in (1, 3)]
    for test, answer in enumerate(answers):
        save(f"c/problems/{problem}/{test}.ans", answer)

    for member, attempt in itertools.product(members, range(3)):
        before = now = True
        for test, answer in enumerate(answers):
            output = [[disturb(token, *limits) for token in line] for line in answer]
            if rng.random() < 0.2:
                rng.shuffle(output)
            save(f"c/submissions/{member}/{problem}/{attempt}/{test}.out", output)
            orders = itertools.permutations(output) if any_order else [output]
            before &= passes(old_match, answer, output, limits)
            now &= any(passes(new_match, answer, order, limits) for order in orders)
        if before != now:
            changes.add((f"{member}/{problem}/{attempt}", "accepted" if now else "rejected"))
        if before:
            solved_before.add((member, problem))
        if now:
            solved_now.add((member, problem))

report = subprocess.check_output([os.environ["PROGRAM"], "rejudge", "c"], encoding="utf-8")
assert {verdict for _, verdict in changes} == {"accepted", "rejected"}
assert set(re.findall(r"^(\S+): \w+ -> (\w+)\n  test \d: line \d, token \d", report, re.M)) == changes

rows = {name: (int(a), int(b)) for name, a, b in re.findall(r"^(\w+) +(\d+) +(\d+)", report, re.M)}
assert len(rows) == len(members) + 20
for name, counts in rows.items():
    assert counts == tuple(sum(name in solve for solve in solved) for solved in (solved_before, solved_now)), name
print(f"{len(changes)} changed verdicts agree")
