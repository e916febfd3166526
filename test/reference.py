#!/usr/bin/env python3
"""Rejudges a random contest with the built program, $PROGRAM, and with Python's fractions and
floats, and expects the same changed verdicts, causes, reruns and solved counts."""
import itertools
import random
import re
from decimal import Decimal, getcontext
from fractions import Fraction
from pathlib import Path

from harness import run, save

getcontext().prec = 200
rng = random.Random(2027)


def is_number(token):
    return re.fullmatch(r"[+-]?(\d+\.?\d*|\.\d+)([eE][+-]?\d+)?", token)


def new_match(want, got, kind, absolute, relative, ignores_case):
    if ignores_case and kind != "text" and not is_number(want):
        return want.encode().upper() == got.encode().upper()  # Bytes have a case only from A to Z.
    if kind == "text" or not is_number(want) or not is_number(got):
        return want == got
    error = abs(Fraction(want) - Fraction(got))
    if kind == "integer" or kind == "auto" and re.fullmatch(r"[+-]?\d+", want):
        return error == 0
    return error <= max(Fraction(absolute), Fraction(relative) * abs(Fraction(want)))


def old_match(want, got, _kind, absolute, relative, _ignores_case):
    try:
        error = abs(float(want) - float(got))
    except ValueError:
        return want == got
    return not (error > float(absolute) and error > float(relative) * abs(float(want)))


def kind_at(row, column, heads, columns):
    kinds = heads[row] if row < len(heads) else columns or ["auto"]
    return kinds[column] if column < len(kinds) else kinds[-1]


def kinds_of(answer, layout):
    return [kind_at(row, column, *layout) for row, line in enumerate(answer) for column in range(len(line))]


def passes(match, answer, output, layout, limits):
    wanted, given = sum(answer, []), sum(output, [])
    return len(wanted) == len(given) and all(
        match(*place, *limits) for place in zip(wanted, given, kinds_of(answer, layout))
    )


def pairs_off(answer, output, layout, limits):
    lines, top = [line for line in output if line], len(layout[0])
    orders = (lines[:top] + list(rest) for rest in itertools.permutations(lines[top:]))
    return any(
        list(map(len, order)) == list(map(len, answer)) and passes(new_match, answer, order, layout, limits)
        for order in orders
    )


def draw_layout():
    def draw_kinds():
        return rng.choices(["real", "integer", "text", "auto"], k=rng.randint(1, 3))

    return [draw_kinds() for _ in range(rng.randrange(3))], rng.choice([None, draw_kinds(), draw_kinds()])


def draw_token(kind, has_letters):
    if has_letters and rng.random() < 0.5:
        return rng.choice(["YES", "yes", "No", "서울A", "café", "1e+", "a_b"])
    integer = str(rng.randrange(-10**25, 10**25) // 10 ** rng.randrange(25))
    if kind == "integer":
        return rng.choice(["예", integer, f"{integer}.0", f"{integer}e2", f"{integer}0e-1"])
    return rng.choice(["예", integer, f"{rng.uniform(-9, 9):.2f}", f"{rng.uniform(-9, 9):.3e}"])


def disturb(token, absolute, relative, _ignores_case):
    if not is_number(token) and token != token.swapcase() and rng.random() < 0.3:
        return "".join(rng.choice([letter, letter.swapcase()]) for letter in token)
    if not is_number(token) or rng.random() < 0.7:
        return token
    value, side = Decimal(token), rng.choice([-1, 1])
    limit = value + side * max(Decimal(absolute), Decimal(relative) * abs(value))
    hair = Decimal("1e-40")
    return str(rng.choice([limit, limit, limit + hair, limit - hair, value + side, f"{value:e}", "nan", "inf"]))


def damage(output):
    line = rng.choice(output)
    kind = rng.choice(["missing token", "extra token", "malformed", "extra line", "broken line"])
    if kind == "missing token":
        line.pop()
    elif kind == "extra token":
        line.append(line[-1])
    elif kind == "malformed":
        line[0] = rng.choice(["1.2.3", "-", "e5", "1e+"])
    elif kind == "extra line":
        output.append(list(line))
    else:
        output.insert(output.index(line) + 1, [line.pop()])


def written(lines):
    return "".join(" ".join(line) + "\n" for line in lines)


def check_cause(message, test, answer, output, layout, limits, match):
    """The message names a token of the output and its counterpart in the answer. The rejecting
    checker can't match them."""
    def token_at(lines, place):
        line, column = map(int, re.findall(r"\d+", place))
        return lines[line - 1][column - 1], sum(map(len, lines[:line - 1])) + column

    def is_shown(token, quoted):
        return quoted == token if len(token) <= 48 else quoted.strip("…") in token

    place = r"(line \d+, token \d+)"
    found = re.fullmatch(rf'  test {test}: {place}: got "(.*)".*, expected "(.*)"(?: \(the answer\'s {place}\))?: .*', message)
    assert found, message
    got, got_index = token_at(output, found[1])
    want, want_index = token_at(answer, found[4] or found[1])
    assert got_index == want_index and is_shown(got, found[2]) and is_shown(want, found[3]), message
    kind = kinds_of(answer, layout)[want_index - 1]
    assert not match(want, got, kind, *limits), message
    needs_any_case = new_match(want, got, kind, *limits) and not new_match(want, got, kind, *limits[:2], False)
    assert message.endswith(": the same word in another case") == needs_any_case, message


members = [f"회원{n}" for n in range(12)]
changes, solved_before, solved_now = set(), set(), set()
causes, reruns = {}, {}
plain_problems, problems_with_kinds = "ABCDEFGHIJKLMNOPQRST", [f"K{n}" for n in range(40)]
problems_with_letters = [f"W{n}" for n in range(40)]
for problem in [*plain_problems, *problems_with_kinds, *problems_with_letters]:
    has_letters = problem in problems_with_letters
    ignores_case = has_letters and rng.random() < 0.8
    limits = rng.choice(["0", "0.1", "1e-6"]), rng.choice(["0", "0.25", "1e-9"]), ignores_case
    any_order = rng.random() < 0.4
    rules = [["absolute", limits[0]], ["relative", limits[1]], ["any-order"] * any_order, ["ignore-case"] * ignores_case]
    heads, columns = layout = ([], None) if problem in plain_problems else draw_layout()
    rules += [["head", *kinds] for kinds in heads] + ([["columns", *columns]] if columns else [])
    save(f"c/problems/{problem}/rules.txt", written(rules))
    answers = [
        [[draw_token(kind_at(row, column, *layout), has_letters) for column in (0, 1)] for row in range(size)]
        for size in (1, 3 + len(heads))
    ]
    for test, answer in enumerate(answers):
        save(f"c/problems/{problem}/{test}.ans", written(answer))

    for member, attempt in itertools.product(members, range(3)):
        title = f"{member}/{problem}/{attempt}"
        Path("c/submissions", title).mkdir(parents=True)
        trials, unsaved = [], []
        for test, answer in enumerate(answers):
            if rng.random() < 0.05:
                unsaved.append(str(test))
                continue
            output = [[disturb(token, *limits) for token in line] for line in answer]
            if rng.random() < 0.1:
                damage(output)
            if rng.random() < 0.2:
                rng.shuffle(output)
            if heads and rng.random() < 0.4:
                rest = output[len(heads):]
                output[len(heads):] = rng.sample(rest, len(rest))
            save(f"c/submissions/{title}/{test}.out", written(output))
            old = passes(old_match, answer, output, layout, limits)
            new = passes(new_match, answer, output, layout, limits) or any_order and pairs_off(answer, output, layout, limits)
            trials.append((old, new, (str(test), answer, output, layout, limits)))

        before = not unsaved and all(old for old, _, _ in trials)
        now = not unsaved and all(new for _, new, _ in trials)
        if before != now:
            changes.add((title, "accepted" if now else "rejected"))
            causes[title] = [files for old, new, files in trials if old != new]
        if unsaved and all(new for _, new, _ in trials):
            reruns[title] = ", ".join(unsaved)
        if before:
            solved_before.add((member, problem))
        if now:
            solved_now.add((member, problem))

report = run(["rejudge", "c"]).stdout
assert {verdict for _, verdict in changes} == {"accepted", "rejected"}
assert "the same word in another case" in report
entries = re.findall(r"^(\S+): \w+ -> (\w+)\n((?:  test .*\n)+)", report, re.M)
assert sorted((title, verdict) for title, verdict, _ in entries) == sorted(changes)
for title, verdict, lines in entries:
    assert len(lines.splitlines()) == len(causes[title]), title
    for line, cause in zip(lines.splitlines(), causes[title]):
        check_cause(line, *cause, match=old_match if verdict == "accepted" else new_match)

assert reruns and dict(re.findall(r"^(\S+): no output for test (.*)", report, re.M)) == reruns

rows = {name: (int(a), int(b)) for name, a, b in re.findall(r"^(\w+) +(\d+) +(\d+)", report, re.M)}
assert len(rows) == len(members) + len(plain_problems) + len(problems_with_kinds) + len(problems_with_letters)
for name, counts in rows.items():
    assert counts == tuple(sum(name in solve for solve in solved) for solved in (solved_before, solved_now)), name
print(f"{len(changes)} changed verdicts agree")
