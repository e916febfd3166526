#!/usr/bin/env python3
"""Has the built program, $PROGRAM, judge many lines in any order with one long token among them.
The token should cost about what it does alone, and not that much again for each line.
With --all, as slow/long_tokens.sh passes, it tries every kind of token in every place."""
import sys
from functools import cache

from harness import save, timed

LINES = 50_000
DIGITS = 1_000_000


def time_rejection(answer, output, limit=None):
    save("answer", "\n".join(answer))
    save("output", "\n".join(output))
    verdict, seconds = timed(["check", "answer", "output", "--any-order", "--absolute", "1e-6"], 1, limit)
    assert verdict.startswith("rejected: "), verdict
    return seconds


@cache
def time_of_lines(files_with):
    return time_rejection(*files_with("7.25"))


@cache
def time_of_token(token):
    return time_rejection(["0.5"], [token])


def expect_quick(files_with, token):
    """`files_with` gives an answer and an output that have a token somewhere in them."""
    print(files_with.__name__, f"{token[:12]}…{token[-12:]}", flush=True)
    apart = time_of_lines(files_with) + time_of_token(token)
    time_rejection(*files_with(token), limit=2 + 10 * apart)


rising = [f"{n}.5" for n in range(LINES)]
nearby = [f"{n}.5000001" for n in range(LINES)]
close = [f"{n}e-12" for n in range(LINES)]
integers = [str(n) for n in range(LINES)]


def first_in_output(token):
    return rising, [token] + nearby


def beside_close_answers(token):
    return close, close + [token]


def alone_in_answer(token):
    return [token], integers


def among_answers(token):
    return [token] + integers, ["+" + integer for integer in integers]


sevens, zeros = "7" * DIGITS, "0" * DIGITS
words_and_integers = [sevens + "x", sevens, "-" + sevens]
decimals = [
    f"999999.{sevens}", f"-1.{sevens}", f"12345.{sevens}", f"0.{sevens}", f"0.000002{zeros}", f"0.{zeros}7",
    f"{sevens}.{sevens}", f"{sevens}e-{DIGITS}", f"1e{sevens}", f"-1e{sevens}", f"1e-{sevens}", f"0e{sevens}",
]

if "--all" in sys.argv:
    for token in words_and_integers + decimals:
        expect_quick(first_in_output, token)
        expect_quick(beside_close_answers, token)

# These reach each way of shortening a number.
expect_quick(first_in_output, f"12345.{sevens}")
for token in [sevens, "-" + sevens, f"0.000002{zeros}"]:
    expect_quick(beside_close_answers, token)

for token in words_and_integers:
    expect_quick(alone_in_answer, token)
    expect_quick(among_answers, token)
