#!/usr/bin/env python3
"""Has the built program, $PROGRAM, judge outputs that have far more tokens than their answers."""
import itertools
import os
import resource
import subprocess

from harness import MB, PROGRAM, run, save

SURPLUS = 'rejected: line 2, token 1: got "1", expected nothing more\n'


def expect(args, code, printed):
    done = run(args, code)
    errors = [line for line in done.stderr.splitlines() if "this development build" not in line]
    assert (done.stdout, errors) == (printed, []), done

    # This is the peak of the largest process, and the C module has one of its own.
    peak = resource.getrusage(resource.RUSAGE_CHILDREN).ru_maxrss * 1024
    assert 2 * peak < 1000 * MB, f"{args} took {peak // MB} MB in one process"


def verdict_on_endless(start, repeated, options):
    """No amount of memory would do if all of a runaway were kept, so the program has to stop reading."""
    command = [PROGRAM, "check", answer, "-", *options]
    with subprocess.Popen(command, stdin=subprocess.PIPE, stdout=subprocess.PIPE, bufsize=0) as process:
        try:
            process.stdin.write(start.encode())
            for _ in range(3000):
                process.stdin.write(repeated.encode() * 1000)
        except BrokenPipeError:
            return process.wait(), process.stdout.read().decode()
        process.kill()
        raise AssertionError(f"still reading after three million of {repeated!r}, with {options}")


def expect_others_judged(rule):
    save("c/problems/A/rules.txt", rule)
    expect(["rejudge", "c"], 0, f"""\
Verdicts that would change: 1 of 3
cho/A/1: accepted -> rejected
  test 1: line 1, token 1: got "nan", expected "1": not a finite number

Member  Solved  Would be  Change
bob          1         1
ann          0         0
cho          1         0      -1

Problem  Solvers  Would be  Change  Rules
A              2         1      -1  exact{", any order" if rule else ""}
""")


answer, runaway = "c/problems/A/1.ans", "c/submissions/ann/A/1/1.out"
save(answer, "1\n")
save(runaway, "1\n" * (MB // 2), times=200)
save("c/submissions/bob/A/1/1.out", "1\n")
save("c/submissions/cho/A/1/1.out", "nan\n")

# Whatever a runaway prints, and however late it starts, it's rejected while it's still printing.
for start, token, space in itertools.product(["1\n", "1\n" + " " * 5 * MB], ["1", "예", "0." + "3" * 15], ["\n", " ", "\t\r\n"]):
    for options in [], ["--any-order"]:
        verdict = verdict_on_endless(start, token + space, options)
        assert verdict == (1, SURPLUS.replace('"1"', f'"{token}"')), verdict

# A head changes none of that, even if the runaway never leaves the head's line.
for start in "1\n", "1 ":
    verdict = verdict_on_endless(start, "1 ", ["--any-order", "--head", "integer"])
    assert verdict == (1, SURPLUS if start == "1\n" else SURPLUS.replace("line 2, token 1", "line 1, token 2")), verdict

expect(["check", answer, runaway], 1, SURPLUS)
expect(["check", answer, runaway, "--any-order"], 1, SURPLUS)
expect_others_judged("")
expect_others_judged("any-order")

# The rest of a runaway costs nothing. This one ends in a hole, which takes no room on the disk.
os.truncate(runaway, 2000 * MB)
expect_others_judged("")
expect_others_judged("any-order")

# Size alone rejects nothing, and a surplus token is found however far in it is.
for options in [], ["--any-order"]:
    save("output", " " * 20 * MB + "1" + " " * 20 * MB)
    expect(["check", answer, "output", *options], 0, "accepted\n")
    save("output", "1\n" + " " * 40 * MB + "1")
    expect(["check", answer, "output", *options], 1, SURPLUS)

# In any order, lines are still paired if there are just a million surplus tokens. In order, the
# first wrong token is named however many there are.
save("output", "7\n" + "8\n" * 999_999 + "1\n")
expect(["check", answer, "output", "--any-order"], 1, 'rejected: line 1, token 1: got "7", expected nothing more\n')
save("output", "7\n" + "8\n" * 1_000_000 + "1\n")
expect(["check", answer, "output", "--any-order"], 1, SURPLUS.replace('"1"', '"8"'))
for options in [], ["--any-order", "--head", "integer"]:
    expect(["check", answer, "output", *options], 1, 'rejected: line 1, token 1: got "7", expected "1": a different integer\n')
