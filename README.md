# Contest answer checker

Judges contest outputs with exact decimals, and shows which of the old float checker's verdicts and solved counts would change. The old checker is the C module in legacy/. It still splits every file into tokens, and it supplies the past verdicts.

Build it with `stet build -o tmp/checker`, which needs a C compiler. Keep the folder checker.foreign beside the program.

## Judging one output

    $ echo 0.500001 | tmp/checker check example/problems/area/1.ans - --absolute 1e-6
    accepted
    $ echo nan | tmp/checker check example/problems/area/1.ans - --absolute 1e-6
    rejected: line 1, token 1: got "nan", expected "0.500000": not a finite number

| The answer's token | What matches it |
|-|-|
| An integer, such as `12` | A number of the same value. Tolerances don't apply |
| A decimal, such as `12.0` or `1.2e1` | A number that's off by at most `--absolute`, or by at most `--relative` times the answer's size. Both are 0 by default |
| Anything else | The same bytes |

White space only separates tokens. With `--any-order`, lines may come in any order, but each has to match a whole line of the answer.

The exit code is 1 if `check` rejects the output, 2 if a command can't do its job, and otherwise 0.

## Rejudging a contest

A contest is a folder like example/:

    problems/PROBLEM/rules.txt
    problems/PROBLEM/TEST.ans
    submissions/MEMBER/PROBLEM/ATTEMPT/TEST.out

rules.txt may have the lines `absolute NUMBER`, `relative NUMBER` and `any-order`, and comments after `#`. An empty one means no tolerance.

    $ tmp/checker rejudge example
    Verdicts that would change: 4 of 5
    민수/area/1: accepted -> rejected
      test 1: line 1, token 1: got "-nan", expected "0.500000": not a finite number
    민수/factorial/1: accepted -> rejected
      test 2: line 1, token 1: got "25852016738884978212864", expected "25852016738884976640000": a different integer
    지우/area/1: rejected -> accepted
      test 1: line 1, token 1: got "0.500001", expected "0.500000": within the tolerance, but not as floats
    지우/cities/1: rejected -> accepted
      test 1: line 1, token 1: got "부산", expected "서울": the lines are in another order

    Member  Solved  Would be  Change
    지우         0         2      +2
    민수         2         1      -1

    Problem    Solvers  Would be  Change  Rules
    area             1         1          absolute 0.000001, relative 0.000001
    cities           0         1      +1  absolute 0.01, any order
    factorial        1         1          exact

## Making borderline outputs

This writes outputs at and just past an answer's limits into a new or empty folder, and shows what each checker makes of them. It takes the same options as `check`.

    $ tmp/checker borderline example/problems/area/1.ans tmp/samples --absolute 1e-6
    File                  Old       New       What's changed
    at-upper-limit.out    rejected  accepted  every decimal at its upper limit
    past-upper-limit.out  rejected  rejected  line 1, token 1
    at-lower-limit.out    accepted  accepted  every decimal at its lower limit
    past-lower-limit.out  accepted  rejected  line 1, token 1
    nan.out               accepted  rejected  line 1, token 1
    inf.out               rejected  rejected  line 1, token 1

## What's proved

- A number matches a decimal answer exactly when it's within a tolerance or at it, in exact arithmetic, for any digits and exponent.
- A number matches an integer answer exactly when their values are equal, at any length.
- Numbers such as `12`, `-1.50` and `1.5e-7` are read as their exact values. Reading `.5` is only tested.
- A token with any byte but digits, signs, a point, `e` or `E` never matches a numeric answer, so nor does NaN or infinity. Refusing a malformed number such as `1.2.3` is only tested.
- With lines in order, an output is accepted only if every token matches and none is missing or extra, and it's rejected only for one of those.
- Given each test's outcome, a submission has a test to blame exactly when its verdict changes, and a member has solved a problem exactly when one of their submissions to it is accepted. Finding the outcomes, adding up the counts and printing them are only tested.
- The only things done to files are reading, making and locking a folder, and adding files under names that are free.

With lines in any order, each pair of lines that's found is checked on every run: they match, and no line is used twice. That a pairing is found whenever one exists is only tested, against trying every order.

The C module, reading a contest's folder and making borderline outputs are only tested. test/reference.py compares a whole rejudging with Python's fractions. The C code runs in a sandbox with no access to your files.

## Speed

On one core, a million decimals take about a second, and 120,000 saved outputs of 100 numbers take 20 s. 200,000 lines in any order take about 5 s, or up to 45 s if each is within the tolerance of many others. An output is held in memory, at about 50 bytes for each token.
