# Contest answer checker

This program judges a programming contest's outputs with exact decimals. The club's old checker compared floats, so it accepted NaN and confused long integers. This one rejudges a contest's saved outputs, and shows which verdicts and solved counts would change. The old checker is the C module in legacy/, which still splits files into tokens and supplies the past verdicts.

## Rejudging a contest

Build the program, which needs a C compiler, and run it on the contest in example/. If you move the program, keep the folder checker.foreign beside it.

    $ stet build -o tmp/checker
    $ tmp/checker rejudge example
    Verdicts that would change: 4 of 5
    민수/area/1: accepted -> rejected
      test 1: line 1, token 1: got "-nan", expected "0.500000": not a finite number
    민수/factorial/1: accepted -> rejected
      test 2: line 1, token 1: got "25852016738884978212864", expected "25852016738884976640000": a different integer
    지우/area/1: rejected -> accepted
      test 1: line 1, token 1: got "0.500001", expected "0.500000": within the tolerance, but not as floats
    지우/cities/1: rejected -> accepted
      test 1: line 1, token 1: got "부산", expected "서울": the lines are in another order

    Member  Solved  Would be  Change
    지우         0         2      +2
    민수         2         1      -1

    Problem    Solvers  Would be  Change  Rules
    area             1         1          absolute 0.000001, relative 0.000001
    cities           0         1      +1  absolute 0.01, any order
    factorial        1         1          exact

A contest's folder holds these files:

    problems/PROBLEM/rules.txt
    problems/PROBLEM/TEST.ans
    submissions/MEMBER/PROBLEM/ATTEMPT/TEST.out

If something is out of place, such as an output for an unknown test, `rejudge` names it and gives no report. NOTES.md lists what it refuses and what it passes over.

## A problem's rules

rules.txt has one rule on each line, and comments after `#`. An empty one means no tolerance.

| Rule | What it does |
|-|-|
| `absolute NUMBER` | A decimal may be off by this much. |
| `relative NUMBER` | A decimal may be off by this share of the answer. Meeting either tolerance is enough. |
| `any-order` | An output also passes if its lines are in another order, so long as each matches a whole line of the answer. The heads stay on top. |
| `ignore-case` | A word's letters A to Z may be in either case, except under `text`. |
| `columns KIND...` | This gives the kinds of the tokens on each line of the answer. |
| `head KIND...` | This takes the place of `columns` for one line at the top. It may be repeated for the second line, and so on. |

The last kind covers the rest of its line, and spare kinds and heads are unused. Blank lines never count, and in order an output's line breaks don't matter either.

| Kind | What matches a number in the answer |
|-|-|
| `real` | Any number within a tolerance does, even if the answer is `29`. |
| `integer` | Only a number of the same value does, even if the answer is `29.0`. |
| `text` | Only the same bytes do, so `101` doesn't match `0101`. |
| `auto`, the default | Digits alone, such as `12`, are an `integer`. With a point or an exponent, as in `12.0`, they're a `real`. |

A token that isn't a number, such as `IMPOSSIBLE`, is a word under every kind, and matches only itself.

Every command refuses an answer that starts with a byte-order mark (the bytes EF BB BF, FF FE or FE FF), or has a token that doesn't fit its column. Those tokens are `nan`, `inf` and `infinity`, in any case and signed or not, under `real` or `integer`, and a number that isn't whole under `integer`.

## Judging one output

`check` takes an answer, an output or `-` for standard input, and the rules as options. Here the kinds have commas between them.

    $ printf '2\n0101 29\n0110 7.5\n' > tmp/routes.ans
    $ rules='--absolute 1e-6 --any-order --head integer --columns text,real'
    $ printf '2\n0110 7.5\n0101 29.000001\n' | tmp/checker check tmp/routes.ans - $rules
    accepted
    $ printf '2\n0110 7.5\n101 29\n' | tmp/checker check tmp/routes.ans - $rules
    rejected: line 3, token 1: got "101", expected "0101" (the answer's line 2, token 1): a different word

The exit code is 1 if `check` rejects the output. For every command, it's 2 if it can't do its job or print its result, 101 if it catches a fault of its own, 101 or 102 if memory runs out, and otherwise 0.

## Making borderline outputs

`borderline` takes the same options as `check`. It writes samples at and just past an answer's limits into a new or empty folder, and shows what each checker makes of them. A changed integer is written out in full.

    $ tmp/checker borderline example/problems/area/1.ans tmp/samples --absolute 1e-6
    File                  Old       New       What's changed
    at-upper-limit.out    rejected  accepted  every decimal at its upper limit
    past-upper-limit.out  rejected  rejected  line 1, token 1
    at-lower-limit.out    accepted  accepted  every decimal at its lower limit
    past-lower-limit.out  accepted  rejected  line 1, token 1
    nan.out               accepted  rejected  line 1, token 1
    inf.out               rejected  rejected  line 1, token 1

## Limits

- Only a name that ends in `.ans`, in lower case, is a test, and tests can't be in a linked folder.
- A submission that lost an output counts as rejected before, so it's never shown as losing its verdict, even if another of its outputs is `nan`.
- In any order, the token that's blamed is a guess, in both `check` and `rejudge`, so it may be one that's right.
- In any order, a sample past a limit may still pass, if its lines pair off in another way.
- `ignore-case` goes by bytes. That's safe in UTF-8, but in CP949 some rare syllables end in a letter's byte, so 똂 matches 똠.
- No kind suits hexadecimal codes whose case is free. `text` needs the same case, and the other kinds read a code such as `1e3` or `0012` as a number.
- An output may have any size, and is held in memory at about 50 bytes for each token, or 125 in any order. One that's huge with white space or very long tokens is held whole, at twice its size or more.
- Reading stops only at a runaway, which is an output with over a million more tokens than its answer. That million is held, which takes under 150 MB for lines that say `1`, but about 1 GB for lines of 1,000 letters.
- On one core, a million decimals take about a second, and 120,000 saved outputs of 100 numbers take 20 s. 200,000 lines in any order take about 5 s, or 45 s or more if each is within the tolerance of many others. `check` pairs lines even for an output with a wrong count of tokens, though `rejudge` doesn't.
- 200 MB of digits in an output are rejected in about a second, unless the answer or a tolerance has millions of digits or an exponent in the millions. In any order, one such number in the column is enough. Against `1e300000000` they take 25 s, or 100 s in any order.
- A very long number in an answer can be slow. In any order it may be paid for again with each line, so a decimal of 100,000 places against 20,000 wrong lines takes 30 s. `borderline` takes about 7 s on the integer `1e10000000`.

## What's proved

`stet prove` shows that these hold for every run that finishes.

**Tokens**

- A token is a number exactly when it has an optional sign, digits with at most one point, and an optional exponent. Anything else, such as NaN, infinity or `1.2.3`, never matches a numeric answer.
- A number is read as its exact value, and a printed one reads back the same. A long number in an output is compared by a shorter one, which matches just the same answers.
- A number matches a decimal exactly when it's within a tolerance or at it, and an integer exactly when their values are equal, for any digits and exponent.
- A word, or anything under `text`, matches only the same bytes. With `ignore-case`, a word outside `text` matches exactly what differs from it at most in the case of A to Z, and numbers match as before.
- Each token is judged by the kind of its line and column in the answer, and the last kind covers the rest of a line. Every number is a decimal under `real`, and an integer under `integer`.

**Outputs**

- In order, an output is accepted exactly when every token matches and none is missing or extra.
- In any order, it's accepted exactly when it passes in order, or its first lines match the heads line for line and the rest can be paired off with matching lines of the answer, with none left over or used twice. An output that doesn't match the heads is blamed as it would be in order.
- Either way, an accepted output has as many tokens as the answer, begins by matching the heads' tokens, and has no word that the answer lacks, apart from case that's ignored. `ignore-case` never rejects an output that passes without it.
- A rejection by `check` names tokens that exist, and a pair that it calls wrong doesn't match. Its exit code is the verdict on the bytes that it read.
- An output is read to its end unless it's a runaway, assuming that the file doesn't change meanwhile.

**Rejudging**

- Each submission that's found gets one result for each test that's found for its problem, and there's at least one. A result is the new verdict under the problem's rules, and the C module's under its tolerances alone.
- A submission is accepted exactly when it passes all those tests, and a test with no saved output doesn't pass. It has tests to rerun exactly when missing outputs are all that keep it rejected, and they're the ones with no output.
- The list of changed verdicts has one entry for each submission whose verdict changes, and no other. The tests that are blamed for it are just those whose verdicts changed, and there's always one.
- Under each checker, a member's count is how many different problems they solved, and a problem's is how many different members solved it. Members are ranked by the new count, highest first.
- No two members, no two problems and no two tests of one problem have UTF-8 names that are the same in Unicode's NFC.

**Borderline samples**

- A sample replaces only numbers, and none that's `text`. An answer that has a decimal and isn't refused gets a sample at each limit and one past it.
- A sample at a limit replaces every decimal with the farthest value on that side that's accepted. One past a limit replaces one decimal with a value that doesn't match, and is out by 1 in the 20th place after the limit's last digit.
- A sample of integers has every integer at the same value to one decimal place, or one integer that's off by one.

**Files**

- No new verdict is given and no sample is made from an answer with a byte-order mark, or with a token that doesn't fit its column. Such a token is found exactly when there is one, and whether a number is whole is decided exactly.
- The program only reads files, makes and locks a folder, and adds files under names that are free. Reading a contest only reads.

## What's checked on every run

The proofs rest on these checks. If one fails, the program stops with exit code 101 and gives no verdict.

1. The C module's tokens have to be exactly the runs of bytes between white space, with the right line numbers.
2. Each pair of lines that the search finds is compared again, and no line may be used twice.
3. If the search leaves an expected line unpaired, it has to show some lines that have too few matches between them. The tokens that it sorted have to be in order, too.

## What's only tested

- It's only tested that a run finishes, without running out of memory or failing a check, and that reading does stop at a runaway.
- Nothing is proved of the C module's float comparison, including that it rejects the part of a runaway that was read as it would the whole. It runs in a sandbox with no access to your files.
- Reading the options, rules.txt and the kinds' names is only tested, as are choosing between a line's head and the columns, and cutting a token's bytes out of its file.
- So is finding all the tests, submissions and outputs by their paths, refusing links, telling which names are UTF-8, and that other names aren't refused.
- So is recognizing the three marks, `nan`, `inf` and `infinity` in an answer, and the errors that follow.
- So is choosing the line, token and reason to blame, and each message's wording, numbering and excerpt of a long token.
- So is printing a verdict, handing the results to the report, and writing the changed tests, reruns and counts into it.
- For `borderline`, it's only tested when it refuses, that it makes the samples of integers, NaN and infinity at all, and that `ignore-case` changes none. The same goes for splicing the numbers into the answer, naming and writing the files, and printing the table.

`stet test --scripts` runs the tests. test/reference.py compares a whole rejudging with Python's fractions and floats, and test/borderline.py measures the samples in the same way. Most of the other scripts try huge inputs, and slow/long_tokens.sh, which you run yourself, tries more of them.
