# Contest answer checker

Judges contest outputs with exact decimals, and shows which of the old float checker's verdicts and solved counts would change. The old checker is the C module in legacy/. It still splits every file into tokens, and it supplies the past verdicts.

Build it with `stet build -o tmp/checker`, which needs a C compiler. Keep the folder checker.foreign beside the program.

## Judging one output

    $ echo 0.500001 | tmp/checker check example/problems/area/1.ans - --absolute 1e-6
    accepted
    $ echo nan | tmp/checker check example/problems/area/1.ans - --absolute 1e-6
    rejected: line 1, token 1: got "nan", expected "0.500000": not a finite number

Unless the problem says what its columns hold, a token's spelling decides what matches it.

| The answer's token | What matches it |
|-|-|
| An integer, such as `12` | A number of the same value. Tolerances don't apply |
| A decimal, such as `12.0` or `1.2e1` | A number that's off by at most `--absolute`, or by at most `--relative` times the answer's size. Both are 0 by default |
| Anything else, which is a word | The same bytes, or with `--ignore-case` the same word in any case |

White space only separates tokens. With `--any-order`, an output also passes if its lines are in another order, so long as each matches a whole line of the answer.

All three commands refuse an answer that starts with a byte-order mark, which is the bytes EF BB BF, FF FE or FE FF.

The exit code is 1 if `check` rejects the output, 2 if a command can't do its job or print its result, 101 if the program catches a fault of its own, 101 or 102 if memory runs out, and otherwise 0.

## Saying what the columns hold

Suppose that an answer has a count, and then a code and a distance on each line:

    $ printf '2\n0101 29\n0110 7.5\n' > tmp/routes.ans
    $ rules='--absolute 1e-6 --any-order --head integer --columns text,real'
    $ printf '2\n0110 7.5\n0101 29.000001\n' | tmp/checker check tmp/routes.ans - $rules
    accepted
    $ printf '2\n0110 7.5\n101 29\n' | tmp/checker check tmp/routes.ans - $rules
    rejected: line 3, token 1: got "101", expected "0101" (the answer's line 2, token 1): a different word

In rules.txt, the kinds have spaces between them:

    absolute 1e-6
    any-order
    head integer
    columns text real

`columns` gives the kinds of the tokens on each line of the answer, and may be given once. `head` does so for one line at the top, and may be repeated for the second line and so on. The last kind covers the rest of its line. Blank lines don't count, and spare kinds and heads are unused. A kind belongs to a place in the answer, so in order an output's line breaks still don't matter.

| Kind | A number in the answer |
|-|-|
| `real` | Is a decimal, with the tolerances, even `29` |
| `integer` | Is an integer, with no tolerance, even `29.0` or `1e3` |
| `text` | Is a word, so only the same bytes match it |
| `auto` | Goes by its spelling, as do lines that no rule covers |

A word such as `IMPOSSIBLE` is a word under every kind. But all three commands refuse an answer with `nan`, `inf` or `infinity` (in any case, signed or not) under `real` or `integer`, or with a number that isn't whole under `integer`.

In any order, the heads stay on top. An output passes if it passes in order, or if its first lines match the heads line for line and the rest pair off.

## Ignoring case

If a statement says "print YES or NO, in any case", put `ignore-case` on a line of its own in rules.txt, or pass `--ignore-case`:

    $ echo 'YES CAFÉ' > tmp/yes.ans
    $ echo 'Yes cafÉ' | tmp/checker check tmp/yes.ans - --ignore-case
    accepted
    $ echo 'Yes café' | tmp/checker check tmp/yes.ans - --ignore-case
    rejected: line 1, token 2: got "café", expected "CAFÉ": a different word

Only the letters A to Z may differ in case. The rule works in either order and on the heads, and changes nothing for numbers. A `text` column still needs the same bytes, so use `auto` for words whose case is free.

The old checker knows nothing of this rule. Where it stopped at such a word, `rejudge` gives the reason "the same word in another case". `borderline` writes the same samples with the option as without it.

## Rejudging a contest

A contest is a folder like example/:

    problems/PROBLEM/rules.txt
    problems/PROBLEM/TEST.ans
    submissions/MEMBER/PROBLEM/ATTEMPT/TEST.out

rules.txt may have the lines `absolute NUMBER`, `relative NUMBER`, `any-order`, `ignore-case`, `head KIND...` and `columns KIND...`, and comments after `#`. An empty one means no tolerance.

A file named exactly a.out, in or below an attempt, is taken for a compiled program and passed over, unless the problem has a test named `a`.

Tests can't be in a linked folder. `rejudge` stops with no report at a link, at any depth in a problem's folder, that leads to a folder, out of the problem's folder or nowhere. Hidden links are passed over.

`rejudge` stops with no report if two members' folders, or two problems', have the same name in Unicode's NFC, as 민수 does from a Mac and from Windows. Move what they hold into one folder. The same goes for two tests of one problem, so keep just one of them.

    $ tmp/checker rejudge example
    Verdicts that would change: 4 of 5
    민수/area/1: accepted -> rejected
      test 1: line 1, token 1: got "-nan", expected "0.500000": not a finite number
    민수/factorial/1: accepted -> rejected
      test 2: line 1, token 1: got "25852016738884978212864", expected "25852016738884976640000": a different integer
    지우/area/1: rejected -> accepted
      test 1: line 1, token 1: got "0.500001", expected "0.500000": within the tolerance, but not as floats
    지우/cities/1: rejected -> accepted
      test 1: line 1, token 1: got "부산", expected "서울": the lines are in another order

    Member  Solved  Would be  Change
    지우         0         2      +2
    민수         2         1      -1

    Problem    Solvers  Would be  Change  Rules
    area             1         1          absolute 0.000001, relative 0.000001
    cities           0         1      +1  absolute 0.01, any order
    factorial        1         1          exact

## Making borderline outputs

This writes outputs at and just past an answer's limits into a new or empty folder, and shows what each checker makes of them. It takes the same options as `check`, and treats each number as its kind says. It never changes `text`, and writes a changed integer out in full.

    $ tmp/checker borderline example/problems/area/1.ans tmp/samples --absolute 1e-6
    File                  Old       New       What's changed
    at-upper-limit.out    rejected  accepted  every decimal at its upper limit
    past-upper-limit.out  rejected  rejected  line 1, token 1
    at-lower-limit.out    accepted  accepted  every decimal at its lower limit
    past-lower-limit.out  accepted  rejected  line 1, token 1
    nan.out               accepted  rejected  line 1, token 1
    inf.out               rejected  rejected  line 1, token 1

## Limits

- A submission that lost an output counts as rejected before, so it's never shown as losing its verdict, even if another of its outputs is `nan`.
- With lines in any order, `check` guesses which line was meant, so it may name a token that's right. The token that `rejudge` names for a lost verdict is a guess too. It's compared with the one in the same position of the answer, unless its line matches a whole line of the answer below the heads, and then `rejudge` gives `check`'s message.
- A very long number in an answer can be slow, as the last section says. So can one in an output, if the answer or a tolerance is very long too, or has a huge exponent.
- Only surplus tokens stop the reading of an output. One that's huge with white space or with very long tokens is held whole, at twice its size or more.
- A runaway's first million surplus tokens are held, so lines of 1,000 letters take about 1 GB.
- In CP949, `ignore-case` can confuse some rare syllables.
- No kind suits hexadecimal codes whose case is free. `text` needs the same case, and the other kinds read a code such as `1e3` or `0012` as a number.
- Only a name that ends in `.ans`, in lower case, is a test.

## What's proved

These hold for every run that finishes. That it finishes, without running out of memory or failing one of the checks below, is only tested.

**Numbers and words**

- A token is a number exactly when it has an optional sign, digits with at most one point, and an optional exponent. So `1.2.3`, `-`, `e5`, `1e+`, NaN and infinity aren't numbers, and never match a numeric answer.
- Every number, including `.5` and `-.5e3`, is read as its exact value, and a printed number reads back the same. A long number in an output is compared by a shorter one, which matches just the same answers.
- A number matches a decimal answer exactly when it's within a tolerance or at it, in exact arithmetic, for any digits and exponent.
- A number matches an integer answer exactly when their values are equal, at any length.
- Without `ignore-case`, a word matches only itself. With it, a token matches a word outside `text` exactly when they differ at most in the case of A to Z, and numbers match as before. This is proved of bytes, so it holds for letters in UTF-8. In CP949, some syllables end in a letter's byte, so 똂 matches 똠.
- Under `real` every number in an answer is a decimal, under `integer` it's an integer, and under `text` only the same bytes match.
- In either order, each token is judged by the kind of its line and column in the answer, and the last kind covers the rest of a line. Choosing a line's head or the columns, and reading the kinds' names, are only tested.

**Outputs**

- With lines in order, an output is accepted exactly when every token matches and none is missing or extra. Cutting a token's bytes out of the file, where the split says it is, is only tested.
- With lines in any order, it's accepted exactly when it passes in order, or its first lines match the heads line for line and the rest can be paired off with the answer's, so that each pair matches and no line of either file is left over or used twice. The lines hold every token once. This rests on the second and third checks below.
- Either way, an accepted output has as many tokens as the answer, and begins by matching the heads' tokens in order. Each of its words is one of the answer's, apart from case under `ignore-case`.
- In either order, `ignore-case` never rejects an output that passes without it.
- An output whose first lines don't match the heads is blamed just as it would be in order.
- A rejection by `check` names tokens that exist, and a pair that it calls wrong doesn't match. Which leftover line is blamed, and the message's wording, line and token numbers and the part of a long token that it shows, are only tested.
- An output is read to its end, unless the part that was read, and so the whole file, has over a million more tokens than the answer. This assumes that the file doesn't change meanwhile. That reading does stop there, and that the C module rejects that part as it would the whole, are only tested.
- When `check` gives a verdict, its exit code is that verdict on the bytes that it read. Reading the options and printing the verdict are only tested.

**Rejudging**

- Each submission that's found gets one result for each test that's found for its problem, and there's at least one. Finding all the tests, submissions and saved outputs is only tested, as are refusing links, the files' paths and reading rules.txt.
- No two members, no two problems and no two tests of one problem have UTF-8 names that are the same in NFC. Telling which names are UTF-8, and that other names aren't refused, are only tested.
- A test's result is two verdicts on its answer and output: the new one under the problem's rules, and the C module's under the problem's tolerances alone. Judging a later test doesn't change it. Handing the finished results to the report is only tested.
- A submission is accepted exactly when it passes all those tests, and a test with no saved output doesn't pass.
- The list of changed verdicts has one entry for each submission whose verdict changes, and no other. The tests that are blamed for it are just those whose verdicts changed, and there's always one.
- A submission has tests to rerun exactly when it's rejected though every saved output passes, and they're the ones with no output.
- Under each checker, a member's count is how many different problems they have an accepted submission for, and a problem's is how many different members have one. Members are ranked by the new count.
- Choosing the token and the reason that are given for a changed test is only tested. So is writing the changed tests, reruns and counts into the report.

**Borderline outputs**

- If `borderline` doesn't refuse an answer that has a decimal, it makes a sample at each limit and one past it. When it refuses is only tested.
- A sample replaces only numbers, and none that's `text`. Here, as in judging, a number's kind says whether it's a decimal or an integer.
- A sample at a limit replaces every decimal with a value that's accepted, when none farther out on that side would be.
- A sample past a limit replaces one decimal with a value that doesn't match it, and is beyond the limit by 1 in the 20th place after the limit's last digit. In any order, the whole sample may still pass, if its lines pair off in another way.
- A sample of integers has every integer at the same value to one decimal place, or one integer that's off by one. That these samples, and those with NaN and infinity, are made at all is only tested.
- Splicing those numbers into the answer's bytes, naming and writing the files, and the table of old and new verdicts are only tested. So is that `ignore-case` changes no sample.

**Files**

- No output gets a new verdict against an answer that starts with a byte-order mark, and no sample is made from one. Recognizing the three marks, and that the command then stops with an error, are only tested.
- The same goes for an answer with a token that doesn't fit its column, and a misfit is found exactly when there is one. Whether a number is whole is decided exactly. Recognizing `nan`, `inf` and `infinity`, and the error, are only tested.
- The only things done to files are reading, making and locking a folder, and adding files under names that are free. Reading a contest only reads.

## What's checked on every run

If one of these fails, the program stops with exit code 101 and gives no verdict.

1. The C module's tokens are exactly the runs of bytes between white space, with the right line numbers. It's proved that a split which passes has dropped nothing but white space.
2. The search that pairs lines isn't proved, so each pair that it finds is compared again, and no line may be used twice.
3. If it leaves an expected line unpaired, it has to show some lines that have too few matches between them. The tokens that it sorted have to be in order, too.

## What's only tested

Besides the jobs named above, nothing is proved of the C module's float comparison, which runs in a sandbox with no access to your files. test/reference.py compares a whole rejudging with Python's fractions and floats, with and without kinds, heads and `ignore-case`, down to the token behind each change, and test/borderline.py measures the written samples in the same way. test/large.sh tries the largest inputs, test/runaway.py huge and endless outputs, test/endless_digits.py a runaway's digits with no spaces, test/short_outputs.py many short ones against a large answer, and test/long_tokens.py one long token among many lines. slow/long_tokens.sh runs more of those cases than the gate does.

## Speed

On one core, a million decimals take about a second, and 120,000 saved outputs of 100 numbers take 20 s. 200,000 lines in any order take about 5 s, or up to 45 s if each is within the tolerance of many others. Kinds, heads and `ignore-case` add little to that. `rejudge` pairs no lines for an output with too few tokens or too many, though `check` does, to choose its message. An output is held in memory, at about 50 bytes for each token, or 125 with lines in any order. Reading stops about a million tokens past the answer's count, so any number of lines that say `1` are rejected in a moment, and in under 150 MB.

A long number in an output is worked out only as far as the answer and the tolerances could tell a difference, so against `1` or `0.5`, 200 MB of digits are rejected in about a second, as letters are. It stays slow if the answer or a tolerance has millions of digits, or an exponent in the millions, and in any order one such number in its column is enough. Against `1e300000000`, those digits take 25 s, or 100 s in any order.

With lines in any order, a long number in the answer may be paid for again with each line, so a decimal of 100,000 places against 20,000 wrong lines takes 30 s. `borderline` takes about 7 s to write out and judge the integer `1e10000000`.
