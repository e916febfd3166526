# Reviews

## 2027-01-07, at 6304196

### What was tried
- 40,000 random outputs for 2,000 problems through `rejudge`, 8,000 of them through `check`, and 446 answers through `borderline` with and without `--ignore-case`. They mixed tolerances, any order, heads, kinds and case. Every verdict, and the token and reason for every newly accepted output, agreed with a model written for this review. The option changed no sample.
- By hand: wrong rules, long words, empty files, line endings, encodings, links, a contest inside an attempt, pipes and a full disk.
- Large inputs: 200,000 lines in any order, lines of 500,000 tokens, and single tokens of up to 500 MB.

### Bugs, worst first
1. **Tests in a linked folder are dropped with no warning, and the solve is counted.**

       mkdir -p c/problems/A c/submissions/ann/A/1 extra
       : > c/problems/A/rules.txt
       echo 1 | tee c/problems/A/1.ans > c/submissions/ann/A/1/1.out
       echo 2 > extra/2.ans
       ln -s ../../../extra c/problems/A/extra
       tmp/main rejudge c

   It should exit with 2 and give no report. NOTES.md says so both for an answer in a folder too deep and for a link that leads out of its folder. It exited with 0 and showed ann as solving A under both checkers, with no word of test 2. The same happens if the link's target is inside the contest. A real folder there is refused, and so is a link straight to extra/2.ans.

2. **A runaway that prints digits with no spaces holds up a rejudging for minutes.** Give a problem ten tests whose answer is `1`, and make each of one attempt's outputs with `head -c 200000000 /dev/zero | tr '\0' 1`. An endless loop could print that, and 200 MB is the size of the runaway in an earlier ticket. It should be rejected in seconds, as the same files of `x` are, in 12 s. `rejudge` took 204 s, and `check` took 65 s and 1.9 GB on one such file of 500 MB. The verdicts were right. README.md warns of the memory, but calls only an answer's long numbers slow.

3. **In CP949, `ignore-case` lets a different Korean word through.**

       printf '\x8c\x63\n' > ans                                  # 똠
       printf '\x8c\x43\n' | tmp/main check ans - --ignore-case   # 똂

   It should be rejected by rule 15, since these are different syllables with no letter A to Z, and NOTES.md allows any encoding that both files share. It's accepted, and `rejudge` adds a solve for "the same word in another case". 1,794 pairs of syllables differ in this way, all among the rarer ones that EUC-KR lacks. UTF-8 isn't affected. The ticket does speak of bytes, so the owner may choose to live with this.

4. **`check --help` says that `--columns` "can be repeated".** It may be given only once, as README.md says, and `--columns real --columns text` is refused with exit 2.

### For the owner to decide
Each of these was seen. All but the last follow from what README.md or NOTES.md says.

- **Should `ignore-case` reach `text`?** Under `--ignore-case --columns text`, `yes` is rejected for `YES`, with no hint that the rule did nothing. README.md's advice to use `auto` fails for codes that can look like numbers, such as hexadecimal. For the answer `00E1`, `text` rejects the right `00e1`, and `auto` accepts the wrong `00e7`, since both are zero. No kind judges such a column rightly.
- **Should an answer whose lines end in a lone CR be refused?** It's one line, so its kinds shift with no warning. With `--columns text,real`, the answer `0101 29\r0110 7.5\r` accepts `110` for `0110`. In any order, its lines can't be swapped.
- **Should Windows's `-nan(ind)` and `1.#INF` be refused in an answer under `real`, as `nan` is?** They're words, so a broken answer rejects every number and accepts an output that's broken in the same way.
- **Should `rejudge` mention what it passes over?** A test saved as 2.ANS is left out, so a solve is counted without it. A member named `.bob` is in no table. A submission with one lost output and one `nan` isn't listed, though it may have been accepted at the time.
- **Should `ann` and `Ann` be two members?** They count as two solvers, and so do a member's folder and a link to it.
- **Is any order fast enough when lines are close together?** 200,000 sorted lines of ten random decimals from 0 to 1 took 70 s with `--absolute 0.1`, where README.md says up to 45 s. With `1e-6` they took 6 s.
- **Should a second `--absolute` be refused, as it is in rules.txt?** The last one wins, so `-a 1e-6 -a 1` accepts `1.5` for `1.0`.

## 2027-01-07, a second review, at a70b045

The code is as it was for the review above, so its bugs and questions still stand.

### What was tried
- 20,000 random outputs for 1,000 problems in any order, rich in what floats confuse: 19-digit integers, `1e400`, `1e-400`, hexadecimal, NaN, and decimals of over 100 digits at a limit. The 9,914 changed verdicts and the members' counts agreed with exact fractions, a trial of every order, and the C module built on its own. The line blamed for each new rejection was checked too, which found bug 2.
- Any order on 21 large cases, such as permutations, subsets, sparse matrices, grids and chains of close values. None took over 32 s. A contest of 5,000 members took 5 s, and one of 3,000 tests took 1 s.
- By hand: odd names at every level, odd bytes in rules.txt and in tokens, links, pipes, 60 `check`s at once, six `borderline`s into one folder, an output removed during a rejudging, and the C module missing or killed. None gave a wrong verdict or lost a file.

### Bugs, worst first
1. **In any order, tiny wrong outputs hold up a rejudging for minutes if the answer is large.**

       mkdir -p c/problems/A
       printf 'absolute 1e-6\nany-order\n' > c/problems/A/rules.txt
       awk 'BEGIN { for (i = 0; i < 200000; i++) printf "%.6f %.6f\n", 1000 * rand(), 1000 * rand() }' > c/problems/A/1.ans
       for m in $(seq 200); do mkdir -p c/submissions/$m/A/1; echo 0 0 > c/submissions/$m/A/1/1.out; done
       tmp/main rejudge c

   It should take seconds at most. The outputs come to 800 bytes, each has 2 tokens where 400,000 are needed, and the report explains none of them. It took 213 s for this one test, or about a second for each output. Without `any-order`, the same verdicts took 0.2 s.

2. **In any order, `rejudge` can blame a lost solve on a line that's right.**

       mkdir -p d/problems/A d/submissions/ann/A/1
       echo any-order > d/problems/A/rules.txt
       n=100000000000000000
       printf "${n}1 ${n}2\n${n}3 ${n}4\n" > d/problems/A/1.ans
       printf "${n}3 ${n}4\n${n}3 ${n}2\n" > d/submissions/ann/A/1/1.out
       tmp/main rejudge d

   It should name line 2, token 1, as `check` does, since SPEC.md and rule 5 promise the token behind the change. Mending that token gets the output accepted, and line 1 is exactly the answer's second line. It said `line 1, token 1: got "1000000000000000003", expected "1000000000000000001"`, and an output mended in that way is still rejected. The verdict is right, and the case is rare, since the moved lines have to look alike to the old module. NOTES.md asks only for a token that doesn't match in its position, but README.md warns that a right token may be named only of `check`.

### For the owner to decide
Each of these was seen.

- **Should a test's name that's spelled in two ways be refused, as a member's or a problem's is?** With 넓이.ans saved both from a Mac (NFD) and from Windows (NFC), the problem has two tests. A right submission then solves nothing under either checker, and is listed with "no output for test 넓이", though it has 넓이.out. The exit code is 0.
- **Should a Mac's spelling of a problem find the problem?** With problems/넓이 in NFC and submissions/ann/넓이 in NFD, `rejudge` stops with "there's no problem of this name", and gives no hint about spelling.
- **Should a message tell the two spellings of a word apart?** An output in NFD against an answer in NFC gives `got "서울", expected "서울": a different word`. An earlier ticket called it a fault when different tokens print alike.
- **Should a runaway with long lines stop the reading sooner?** A million surplus tokens are held, however long they are. Against the answer `1`, endless lines of 1,000 letters took 1.4 GB, and lines of 4,400 took 7.6 GB. At that rate, longer lines would exhaust the memory, against rule 9. README.md warns only of "very long tokens".
- **Should every link to a neighboring attempt count?** `latest -> 1` is one more submission, but `latest -> ../A/1` is the same folder and stops the rejudging with "access is denied", after advice to edit package.stet. So does a link to a teammate's attempt.
- **Should README.md warn of long integers under `auto` too?** In any order, an answer of 100,000 sevens against 20,000 lines of `7.77778e+99999` took 15 s. It calls only decimals slow, and integers under `real`.
