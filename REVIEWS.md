# Reviews

## 2027-01-07, at 6304196

### What was tried
- 40,000 random outputs for 2,000 problems through `rejudge`, 8,000 of them through `check`, and 446 answers through `borderline` with and without `--ignore-case`. They mixed tolerances, any order, heads, kinds and case. Every verdict, and the token and reason for every newly accepted output, agreed with a model written for this review. The option changed no sample.
- By hand: wrong rules, long words, empty files, line endings, encodings, links, a contest inside an attempt, pipes and a full disk.
- Large inputs: 200,000 lines in any order, lines of 500,000 tokens, and single tokens of up to 500 MB.

### Bugs, worst first
1. **Tests in a linked folder are dropped with no warning, and the solve is counted.**

       mkdir -p c/problems/A c/submissions/ann/A/1 extra
       : > c/problems/A/rules.txt
       echo 1 | tee c/problems/A/1.ans > c/submissions/ann/A/1/1.out
       echo 2 > extra/2.ans
       ln -s ../../../extra c/problems/A/extra
       tmp/main rejudge c

   It should exit with 2 and give no report. NOTES.md says so both for an answer in a folder too deep and for a link that leads out of its folder. It exited with 0 and showed ann as solving A under both checkers, with no word of test 2. The same happens if the link's target is inside the contest. A real folder there is refused, and so is a link straight to extra/2.ans.

2. **A runaway that prints digits with no spaces holds up a rejudging for minutes.** Give a problem ten tests whose answer is `1`, and make each of one attempt's outputs with `head -c 200000000 /dev/zero | tr '\0' 1`. An endless loop could print that, and 200 MB is the size of the runaway in an earlier ticket. It should be rejected in seconds, as the same files of `x` are, in 12 s. `rejudge` took 204 s, and `check` took 65 s and 1.9 GB on one such file of 500 MB. The verdicts were right. README.md warns of the memory, but calls only an answer's long numbers slow.

3. **In CP949, `ignore-case` lets a different Korean word through.**

       printf '\x8c\x63\n' > ans                                  # 똠
       printf '\x8c\x43\n' | tmp/main check ans - --ignore-case   # 똂

   It should be rejected by rule 15, since these are different syllables with no letter A to Z, and NOTES.md allows any encoding that both files share. It's accepted, and `rejudge` adds a solve for "the same word in another case". 1,794 pairs of syllables differ in this way, all among the rarer ones that EUC-KR lacks. UTF-8 isn't affected. The ticket does speak of bytes, so the owner may choose to live with this.

4. **`check --help` says that `--columns` "can be repeated".** It may be given only once, as README.md says, and `--columns real --columns text` is refused with exit 2.

### For the owner to decide
Each of these was seen. All but the last follow from what README.md or NOTES.md says.

- **Should `ignore-case` reach `text`?** Under `--ignore-case --columns text`, `yes` is rejected for `YES`, with no hint that the rule did nothing. README.md's advice to use `auto` fails for codes that can look like numbers, such as hexadecimal. For the answer `00E1`, `text` rejects the right `00e1`, and `auto` accepts the wrong `00e7`, since both are zero. No kind judges such a column rightly.
- **Should an answer whose lines end in a lone CR be refused?** It's one line, so its kinds shift with no warning. With `--columns text,real`, the answer `0101 29\r0110 7.5\r` accepts `110` for `0110`. In any order, its lines can't be swapped.
- **Should Windows's `-nan(ind)` and `1.#INF` be refused in an answer under `real`, as `nan` is?** They're words, so a broken answer rejects every number and accepts an output that's broken in the same way.
- **Should `rejudge` mention what it passes over?** A test saved as 2.ANS is left out, so a solve is counted without it. A member named `.bob` is in no table. A submission with one lost output and one `nan` isn't listed, though it may have been accepted at the time.
- **Should `ann` and `Ann` be two members?** They count as two solvers, and so do a member's folder and a link to it.
- **Is any order fast enough when lines are close together?** 200,000 sorted lines of ten random decimals from 0 to 1 took 70 s with `--absolute 0.1`, where README.md says up to 45 s. With `1e-6` they took 6 s.
- **Should a second `--absolute` be refused, as it is in rules.txt?** The last one wins, so `-a 1e-6 -a 1` accepts `1.5` for `1.0`.
