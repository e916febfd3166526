# Notes

## Open questions about the spec
None.

## Rules that must always hold
1. In all three commands, a token is judged by the kind of its place in the answer. A decimal passes exactly at the tolerance and fails beyond it by however little, and an integer matches only in value, both at any length. `text` matches only in bytes.
2. A token that isn't a finite number never matches a numeric answer.
3. An output passes only if it has everything that was expected and nothing more, and begins by matching the heads' tokens in order. However many surplus tokens it has, it's rejected, and everyone else is still judged.
4. Allowing any order never rejects an output that passes in order, or any order of right lines below the heads. It never lets a wrong token through, and no line counts twice.
5. `ignore-case` never rejects an output that passes without it, and never lets through a word that differs in more than the case of the bytes A to Z. It doesn't reach `text`, and changes no number's match, no past verdict and no sample.
6. Every verdict that would change is shown, with the token behind it, and no other is. If the verdict was lost, the tokens that are shown really don't match.
7. A problem counts once for a member who solved it, however many times they submitted.
8. An answer with a byte-order mark or a token that doesn't fit its column, or a member, a problem or a problem's test spelled in two ways, never yields a report.
9. A test that's behind a link is judged or refused, never dropped.
10. A borderline output is exactly at its limit, or past it, as its name says.
11. The club's answers and saved outputs are never changed.

## Other rules

### Tokens and rules
- Hexadecimal, `1,000` and full-width digits are words.
- Under `auto`, an expected `nan` or `inf` is a word. Other spellings, such as `nan(1)` and `1.#INF`, are words under `real` and `integer` too.
- Files are compared as bytes, so an output has to be in its answer's encoding, and an output's byte-order mark is part of its first token.
- A line of rules.txt may end in LF, CR LF or CR. In answers and outputs only LF ends a line.
- Kinds are written in lower case.
- On the command line, a second `--absolute` or `--relative` takes the place of the first.

### Messages
- Messages show a byte that's invisible or isn't UTF-8 as `\xNN`, and a backslash in a token or a name as `\\`. In an error's path, a byte that isn't UTF-8 is `\x{NN}`.
- A message shows 48 bytes of a long token, around where it first differs. Where case is ignored, a word is shown around its first difference in more than case, if it has one.
- Only the first token that doesn't fit its column is reported.
- In any order, `check` points to the leftover line that's most like the first expected line with no partner. But an output that doesn't match the heads gets the message that it would get in order, and a runaway that does is blamed on its first token past the answer's count.
- For a lost verdict, `rejudge` points to a token that doesn't match the one in the same position of the answer. But if that token's line matches a whole line of the answer below the heads, it gives `check`'s message, even one that says a token is missing or extra.
- Where the old checker stopped at a word whose case is ignored, `rejudge` gives the reason "the same word in another case".
- A program that pipes a runaway to `check` finds the pipe closed.

### Rejudging
- Past verdicts are worked out by the old C module, with the problem's tolerances, always in order, and with no kinds, heads or `ignore-case`. A verdict that a judge changed by hand isn't seen, nor is a crash or a timeout after the right output was printed.
- `rejudge` stops with no report at a problem with no rules.txt or no tests, a wrong or repeated rule, an output for an unknown problem or test, an answer or output where a folder belongs or in a folder too deep, or a link that has to be followed and leads out of its folder. It passes over hidden files and folders, and files with other endings.
- A file named exactly a.out, in or below an attempt, is taken for a compiled program and passed over, unless the problem has a test named `a`. An a.out above an attempt, or a folder of that name in one, is refused.
- Two names are spellings of one if they're the same in NFC, as 민수 is from a Mac and from Windows. To get a report, merge the two folders, or keep just one of the two tests.
- At any depth in a problem's folder, a link that isn't hidden is refused if it leads to a folder, out of the problem's folder or nowhere. So is one that leaves the contest's folder and comes back, or an answer or rules.txt that leaves the problem's folder in that way.
- A link to another attempt, such as `latest`, is one more submission.

### Borderline outputs
- `borderline` changes one token in each output that's meant to fail: the last decimal, the integer that's longest when written out, or for NaN and infinity the last number that isn't `text`.
- `borderline` refuses an answer with no numbers outside `text`, and one that it can't reasonably write out: a decimal's last digit and the tolerance's are over ten million places apart, or an integer's exponent adds over ten million zeros. Judging has no such limit.
