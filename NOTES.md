# Notes

## Open questions about the spec
None.

## Rules that must always hold
1. A number of any length passes exactly at the tolerance, and fails beyond it by however little.
2. An integer answer must match in value, at any length. A number's kind says whether it's an integer.
3. A token that isn't a finite number never matches a numeric answer.
4. An output passes only if it has everything that was expected and nothing more. Allowing any order never rejects an output that passes in order, or any order of right lines below the heads. It never lets a missing, extra or wrong token through, and no line counts twice.
5. Every verdict that would change is shown, with the token behind it, and no other is. If the verdict was lost, the tokens that are shown really don't match.
6. A problem counts once for a member who solved it, however many times they submitted.
7. The club's answers and saved outputs are never changed.
8. A borderline output is exactly at its limit, or past it, as its name says.
9. However many surplus tokens an output has, it's rejected, and everyone else is still judged.
10. An answer with a byte-order mark or a token that doesn't fit its column, or a member, a problem or a problem's test spelled in two ways, never yields a report.
11. Every token is judged by the kind of its place in the answer, in all three commands: `real` passes at the tolerance and fails beyond it, `integer` matches only in value, and `text` only in bytes.
12. Even in any order, an output passes only if it begins by matching the head's tokens, in order.
13. A problem with no `columns` and no `head` is judged, explained and sampled by its tokens' spellings alone.
14. `ignore-case` never rejects an output that passes without it, in either order.
15. `ignore-case` goes by bytes: it never lets through a word that differs in more than the case of the bytes A to Z, even where such a byte is part of another character. It doesn't reach `text`, and changes no number's match, no past verdict and no sample.
16. Without `ignore-case`, a word's case counts in every verdict and explanation.
17. A test that's behind a link is judged or refused, never dropped.

## Other rules
- Under `auto`, an answer of digits alone is an integer, and gets no tolerance, so a setter who means a real number has to write `2.0` or say `real`. `5.0`, `+5`, `005` and `0.5e1` all match `5`.
- Meeting either tolerance is enough. The relative one is a share of the answer, never of the output.
- Past verdicts are worked out by the old C module, with the problem's tolerances, always in order, and with no kinds, heads or `ignore-case`. A verdict that a judge changed by hand isn't seen, nor is a crash or a timeout after the right output was printed.
- A submission that lacks an output counts as rejected before.
- A link to another attempt, such as `latest`, is one more submission.
- A number is ASCII digits with an optional sign, point and exponent. Hexadecimal, `1,000` and full-width digits are words.
- Under `auto`, an expected `nan` or `inf` is a word, so `NaN` or `INF` matches it only with `ignore-case`. Other spellings, such as `nan(1)` and `1.#INF`, are words under `real` and `integer` too.
- Kinds are written in lower case. Only the first token that doesn't fit its column is reported.
- Files are compared as bytes, so an output has to be in its answer's encoding, and an output's byte-order mark is part of its first token, as it was for the old module. Messages show a byte that's invisible or isn't UTF-8 as `\xNN`, and a backslash in a token or a name as `\\`. In an error's path, a byte that isn't UTF-8 is `\x{NN}`.
- A message shows 48 bytes of a long token, around where it first differs. Where case is ignored, a word is shown around its first difference in more than case, if it has one.
- With lines in any order, blank lines don't count. An output whose first lines don't match the heads, line for line, gets the message that it would get in order. Otherwise `check` points to the leftover line that's most like the first expected line with no partner. For a lost verdict, `rejudge` points to a token that doesn't match the one in the same position of the answer. But if that token's line matches a whole line of the answer below the heads, it gives `check`'s message, even one that says a token is missing or extra.
- There's no limit on an output's size. One with over a million more tokens than its answer isn't read to its end, so a program that pipes it to `check` finds the pipe closed. With lines in any order, if it matches the heads, it's blamed on its first token past the answer's count.
- A submission is accepted if it passes every test of its problem. A test with no saved output fails under both checkers. If that's all that keeps a submission rejected, the report lists it, since only a rerun can settle it.
- A test whose verdict changes isn't listed if the submission's verdict doesn't.
- `rejudge` stops with no report at a problem with no rules.txt or no tests, a wrong or repeated rule, an output for an unknown problem or test, an answer or output where a folder belongs or in a folder too deep, or a link that has to be followed and leads out of its folder. It passes over hidden files and folders, and files with other endings. An a.out above an attempt, or a folder of that name in one, isn't a compiled program, so it's refused.
- A link in a problem's folder is refused if it leaves the contest's folder, even to come back. A link that's an answer or rules.txt is refused if it leaves the problem's folder in that way.
- A line of rules.txt may end in LF, CR LF or CR. In answers and outputs only LF ends a line, as it did for the old module.
- Members are listed by their new solved count, highest first.
- `borderline` changes one token in each output that's meant to fail: the last decimal, the integer that's longest when written out, or for NaN and infinity the last number that isn't `text`. With lines in any order such an output may still pass, and the table says so.
- `borderline` refuses an answer with no numbers outside `text`, and one that it can't reasonably write out: a decimal's last digit and the tolerance's are over ten million places apart, or an integer's exponent adds over ten million zeros. Judging has no such limit.
