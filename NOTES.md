# Notes

## Open questions about the spec
- **Does an answer written as `2` get the tolerance?** Here it doesn't: an expected token of digits alone is an integer answer, even in a problem that has a tolerance. A setter who means a real number has to write `2.0`.
- **Is `5.0` a right output for the integer answer `5`?** Here it is, as are `+5`, `005` and `0.5e1`, since the spec asks for a match "in value".
- **How do the two tolerances combine?** Here meeting either is enough, and the relative one is a share of the expected answer, never of the output.
- **Where do past verdicts come from?** The spec names no record of them, so they're worked out again by the old C module, with the problem's tolerances. A verdict that a judge changed by hand isn't seen.
- **What is "optional line ordering"?** Here a problem may let its lines come in any order. The old module never allowed that, so such a problem's past verdicts are always in order.

## Rules that must always hold
1. An answer exactly at the tolerance passes, and one beyond it fails by however little.
2. An integer answer must match in value, at any length.
3. A token that isn't a finite number never matches a numeric answer.
4. An output passes only if it has everything that was expected and nothing more. Where lines may come in any order, no order of right lines fails, and no line counts twice.
5. Every verdict that would change is shown, with the token behind it, and no other is.
6. A problem counts once for a member who solved it, however many times they submitted.
7. The club's answers and saved outputs are never changed.
