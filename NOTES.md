# Notes

## Open questions about the spec
None.

## Rules that must always hold
A "stated error" is the one in README.md's table of calls.

1. A product or a quotient of stored values is exact while it stays in range. Dividing by zero fails.
2. Beyond the range, a result stops at the nearer end, and never wraps round.
3. Zero always means impossible, so a product, likelihood, share or doubt is zero just when the exact one is. Adding zero changes nothing, and multiplying by zero gives zero.
4. Every sum, however many terms it has, and every share that's given, is within its stated error of the same calculation done slowly at higher precision.
5. Working on a whole slice, or with `slide`, gives the same bits as working on one number at a time.
6. `bits` gives the logarithm in two's complement, with zero as 0x80000000. Users may save those, so they mustn't change.
7. A date's likelihood counts every way that rings could be missing, and counts each way once.
8. An answer from `slide` that's at least `least_trusted` is within the stated error. Where there's a limit, no answer is too small by more than that error.
9. While a skip's chance is at most 0.9 and G^n is at most 2^32000, no length of track takes `least_trusted` away, or takes it over 2^48 × G^n × `smallest`. README.md says what G and n are, and its ceiling of 2^40 is within this one.
10. The likeliest way is a possible way to its ending, and no other way has a greater exact product.
11. Whenever shares are given, those of the beginnings add up to within 0.011 of one.
12. Symbols after an ending never change its shares, or whether they're refused. One that has no chances still panics.
13. A doubt is never over one, and for a list of up to a million likelihoods it's within 0.001 of the truth, even if their total is beyond the range. There's none just when they're all zero.
14. The demo ranks no likelihood below `least_trusted`, and a doubt that it prints as a bound is truly below that bound, give or take `slide`'s stated error.

## Other rules that a user would notice
- `least_trusted` gives the lower of two limits, one that grows with the track and one that grows with the pattern, so a short track can have a limit where rule 9 promises none.
- Checking the row of a symbol that isn't in the track takes time that grows with the pattern. A zero among that symbol's chances puts `slide` on its slower path.
- `doubt`'s time grows no faster than the list's size.
- A number prints with five significant digits and an exponent, as in `5.0000e-1`, and zero prints as `0`.
- In the demo, a timber must lie wholly within the master, and every year for its last ring is equally likely beforehand.
- The demo's `--years`, `--rings` and `--samples` are from 1 to 4294967295. A refused option exits with 2, and the message names it and gives only true limits.
- The demo exits with 1 if the master is too short for a timber, or if a timber's likelihood is too near the bottom of the range to trust, which takes about 8,700 rings. It reports the problem of the earliest timber that has one, on standard error, and prints nothing else.
- With `--explain`, there's no blank line between blocks, and a share is compared with 10% before it's rounded.
- With `--margin`, a doubt counts every year of the master, even one whose likelihood is too faint to rank.
- The demo prints the same on any number of cores.
