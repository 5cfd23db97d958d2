# Notes

## Open questions about the spec
None.

## Rules that must always hold
1. A product or a quotient of stored values is exact while it stays in range. Dividing by zero fails.
2. Beyond the range, a result stops at the nearer end. It never wraps round, and a product that's too small stops at `smallest`, so zero always means impossible.
3. Every sum is within the stated error of the same sum done slowly at higher precision, however many terms it has.
4. Adding zero changes nothing, and multiplying by zero gives zero.
5. Working on a whole slice, or with `slide`, gives the same bits as working on one number at a time.
6. A date's likelihood counts every way that rings could be missing, and counts each way once.
7. An answer from `slide` that's at least `least_trusted` is within the stated error, and the demo ranks no other. Where there's a limit, no answer is too small by more than that error.
8. While a skip's chance is at most 0.9, no length of track takes `least_trusted` over 2^48 × G^n × `smallest`, or takes it away, so long as G^n is at most 2^32000. Here n is the pattern's size, and G is 1.01 × M / (1 − s), or 1 if that's less. M and s are the largest chances of a match and of a skip, among the symbols that the track uses and the items that the pattern uses.
9. The likeliest way is a possible way to its ending, and no other way has a greater exact product.
10. Every share that's given is within its stated error of the exact share, and zero always means impossible.
11. A doubt is never over one, and for a list of up to a million likelihoods it's within 0.001 of the truth, even if their total is beyond the range. It's zero just when every likelihood outside the margin is, and there's none just when they're all zero.
12. Whenever shares are given, those of the beginnings add up to within 0.011 of one.
13. A doubt that the demo prints as a bound is truly below it, give or take `slide`'s stated error.
14. Symbols after an ending never change its shares, or whether they're refused. One that has no chances still panics.

## Other rules that a user would notice
- `slide` doesn't refuse untrusted answers. Callers check them by `least_trusted`.
- `slide` keeps its stated error, also where a skip's chance is near one. Missing rings are rare, and the same bits at today's speed matter more than a narrower error. README.md's warning and its test stay.
- `least_trusted` gives the lower of two limits, one that grows with the track and one that grows with the pattern, so a short track can have a limit where rule 8 promises none. Its time doesn't grow with the track's size times the pattern's.
- Every possible ending has a likeliest way, even beyond the range. Of ways that tie, it's the one whose items match latest.
- A possible ending's shares are refused just when `slide`'s answer for it is below `least_trusted`, or there's no limit, or its shares of beginnings would add up to less than 0.99 or more than 1.01. Within 0.001 of either figure it may go either way, and shares are never rescaled. The limit is that of the track up to and including the ending. An impossible ending is reported as impossible, with or without a limit.
- The row of a symbol that isn't in the track is still checked, which takes time that grows with the pattern. A zero among its chances still puts `slide` on its slower path.
- `doubt`'s time grows no faster than the list's size.
- Converting refuses a negative number, NaN and infinity. A finite logarithm beyond the range saturates, and a logarithm of minus infinity is zero.
- A number prints with five significant digits and an exponent, as in `5.0000e-1`, and zero prints as `0`.
- `bits` gives the logarithm in two's complement, with zero as 0x80000000. Users may save those, so they mustn't change.
- In the demo, a timber must lie wholly within the master, and every year for its last ring is equally likely beforehand. Dates that tie are listed earliest first.
- The demo's `--years`, `--rings` and `--samples` are from 1 to 4294967295. A refused option exits with 2, and the message names it and gives only true limits.
- The demo exits with 1 if the master is too short for a timber, or if a timber's likelihood is too near the bottom of the range to trust, which takes about 8,700 rings. It reports the problem of the earliest timber that has one.
- With `--explain`, the demo explains each timber's first date, and has no blank line between blocks. A year is "also possible" if its share of skips is at least 10% before rounding.
- With `--margin`, the demo's doubt counts every year of the master, even one whose likelihood is too faint to rank. It's printed as a bound just when years below `least_trusted`, which is lower than the limit for ranking, give more than a hundredth of it.
- The demo prints the same on any number of cores.
