# Notes

## Open questions about the spec
- SPEC.md says that a product beyond the range saturates. We read that as holding at both ends, so a product that's too small stops at the smallest positive value and doesn't become zero. Zero then always means "impossible".
- SPEC.md doesn't say what a long calculation should give once a value inside it has saturated. In `slide`, rule 2 holds for each product and sum, and rule 5 then fixes the answer, which may be far from the truth without being at an end of the range. We kept those bits, and added `least_trusted` for callers to check them by. Should `slide` refuse such answers itself?
- SPEC.md asks for a stated error, and doesn't say how small. `slide`'s grows with the track, and where a skip's chance is near one, a trusted answer can be five times too small after a million symbols. A wider running total would mend that, but would break rule 5 and cost speed. Do callers need such chances on such tracks?
- `least_trusted` takes no account of the pattern's size, so with chances above one, such as odds, it vouches for nothing on a long track, even where no value comes near an end of the range. A limit that used the pattern's size would need a new proof. Should odds be supported?
- SPEC.md doesn't say what dividing by zero gives. It fails.

## Rules that must always hold
1. A product or a quotient of stored values is exact while it stays in range.
2. Beyond the range, a result stops at the nearer end. It never wraps round, and something that's possible never becomes zero.
3. Every sum is within the stated error of the same sum done slowly at higher precision, however many terms it has.
4. Adding zero changes nothing, and multiplying by zero gives zero.
5. Working on a whole slice, or with `slide`, gives the same bits as working on one number at a time.
6. A date's likelihood counts every way that rings could be missing, and counts each way once.
7. An answer from `slide` that's at least `least_trusted` is within the stated error, and the demo ranks no other.

## Other rules that a user would notice
- Converting refuses a negative number, NaN and infinity. A finite logarithm beyond the range saturates, and a logarithm of minus infinity is zero.
- A number prints with five significant digits and an exponent, as in `5.0000e-1`, and zero prints as `0`.
- `bits` gives the logarithm in two's complement, with zero as 0x80000000. Users may save those, so they mustn't change.
- In the demo, a timber must lie wholly within the master, and every year for its last ring is equally likely beforehand. Dates that tie are listed earliest first.
- The demo exits with 1 if the master is too short for a timber, or if a timber's likelihood is too near the bottom of the range to trust, which takes about 8,700 rings. It reports the problem of the earliest timber that has one.
- The demo prints the same on any number of cores.
