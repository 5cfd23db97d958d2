# lognum
lognum is a Stet package for probabilities that are too small for a float. A product of a thousand small chances underflows an F64 to zero. This package stores each number as a logarithm in 32 bits, so it reaches down to about 1e-9864, and its products are exact.

Its main job is to find where a short sequence fits into a long one, even if the short one has gaps. The demo uses that to date timbers by their tree rings.

## Finding where a pattern fits
The long sequence is a *track* of *symbols*, such as the climate in each year. The short one is a *pattern* of *items*, such as the widths of a timber's rings. Both are lists of bytes, and *places* in them are counted from 0.

A pattern may begin anywhere in the track. From there on, each symbol either matches the next item, with the chance `matched[symbol][item]`, or is skipped, with the chance `skipped[symbol]`. The place where the last item matches is the *ending*. `slide` gives the likelihood of each ending, summed over every way of skipping.

A likelihood can be too small even for this package, and `slide` doesn't say so itself. So check its answers against `least_trusted`, as this program does. To run it, add the package to your project with `stet add PATH/TO/THIS/FOLDER me/lognum`, save the program as src/main.stet, and use `stet run`.

```stet
import me/lognum

fn main() {
  track: List<u8> = [2, 0, 1, 1, 2, 0]
  pattern: List<u8> = [0, 1, 2]

  // Each symbol is likeliest to match the item of its own number.
  (same, other) = (lognum.from_f64(0.8), lognum.from_f64(0.05))
  matched = List.filled_by(3, symbol => {
    List.filled_by(3, item => if item == symbol { same } else { other })
  })

  skipped = List.filled(3, lognum.from_f64(0.1))
  limit = lognum.least_trusted(track, pattern, matched, skipped)
  for ending, likelihood in lognum.slide(track, pattern, matched, skipped) {
    if likelihood.is_zero() {
      Console.print("{ending}: impossible")
    } else if limit is some(least) and likelihood >= least {
      Console.print("{ending}: {likelihood}")
    } else {
      Console.print("{ending}: can't be trusted")
    }
  }
}
```

The pattern fits best if it ends at place 4, mostly by ways that begin at place 1 and skip one of the 1s.

```text
0: impossible
1: impossible
2: 1.2500e-4
3: 3.2212e-2
4: 1.3506e-1
5: 1.0017e-3
```

## Dating timbers with the demo
The demo makes up a master chronology of 5,000 years, which is the track, and 20 timbers of 1,000 rings, which are the patterns. A year in which a tree made no ring is a skip. For each timber, it ranks the years in which the last ring could have grown. Run it from this folder, and use `--help` to list its options.

    $ stet build demo/main.stet -o tmp/timber && tmp/timber --samples 3
    Dating the last of 1000 rings, in years 1 to 5000

    timber  missing  true year  likelihood    first          second         third
         1        4       4398  1.7538e-1128  4398 (98.70%)  4399 (1.29%)   4400 (1e-4)
         2        5       3753  2.8480e-1127  3753 (68.50%)  3754 (26.32%)  3755 (5.05%)
         3        4       3499  1.3597e-1115  3499 (98.84%)  3500 (1.15%)   3501 (1e-4)

    The true year came first for 3 of 3 timbers.

The runners-up are nearby years, because a ring that's missing just under the bark leaves little evidence.

## What's proved and what's only tested
The compiler proves, for all inputs, that products in range are exact, and that sums in range and `slide`'s trusted answers are within a stated error. It also proves the stated errors of the calls that say where the skips lie and how much doubt an ending leaves, and that the demo ranks years in order. Each section of the details lists just what's proved.

**Each error is for one call, on the stored numbers that it's given.** Any error from converting them, or from an earlier call, comes on top. **The errors of `slide` and `shares` also grow along the track,** so far along it they promise little.

These things are only tested:

- `from_f64` is right for subnormals, and for floats that are too near a tie for its table, which are 1 in 300.
- Numbers print correctly, `to_f64`, `ln`, `log2` and `log10` give the right floats, and `to_f64` gives none when it should.
- A larger term never makes `add` give less.
- The vector instructions that a build chooses give the proved bits, with and without AVX-512.
- Times and memory grow as the last section says, though the memory of `likeliest_way` and `shares` was only measured by hand.
- The demo follows its model of growth, ranks only years that `least_trusted` vouches for, and passes each call's answer to the next. All that it prints is right, on one core or four. Its shares are within 0.002 of those from F64 logarithms, and a doubt that it prints as a bound is above the truth.
- The shares of a timber's first date aren't refused, which `--explain` relies on. On hundreds of timbers of 8,600 rings, their beginnings added up to within 0.0006 of one.

# Details

## The calls and their stated errors
A `LogNum` is zero, or lies between 7.06e-9865 (`smallest`) and 1.42e9864 (`largest`). Neighbors are one *step* apart, which is a factor of 2^(1/65536), or about 1 part in 94,500. An error is measured from the exact answer, which exact.stet works out with no rounding. There, 65,536 steps make a factor of 2 to twelve digits.

| Call | What it gives | Stated error, in steps |
|-|-|-|
| `a.mul(b)`, `a.div(b)` | The product or quotient | 0 |
| `a.add(b)` | The sum | 0.625, or 6.7 parts in a million |
| `product(xs)` | The product of a slice | 0 |
| `sum(xs)` | The sum of a slice | 0.625 × log2(size) rounded up, as `sum_error_steps` says |
| `mul_each`, `add_each`, `add_scaled` | a × b, a + b or total + term × factor, along slices | As for single numbers |
| `slide(track, pattern, matched, skipped)` | The likelihood of each ending | 0.625 for each symbol up to there, from `least_trusted` up |
| `least_trusted`, with the same arguments | The *limit*, which is the least answer that's sure to be within that error, or none | |
| `likeliest_way`, with those and an `ending` | Where the likeliest way begins, what it skips and its likelihood, or none | 0 |
| `shares`, with those and an `ending` | Each place's share of that ending's likelihood, from ways that skip it and from ways that begin there | 2, plus 10^-9 of the whole, for each symbol up to and including the ending |
| `doubt(likelihoods, place, margin)` | One minus the share of the total that's within the margin of the place, or none | 2 × `sum_error_steps(size)` + 1.875 |
| `from_f64`, `from_ln`, `from_log2` | The nearest number, or either neighbor if it's all but a tie | 0.50001 |
| `to_f64`, `ln`, `log2`, `log10` | A float. `to_f64` gives none if an F64 can't hold it | The float's own rounding |
| `from_steps`, `steps`, `from_bits`, `bits` | The exact logarithm, or the stored bits | 0 |

A call panics if slices that go together differ in size, as `matched` and `skipped` might, if a pattern is empty, or if a symbol in the track has no chances. Every row of `matched`, even an unused one, needs a chance for each item in the pattern. An ending or a place outside its list panics too, as does a negative margin.

## Arithmetic
Numbers compare with `==` and `<`, and there's no subtraction. A sum is its larger term plus a correction from a small table (9 KB for slices, and 27 KB for single numbers).

```stet
import me/lognum

fn main() {
  chance = lognum.from_f64(0.03125)
  likelihood = lognum.product(List.filled(1000, chance))
  total = lognum.sum([likelihood, likelihood.mul(chance), lognum.zero])
  Console.print("{likelihood} is {likelihood.div(total)} of the total")
}
```

```text
7.0798e-1506 is 9.6970e-1 of the total
```

- **A product, quotient, sum or conversion beyond the range stops at `smallest` or `largest`,** and its stated error doesn't apply. `is_saturated()` tells you, but later operations treat those as ordinary values.
- **Add many terms with `sum`.** A running total gains error with each `add`, and ignores any term under about 1/190,000 of itself.
- **Use the slice calls for independent numbers.** `mul` and `add` are tuned for chains, where each result waits for the last. Your own loop of them isn't vectorized, and slows down further if zeros, or terms over 2^18 apart, come at random.

These rules are proved:

- `mul`, `div`, `product`, `add`, `sum`, `from_log2` and `from_ln` keep their stated errors in range, and stop at the nearer end beyond it. If a sum is `largest`, the exact one may be any amount higher.
- A product is zero just when a factor is, and `div` fails just when the divisor is zero. Adding zero changes nothing.
- `add` gives at least its larger term and at most double that, in either order. `sum` gives at least each term, and is zero just when they all are.
- `mul_each`, `add_each` and `add_scaled` give the same bits as single numbers do. `sum` gives the same bits as adding in rounds of pairs, which may differ from a running total.
- Numbers compare as their logarithms do, and come back unchanged from their bits, which are the logarithm in two's complement.
- `from_f64` refuses just NaN, negative numbers and infinity, and `from_log2` and `from_ln` refuse just NaN and plus infinity, each with the right reason. Only 0, or a logarithm of minus infinity, becomes zero.
- `from_f64` gives the nearest number for each float that it converts by its table, and `to_f64` never turns a positive number into 0, a subnormal or infinity.

## When to trust `slide`
- **Use `least_trusted`, and not `is_saturated()`.** A likelihood can saturate partway and then move again, so one that's truly 1e-10762 can come back as 6.1e-9864. An answer below the limit may be far too large. If there's no limit, any answer but zero may be wrong either way.
- **Chances may be odds, above one, but large chances raise the limit.** It rises by the worst case, so it can rule out answers that are right. It takes every item to match at the best chance, so one huge chance can leave a long pattern with no limit even where all the answers are right.
- **On a long track, the stated error is wide.** It's 3.4% at the 5,000th symbol, a factor of 2 at about 105,000, and a factor of 740 at the millionth. The demo's skips are rare, and its errors measure about 0.05%.
- **Where a skip's chance is near one, `slide` keeps a running total that loses small terms.** With a chance of one, an answer can be 4% too small after 100,000 symbols, and five times too small after a million.
- **A long pattern on a repetitive track can make `slide` far too small, even where skips are rare.** With 100,000 items on 100,200 of one symbol, a match at 0.99 and a skip at 0.001, it's 35% low. This loss and the last are within the stated error, and `least_trusted` warns of neither.

These rules are proved:

- `slide` gives the same bits as multiplying and adding one number at a time, as matching.stet does, even where it saturates. It never overflows or reads out of bounds.
- The exact likelihood counts each way of skipping once, and an answer is zero just when the exact likelihood is.
- If there's a limit, an answer at or above it is within the stated error, and none is too small by more than that.
- The limit is 2^40 × `smallest`, or about 7.8e-9853, if each symbol's chances of a match and of a skip add up to at most 0.9999.
- For other chances, let M be the largest chance of a match and s the largest chance of a skip, among the symbols that the track uses and the items that the pattern uses. Let n be the pattern's size, and G be 1.01 × M / (1 − s), or 1 if that's less than 1. If s is at most 0.9 and G^n is at most 2^32000, there's a limit of at most 2^40 × G^n × `smallest`, however long the track is. Otherwise there may be none.

For example, with odds of 3.6 and skips at 0.01, the limit is under 1e-9846 for 10 items, and there's one for up to 17,000 items.

## Where the skips lie
`likeliest_way` and `shares` say how a pattern got to one ending. A *way* begins with the first item's match, and matches or skips each symbol from there until the last item matches at the ending. It's possible if none of its chances is zero. Both calls take odds and chances of zero.

```stet
import me/lognum

fn main() {
  track: List<u8> = [0, 1, 0, 2, 0]
  pattern: List<u8> = [0, 0, 0]
  matched = [0.5, 0.125, 0.25].map(chance => List.filled(1, lognum.from_f64(chance)))
  skipped = [0.0625, 0.5, 0.125].map(chance => lognum.from_f64(chance))

  if lognum.likeliest_way(track, pattern, matched, skipped, 4) is some(way) {
    Console.print("The likeliest way begins at {way.beginning}, and skips {way.skips}.")
  }

  shares = lognum.shares(track, pattern, matched, skipped, 4) catch reason {
    Console.print("There are no shares, since {reason}.")
    return
  }

  Console.print("Ways that skip place 3 have a share of {shares.skips[3]}.")
}
```

```text
The likeliest way begins at 2, and skips [].
Ways that skip place 3 have a share of 1.5458e-1.
```

- **One way is only a guess, so look at the shares too.**
- **A share's stated error grows with the ending.** It's 11% of the share at the 5,000th symbol, a factor of 2 at about 33,000, and no use on a very long track. It includes 10^-9 for each symbol, so a tiny share isn't proved to be as precise as a large one.
- Real errors are far smaller. On 400 of the demo's timbers, no share was off by 0.0002. But where every chance is the same, roundings add up, and 1,000 items can put a share 0.4% out. A skip's chance near one loses small terms, as it does in `slide`.
- **Shares are never rescaled.** Where `slide` is far too small, they can be refused because their beginnings don't add up to one. Passing that test doesn't narrow a share's stated error.

These rules are proved:

- `likeliest_way` gives a way just when one is possible, even beyond the range. It's a possible way to that ending, with its skips in order. Its likelihood is the exact product of its stored chances, or the nearer end of the range if the whole product is beyond it.
- No other way has a greater exact product, and none that ties matches any item later.
- Every share is within its stated error, and is at most one. It's zero just when no possible way has that skip or that beginning.
- `shares` fails with `:impossible` just when no way is possible. Otherwise it fails with `:untrusted` if `slide`'s answer is below `least_trusted` for the track up to and including the ending, or there's no such limit.
- Its only other refusal, also with `:untrusted`, is of beginnings that would add up to less than 0.99 or more than 1.01. That's checked on every call, and may go either way if the exact total is from 0.009 to 0.011 away from one.
- Cutting the track off after the ending changes no share and no refusal.
- Neither call overflows or reads out of bounds.

## How much doubt a place leaves
A place can look weak when nearly all the rest of the likelihood belongs to its neighbors, so `doubt` counts just what lies beyond a *margin*. The margin reaches both ways, includes both of its ends, and stops at the ends of the list. Among 1, 2, 8, 4 and 1, place 2 has a doubt of 1/2 at a margin of 0, and of 1/8 at a margin of 1. The likelihoods may be odds, and their total may be beyond the range.

If the list is from `slide`, answers below `least_trusted` can make a tiny doubt far too large. **If the likeliest is below that limit too, or there's no limit, a doubt can be wholly wrong either way.**

These rules are proved:

- `doubt` gives none just when every likelihood is zero. A doubt is at most one, and is zero just when every likelihood outside the margin is.
- It's within its stated error for a list of any size. One that's below the range stops at `smallest`, and then the exact doubt may be any amount lower.
- For up to a million likelihoods, it's within 0.001 of the exact doubt. Its stated error is then under 27 steps, or 0.03% of the doubt, so a tiny doubt is as precise as a large one.

## More about the demo
demo/growth.stet has the model of tree growth, and timbers are dated on all cores.

`--explain` adds a block for each timber's first date. It has the likeliest way's first year and missing years, each with its share, and then any other years whose share of skips is at least 10%.

    $ tmp/timber --samples 1 --explain | tail -6
    Timber 1 grew from 3395 (100%) to 4398.
      missing 3506 (59%), after ring 111
      missing 3559 (29%), after ring 163
      missing 3624 (32%), after ring 227
      missing 4241 (48%), after ring 843
      also possible: 3505 (15%), 3509 (13%), 3562 (29%), 3564 (21%), 3625 (11%), 3626 (19%), 4242 (23%)

`--margin N` adds the doubt of each timber's first date, which is the chance that it's out by more than N years. It works with `--explain` too. Here the date at 68.50% is over 99% sure to within two years.

    $ tmp/timber --samples 3 --margin 2 | sed -n '3p;5p'
    timber  missing  true year  likelihood    doubt  first          second         third
         2        5       3753  2.8480e-1127  0.14%  3753 (68.50%)  3754 (26.32%)  3755 (5.05%)

With several thousand rings, distant years' likelihoods fall below `least_trusted`, and may be far too large. Where they give more than a hundredth of a doubt, it's printed as a bound, which is `<` and then the doubt rounded up to a power of ten. So `--years 10000 --rings 8500 --samples 1 --margin 1000` prints `<1e-196`, where the truth is about 1e-1364.

These rules are proved:

- The demo's likelihoods are `slide`'s, for the model's stored chances.
- Its `rank` gives the likeliest years in order, with the earlier first in a tie. It leaves out any year whose likelihood is below 2^128 × `smallest`, and gives as many of the rest as were asked for.
- Each ranked year has its own likelihood. Its probability is that divided by the `sum` over all years, and is never over one.

## Speed and memory
These times are from a shared 4-core x86-64 server with AVX-512, where they vary by about a fifth. To time your own machine, run `stet build bench/main.stet -o tmp/bench && tmp/bench`, or do the same with caller.stet, slide.stet, trust.stet, questions.stet or doubt.stet in that folder.

| Work | Time |
|-|-|
| Dating 400 timbers against 8,000 years (`--years 8000 --samples 400`) | 0.3 s and 2.2 MB, or 1.1 s on one core |
| The same without AVX-512 | 0.4 s |
| `likeliest_way` and then `shares`, for 1,000 items that end on the 300,000th symbol | 1 s and 2 s, in 18 MB. `shares` takes 3.3 s without AVX-512 |
| `doubt`, among a million likelihoods | 11 ms |
| A product and then a sum, each waiting for the last | 5 ns, or 1.5 ns if the terms are over 2^18 apart |
| A product along slices | 0.2 ns, against 1 ns in a loop of `mul` |
| A sum along slices | 0.5 to 0.7 ns, against 2 ns in a loop of `add` |
| `from_f64` | Under 4 ns |

The times of `slide`, `likeliest_way` and `shares` grow with the pattern's size times the number of places where it fits, so a pattern that's nearly as long as its track is quick. The last two stop at the ending, and only read later symbols to check that they have chances. `least_trusted` takes 1 or 2 ns for each symbol of the track, and about 1 ns for each item of the pattern and each row of `matched`.

`slide` is fastest when every chance is between 2^-64 and 2^64. If one isn't, or is zero, it takes up to about three times as long, and 4 bytes for each item and each kind of symbol in the track. `likeliest_way` and `shares` always take those bytes, for the symbols up to the ending. A symbol that isn't in the track costs no memory that grows with the pattern, so a table can have a row for every byte.

With t symbols up to the ending, `likeliest_way` also keeps about 32 × √t bytes for each item, or for each place where the pattern fits if those are fewer. `shares` keeps half that, and its answer takes 8 bytes a symbol.
