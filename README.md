# lognum
A Stet package that keeps vanishingly small probabilities in 32 bits. Each non-negative number is a fixed-point logarithm, so products are exact integer sums, and a sum is its larger term plus a correction from a small table (9 KB for slices, and 27 KB for single numbers).

Add it with `stet add PATH/TO/THIS/FOLDER me/lognum`.

```stet
import me/lognum

fn main() {
  chance = lognum.from_f64(0.03125)
  var likelihood = lognum.one
  for _ in 0..1000 { likelihood = likelihood.mul(chance) }
  Console.print("{likelihood}")  // 7.0798e-1506, where an F64 would be 0

  total = lognum.sum([likelihood, likelihood.mul(chance), lognum.zero])
  Console.print("{likelihood.div(total)}")  // 9.6970e-1
}
```

## The numbers
A `LogNum` is zero, or lies between 7.06e-9865 (`smallest`) and 1.42e9864 (`largest`). Neighbors are one *step* apart, which is a factor of 2^(1/65536), or about 1 part in 94,500. They compare with `==` and `<`. There's no subtraction.

| Call | What it gives | Error, in steps |
|-|-|-|
| `a.mul(b)`, `a.div(b)` | The product or quotient. Dividing by zero fails | 0 |
| `a.add(b)` | The sum | 0.625, or 6.7 parts in a million |
| `product(xs)` | The product of a slice | 0 |
| `sum(xs)` | The sum of a slice | 0.625 × log2(size) rounded up, as `sum_error_steps` says |
| `mul_each`, `add_each`, `add_scaled` | a × b, a + b or total + term × factor, along slices of one size | As for single numbers |
| `slide(track, pattern, matched, skipped)` | The likelihood that a pattern ends at each symbol of a track, summed over every way of skipping symbols | 0.625 for each symbol up to there, from `least_trusted` up |
| `least_trusted`, with the same arguments | The least of those likelihoods that's sure to be within that error, or none | |
| `likeliest_way`, with those and an `ending` | Where the likeliest way to that ending begins, what it skips and its likelihood, or none | 0 |
| `shares`, with those and an `ending` | Each place's share of that ending's likelihood, from ways that skip it and from ways that begin there | 2, plus 10^-9 of the whole, for each symbol up to and including the ending |
| `doubt(likelihoods, place, margin)` | One minus the share of the total that's within the margin of the place, or none | 2 × `sum_error_steps(size)` + 1.875 |
| `from_f64`, `from_ln`, `from_log2` | The nearest number, or either neighbor if it's all but a tie | 0.50001 |
| `to_f64`, `ln`, `log2`, `log10` | A float. `to_f64` gives none if an F64 can't hold it | The float's own rounding |
| `from_steps`, `steps`, `from_bits`, `bits` | The exact logarithm, or the stored bits | 0 |

- **A product, quotient, sum or conversion beyond the range stops at `smallest` or `largest`,** and the errors above don't apply to it. `is_saturated()` tells you, but later operations treat those as ordinary values.
- **Check `slide`'s answers against `least_trusted`, and not by `is_saturated()`.** A likelihood can saturate partway and then move again, so one that's truly 1e-10762 can come back as 6.1e-9864. An answer below the limit may be far too large. If the limit is none, any answer may be wrong either way. Zero is always exact. The limit is 2^40 × `smallest`, or about 7.8e-9853, if each symbol's chances of a match and of a skip add up to at most 0.9999. Larger chances raise it by the worst case, so it can rule out answers that are right.
- **Chances may be odds, above one, on a track of any length.** Let M be the largest chance of a match and s the largest chance of a skip, among the symbols that the track uses and the items that the pattern uses. Let n be the pattern's size, and G be 1.01 × M / (1 − s), or 1 if that's less than 1.
  - If s is at most 0.9 and G^n is at most 2^32000, there's always a limit, and it's at most 2^40 × G^n × `smallest`. With odds of 3.6 and skips at 0.01, it's under 1e-9846 for 10 items, and there's one for up to 17,000 items.
  - The limit may still be none if s is over 0.9, or G^n is over 2^32000. It takes every item to match at M, so one huge chance can do that to a long pattern even where all the answers are right.
- **On a long track, `slide`'s stated error is wide.** It's 3.4% at the 5,000th symbol, and a factor of 740 at the millionth. The demo's skips are rare, and its errors measure about 0.05%. But where a skip's chance is near one, `slide` keeps a running total that loses small terms, and `least_trusted` doesn't warn of that. With a chance of one, an answer can be 4% too small after 100,000 symbols, and five times too small after a million.
- **A long pattern on a repetitive track can make `slide` far too small, even where skips are rare.** With 100,000 items on 100,200 of one symbol, a match at 0.99 and a skip at 0.001, it's 35% low. That's within the stated error, and `least_trusted` doesn't warn of it either.
- **Add many terms with `sum`.** A running total gains error with each `add`, and ignores any term under about 1/190,000 of itself.
- **Use the slice calls for independent numbers.** `mul` and `add` are tuned for chains, where each result waits for the last. Your own loop of them isn't vectorized, and slows down further if zeros, or terms over 2^18 apart, come at random.

## Where the skips lie
`slide` says where a pattern ends. Two more calls say how it got to an *ending*, which is a place in the track, counted from 0. A *way* begins with the first item's match, and its last item matches at the ending. It's possible if none of its chances is zero.

```stet
import me/lognum

fn main() {
  track: List<u8> = [0, 1, 0, 2, 0]
  pattern: List<u8> = [0, 0, 0]
  matched = [0.5, 0.125, 0.25].map(chance => List.filled(1, lognum.from_f64(chance)))
  skipped = [0.0625, 0.5, 0.125].map(chance => lognum.from_f64(chance))

  if lognum.likeliest_way(track, pattern, matched, skipped, 4) is some(way) {
    Console.print("{way.beginning} {way.skips} {way.likelihood}")  // 2 [] 6.2500e-2
  }

  shares = lognum.shares(track, pattern, matched, skipped, 4) catch reason {
    match reason {
      :impossible => Console.print("no way ends there")
      :untrusted => Console.print("the shares can't be trusted")
    }

    return
  }

  Console.print("{shares.skips[3]} {shares.beginnings[2]}")  // 1.5458e-1 8.0757e-1
}
```

- **The likeliest way is exact.** Ways compare by the exact products of their stored chances, even beyond the range, so every possible ending has one. Of ways that tie, it's the one whose items match latest. Its likelihood is that product, or the nearer end of the range if the whole product is beyond it.
- **One way is only a guess, so look at the shares too.** No share is over one, and a share is zero just when no possible way has that skip or that beginning.
- **A share's stated error grows with the ending.** It's 11% of the share at the 5,000th symbol, and no use on a very long track. Real errors are far smaller: on 400 of the demo's timbers, no share was off by 0.0002. Where every chance is the same, roundings add up, and 1,000 items can put a share 0.4% out. A skip's chance near one loses small terms, as it does in `slide`.
- **`shares` fails with `:untrusted`** if the ending is possible, but `slide`'s answer for it is below `least_trusted`, or there's no limit. That's the limit of the track up to and including the ending, so later symbols change neither the shares nor a refusal.
- **It also fails with `:untrusted` if the shares of beginnings would add up to less than 0.99 or more than 1.01,** as they can where `slide` is far too small. Within 0.001 of either figure, it may go either way. Shares are never rescaled, and passing this test doesn't narrow a share's stated error.
- Both take odds and chances of zero. An ending outside the track panics.

## How much doubt a place leaves
A place can look weak when nearly all the rest belongs to its neighbors. `doubt` takes a list of likelihoods, such as `slide` gives, a place in it, counted from 0, and a *margin*. It gives one minus the share of the list's total that lies within the margin of that place.

```stet
import me/lognum

fn main() {
  likelihoods = [0.0625, 0.125, 0.5, 0.25, 0.0625].map(chance => lognum.from_f64(chance))
  for margin in 0..=2 {
    if lognum.doubt(likelihoods, 2, margin) is some(doubt) {
      Console.print("{doubt}")  // 5.0000e-1, 1.2500e-1 and 0
    }
  }
}
```

- The margin reaches both ways, includes both of its ends, and stops at the ends of the list. A margin of 0 is the place alone.
- **A doubt is never over one, and for up to a million likelihoods it's within 0.001 of the truth.** Its stated error is then under 27 steps, or 0.03% of the doubt, so a tiny doubt is as precise as a large one. One that's below the range stops at `smallest`, and a doubt is zero just when every likelihood outside the margin is.
- Likelihoods may be odds, and their total may be beyond the range. They're taken as given, so any error from `slide` comes on top. Those below `least_trusted` can make a tiny doubt far too large. **If the likeliest is below that limit too, or there's no limit, a doubt can be wholly wrong either way.**
- It gives none if every likelihood is zero. A place outside the list, or a negative margin, panics.

## The demo
It makes up a master chronology of 5,000 years and 20 timbers of 1,000 rings. It slides each timber along the master, sums over every way that rings could be missing, and ranks the years for its last ring. Timbers are dated on all cores. demo/growth.stet has the model, and `--help` lists the options.

    $ stet build demo/main.stet -o tmp/timber && tmp/timber --samples 3
    Dating the last of 1000 rings, in years 1 to 5000

    timber  missing  true year  likelihood    first          second         third
         1        4       4398  1.7538e-1128  4398 (98.70%)  4399 (1.29%)   4400 (1e-4)
         2        5       3753  2.8480e-1127  3753 (68.50%)  3754 (26.32%)  3755 (5.05%)
         3        4       3499  1.3597e-1115  3499 (98.84%)  3500 (1.15%)   3501 (1e-4)

    The true year came first for 3 of 3 timbers.

The runners-up are nearby years, because a ring that's missing just under the bark leaves little evidence.

`--explain` adds a block for each timber's first date. It has the likeliest way's first year and missing years, each with its share, and then any other years whose share of skips is at least 10%.

    $ tmp/timber --samples 1 --explain | tail -6
    Timber 1 grew from 3395 (100%) to 4398.
      missing 3506 (59%), after ring 111
      missing 3559 (29%), after ring 163
      missing 3624 (32%), after ring 227
      missing 4241 (48%), after ring 843
      also possible: 3505 (15%), 3509 (13%), 3562 (29%), 3564 (21%), 3625 (11%), 3626 (19%), 4242 (23%)

`--margin N` adds the doubt of each timber's first date, which is the chance that it's out by more than N years. It works with `--explain` too. Here the date at 68.50% is over 99% sure to within two years.

    $ tmp/timber --samples 3 --margin 2 | sed -n 3,6p
    timber  missing  true year  likelihood    doubt  first          second         third
         1        4       4398  1.7538e-1128  1e-6   4398 (98.70%)  4399 (1.29%)   4400 (1e-4)
         2        5       3753  2.8480e-1127  0.14%  3753 (68.50%)  3754 (26.32%)  3755 (5.05%)
         3        4       3499  1.3597e-1115  1e-6   3499 (98.84%)  3500 (1.15%)   3501 (1e-4)

With several thousand rings, distant years' likelihoods fall below `least_trusted`, and may be far too large. Where they give more than a hundredth of a doubt, it's printed as a bound: `<`, and then the doubt rounded up to a power of ten. So `--years 10000 --rings 8500 --samples 1 --margin 1000` prints `<1e-196`, where the truth is about 1e-1364.

## Speed
These are from a shared 4-core x86-64 server with AVX-512, where times vary by about a fifth.

| Work | Time |
|-|-|
| Dating 400 timbers against 8,000 years (`--years 8000 --samples 400`) | 0.3 s and 2.2 MB, or 1.1 s on one core |
| The same without AVX-512 | 0.4 s |
| `likeliest_way` and then `shares`, for 1,000 items that end on the 300,000th symbol | 1 s and 2 s, in 18 MB. `shares` takes 3.3 s without AVX-512 |
| `doubt`, among a million likelihoods | 11 ms |
| A product and then a sum, each waiting for the last | 5 ns, or 1.5 ns if the terms are over 2^18 apart |
| A product along slices | 0.2 ns, against 1 ns in a loop of `mul` |
| A sum along slices | 0.5 to 0.7 ns, against 2 ns in a loop of `add` |
| `from_f64` | Under 4 ns |

`slide`'s time grows with the pattern's size times the number of places where it fits in the track, so a pattern that's nearly as long as its track is quick. It's fastest when every chance is between 2^-64 and 2^64. If one isn't, or is zero, it takes up to about three times as long, and 4 bytes for each item of the pattern and each kind of symbol in the track. `least_trusted` takes 1 or 2 ns for each symbol of the track, and about 1 ns for each item of the pattern and each row of `matched`.

The times of `likeliest_way` and `shares` grow with the pattern's size times the number of places where it fits up to the ending. Later symbols are only read to check that they have chances. With t symbols up to the ending, `likeliest_way` keeps about 32 × √t bytes for each item, or for each of those places if they're fewer. `shares` keeps half that, and its answer takes 8 bytes a symbol. Both also take 4 bytes for each item and each kind of symbol up to the ending.

In all three calls, a symbol that isn't in the track costs no memory that grows with the pattern, so a table can have a row for every byte. Each row still needs a chance for every item.

To time your own machine:

    stet build bench/main.stet -o tmp/bench && tmp/bench
    stet build bench/caller.stet -o tmp/caller && tmp/caller
    stet build bench/slide.stet -o tmp/slide && tmp/slide
    stet build bench/trust.stet -o tmp/trust && tmp/trust
    stet build bench/questions.stet -o tmp/questions && tmp/questions
    stet build bench/doubt.stet -o tmp/doubt && tmp/doubt

## What's proved
These hold for all inputs, by the claims on each function and the laws in proved.stet. "Exact" means worked out with no rounding, as in exact.stet, where 65,536 steps make a factor of 2 to twelve digits. A "stated error" is the one in the table of calls above.

- **Each error is for one call, on the stored numbers that it's given.** Any error from converting them, or from an earlier call, comes on top. So a doubt is proved for the list as given, and not for the true likelihoods behind `slide`'s answers.
- **The stated errors of `slide` and `shares` grow along the track,** so far along it they promise little. They reach a factor of 2 at about 105,000 symbols for `slide`, and 33,000 for `shares`.

**Single numbers and slices**
- `mul`, `div` and `product` are exact in range, and stop at the nearer end beyond it. A product is zero only if a factor is, and `div` fails only for a divisor of zero.
- Adding zero changes nothing, and multiplying by zero gives zero.
- `add` is within 0.625 of a step of the exact sum, and `sum` is within `sum_error_steps` of it for any number of terms. If either gives `largest`, the exact sum may be any amount higher.
- `add` gives at least its larger term and at most double that, in either order. `sum` gives at least each term, and is zero just when they all are. So neither wraps.
- `mul_each`, `add_each` and `add_scaled` give the same bits as single numbers do. `sum` gives the same bits as adding in rounds of pairs, which may differ from a running total.
- Numbers compare as their logarithms do, and come back unchanged from their bits, which are the logarithm in two's complement.

**Sliding**
- `slide` gives the same bits as multiplying and adding one number at a time (matching.stet), even where it saturates. Nothing in it overflows or reads out of bounds.
- The exact likelihood counts every way of skipping, and each way once. An answer is zero just when the exact likelihood is.
- If `least_trusted` gives a limit, an answer at or above it is within the stated error of the exact likelihood, and no answer is too small by more than that error.
- The limit is 2^40 × `smallest` if each symbol's chances of a match and of a skip add up to at most 0.9999.
- If s is at most 0.9 and G^n is at most 2^32000, there's a limit of at most 2^40 × G^n × `smallest`, however long the track is. "The numbers", above, says what s, G and n are.

**Where the skips lie**
- `likeliest_way` gives a way just when one is possible. It's a possible way to that ending, with its skips in order, and its likelihood is its exact product, or the nearer end of the range.
- No other way has a greater exact product, and none that ties matches any item later.
- Every share is within its stated error of the exact share, and is at most one. It's zero just when the exact share is. That error includes 10^-9 for each symbol, so a tiny share isn't proved to be as precise as a large one.
- `shares` fails as impossible just when the exact likelihood is zero. Otherwise it fails as untrusted when `slide`'s answer is below `least_trusted` for the track up to the ending, or there's no limit. Its only other refusal, also as untrusted, is of shares whose beginnings would add up to more than 0.009 from one.
- Whenever shares are given, the exact sum of the beginnings is within 0.011 of one. That's because it's checked on every call.
- Cutting the track off after the ending changes no share and no refusal.
- Nothing in either call overflows or reads out of bounds.

**Doubt**
- `doubt` gives none just when every likelihood is zero. A doubt is at most one, and is zero just when the exact doubt is.
- It's within its stated error of the exact doubt, for a list of any size. If it gives `smallest`, the exact doubt may be any amount lower.
- For up to a million likelihoods, it's within 0.001 of the exact doubt, wherever in the range they lie.

**Converting**
- `from_f64` refuses just NaN, negative numbers and infinity, and `from_log2` and `from_ln` refuse just NaN and plus infinity, each with the right reason. Only 0, or a logarithm of minus infinity, becomes zero.
- `from_log2` and `from_ln` are within 0.50001 of a step in range, and stop at the nearer end beyond it.
- `from_f64` gives the nearest number for each float that it converts by its table. That the table serves nearly every float, and the answer for the rest, are only tested.
- `to_f64` never turns a positive number into 0, a subnormal or infinity.

**The demo**
- Its likelihoods are `slide`'s, for the model's stored chances.
- Its `rank` gives the likeliest years in order, with the earlier first in a tie. It leaves out any year whose likelihood is below 2^128 × `smallest`, and gives as many of the rest as were asked for.
- Each ranked year has its own likelihood. Its probability is that divided by the `sum` over all years, and is never over one.
- Passing the likelihoods to `rank`, and the first date to `doubt`, `likeliest_way` and `shares`, is only tested. So is printing a doubt as a bound.

The tables behind `add` and `from_f64` are proved by having the compiler try every gap between two terms, and every point where a float's rounding changes. The code that tries them is proved too.

## What's only tested
- `from_f64` on subnormals, and on the 1 float in 300 that's too near a tie for the table. Those go through std's `log2`.
- The values that `to_f64`, `ln`, `log2` and `log10` give, when `to_f64` gives none, and printing.
- That a larger term never makes `add` give less.
- How the times of `slide` and `least_trusted` grow, which bench/slide.stet and bench/trust.stet check. bench/questions.stet checks the times of `likeliest_way` and `shares`, and their memory was measured by hand. bench/memory.stet and trellis.tests check that unused symbols cost none that grows with the pattern. bench/doubt.stet checks the time of `doubt`.
- That the shares of the demo's timbers are within 0.002, which is tested against F64 logarithms, what `--explain` lists, and the column that `--margin` adds, including when a doubt is a bound and that the truth is below it.
- That the shares of a timber's first date aren't refused, which `--explain` relies on. On hundreds of timbers of 8,600 rings, the beginnings added up to within 0.0006 of one.
- That the vector instructions which a build chooses give these bits. test/full_size.sh runs them with and without AVX-512.
- The demo's model of growth, that its chances keep `least_trusted` under `rank`'s limit, and what it prints. Its likelihoods are compared with a list of every pattern of missing rings for short samples, and with F64 logarithms for a thousand rings. Its output, and which problem it reports, are compared on one core and on four.

Tests also compare the arithmetic with floats, and with the plain versions in plain.tests, which pin the bits of `add`'s table.

That slices have matching sizes is checked at run time, as is that `slide` and the calls that take its arguments have a pattern and a chance for each symbol and item, that an ending is in the track, and that a doubt's place is in its list and its margin isn't negative. A mismatch panics.
