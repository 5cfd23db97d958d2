# lognum
A Stet package that keeps vanishingly small probabilities in 32 bits. Each non-negative number is a fixed-point logarithm, so products are exact integer sums, and a sum is its larger term plus a correction from a small table (9 KB for slices, and 27 KB for single numbers).

Add it with `stet add PATH/TO/THIS/FOLDER me/lognum`.

```stet
import me/lognum

fn main() {
  chance = lognum.from_f64(0.03125)
  var likelihood = lognum.one
  for _ in 0..1000 { likelihood = likelihood.mul(chance) }
  Console.print("{likelihood}")  // 7.0798e-1506, where an F64 would be 0

  total = lognum.sum([likelihood, likelihood.mul(chance), lognum.zero])
  Console.print("{likelihood.div(total)}")  // 9.6970e-1
}
```

## The numbers
A `LogNum` is zero, or lies between 7.06e-9865 (`smallest`) and 1.42e9864 (`largest`). Neighbors are one *step* apart, which is a factor of 2^(1/65536), or about 1 part in 94,500. They compare with `==` and `<`. There's no subtraction.

| Call | What it gives | Error, in steps |
|-|-|-|
| `a.mul(b)`, `a.div(b)` | The product or quotient. Dividing by zero fails | 0 |
| `a.add(b)` | The sum | 0.625, or 6.7 parts in a million |
| `product(xs)` | The product of a slice | 0 |
| `sum(xs)` | The sum of a slice | 0.625 × log2(size) rounded up, as `sum_error_steps` says |
| `mul_each`, `add_each`, `add_scaled` | a × b, a + b or total + term × factor, along slices of one size | As for single numbers |
| `slide(track, pattern, matched, skipped)` | The likelihood that a pattern ends at each symbol of a track, summed over every way of skipping symbols | 0.625 for each symbol up to there |
| `from_f64`, `from_ln`, `from_log2` | The nearest number | 0.5 |
| `to_f64`, `ln`, `log2`, `log10` | A float. `to_f64` gives none if an F64 can't hold it | The float's own rounding |
| `from_steps`, `steps`, `from_bits`, `bits` | The exact logarithm, or the stored bits | 0 |

- **A result beyond the range stops at `smallest` or `largest`,** and the errors above don't apply to it. `is_saturated()` tells you, but later operations treat those as ordinary values.
- **Add many terms with `sum`.** A running total gains error with each `add`, and ignores any term under about 1/190,000 of itself.
- **Use the slice calls for independent numbers.** `mul` and `add` are tuned for chains, where each result waits for the last. Your own loop of them isn't vectorized, and slows down further if zeros, or terms over 2^18 apart, come at random.

## The demo
It makes up a master chronology of 5,000 years and 20 timbers of 1,000 rings. It slides each timber along the master, sums over every way that rings could be missing, and ranks the years for its last ring. Timbers are dated on all cores. demo/growth.stet has the model, and `--help` lists the options.

    $ stet build demo/main.stet -o tmp/timber && tmp/timber --samples 3
    Dating the last of 1000 rings, in years 1 to 5000

    timber  missing  true year  likelihood    first          second         third
         1        4       4398  1.7538e-1128  4398 (98.70%)  4399 (1.29%)   4400 (1e-4)
         2        5       3753  2.8480e-1127  3753 (68.50%)  3754 (26.32%)  3755 (5.05%)
         3        4       3499  1.3597e-1115  3499 (98.84%)  3500 (1.15%)   3501 (1e-4)

    The true year came first for 3 of 3 timbers.

The runners-up are nearby years, because a ring that's missing just under the bark leaves little evidence.

## Speed
These are from a shared 4-core x86-64 server with AVX-512, where times vary by about a fifth.

| Work | Time |
|-|-|
| Dating 400 timbers against 8,000 years (`--years 8000 --samples 400`) | 0.3 s and 2.2 MB, or 1.1 s on one core |
| The same without AVX-512 | 0.4 s |
| A product and then a sum, each waiting for the last | 5 ns, or 1.5 ns if the terms are over 2^18 apart |
| A product along slices | 0.2 ns, against 1 ns in a loop of `mul` |
| A sum along slices | 0.5 to 0.7 ns, against 2 ns in a loop of `add` |
| `from_f64` | Under 4 ns |

`slide` is fastest when every chance is between 2^-64 and 2^64, and takes about three times as long if one isn't, or is zero. To time your own machine:

    stet build bench/main.stet -o tmp/bench && tmp/bench
    stet build bench/caller.stet -o tmp/caller && tmp/caller

## What's proved
For all inputs (lognum.stet, gaussian.stet, slices.stet and proved.stet):
- `mul`, `div` and `product` are exact in range, and stop at the nearer end beyond it. A product is zero only if a factor is, and `div` fails only for a divisor of zero.
- Adding zero changes nothing, and multiplying by zero gives zero.
- `add` gives at least its larger term and at most double that, so it never wraps. The order of its terms doesn't matter, and its correction depends only on their ratio.
- `mul_each`, `add_each` and `add_scaled` give the same bits as single numbers do.
- Numbers compare as their logarithms do, and come back unchanged from their bits, which are the logarithm in two's complement.
- Nothing in `slide` overflows or reads out of bounds. Its answers are only tested.

## What's only tested
- The error of `add`, against F64 arithmetic, at each of the 1.2 million ratios up to 2^19. Beyond 2^18, the correction is proved to be 0.
- The error of `sum`, on generated slices, and conversions and printing.
- That `add`, `sum`, `from_f64` and `slide` give the same bits as the plain versions in plain.tests. That covers every gap for `add`, floats beside every tie for `from_f64`, and both ends of the range for `slide`.
- The demo. Its likelihoods are compared with a list of every pattern of missing rings for short samples, and with F64 logarithms for a thousand rings. Its output is compared on one core and on four.

That slices have matching sizes is checked at run time, as is that `slide` has a pattern and a chance for each symbol and item. A mismatch panics.
