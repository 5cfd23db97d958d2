# Reviews

## 2027-01-06, at a369a00
**No bug found.** There are four known gaps for the owner to decide on.

### For the owner to decide
None breaks a stated rule. The likeliest to hurt comes first.

1. **`doubt` can be wrong either way on untrusted answers from `slide`, and gives no warning.** README.md warned only that a tiny doubt can be far too large. `shares` refuses both of these endings. Is a warning in README.md enough?
   - Too small: the track is `[0, 0, 1, 2, 2, 3]`, the pattern `[0, 0, 1]`, `matched` `[[2^-30000, 0], [0, 2^20], [2^-17000, 0], [0, 1]]`, and every skip 0. Place 2 is truly 2^-59980 and place 5 is 2^-34000, so place 2's doubt at a margin of 0 is all but 1. It came out as 9.5e-7, and place 5's as 1.
   - Too large, with ordinary chances: a pattern of 20,000 items is copied from a random track of 30,000, with 4 kinds of symbol. A match is 1/4 for the same symbol and 1/16 for another, and a skip is 1/128. The true ending's doubt at a margin of 2 came out as 0.9995. With every match multiplied by 4, which changes no ratio, it's 6.9e-7.
2. **The demo prints a doubt from years that it won't rank.** With `--years 20000 --samples 1`, `--rings 8650 --margin 50` prints 1e-49 where F64 logarithms give 1e-96, and `--rings 8000 --margin 2000` prints 1e-781 for 1e-1275. It was right at 7,400 rings and wrong at 7,600. That's within 0.001, and NOTES.md names it, but the output doesn't. Should it print as a bound, such as `<1e-49`?
3. **A skip's chance near one spoils shares and doubts too, though the answers are trusted.** The track is a million of one symbol, the pattern has 2 items, a match is 2^-20 and a skip is 1. At the last ending `slide` gives 1.83e-7 for 9.09e-7, as README.md warns. The shares of the beginnings then add up to 4.97 and not 1, and the middle place's share of skips is 1 and not 0.5. The last place's doubt at a margin of 499,999 is 0.447 and not 0.25. NOTES.md accepts this for `slide`. Should `shares` still answer?
4. **Symbols after an ending can make `shares` refuse it.** With one kind of symbol, 2 items and every chance 1, ending 5 has shares on a track of 6, and is `:untrusted` on a track of 40,000. README.md gives the way round it.

### What was tried
The package was called from a built program and compared with separate models. The first three rows gave the same bits with and without AVX-512.
- `doubt`, `sum` and `product` on 20,000 lists, and on 12 of a million: zeros, ties, both ends of the range, one large term among tiny ones, and margins up to the largest Int. No doubt was off by 0.00001, or by 2 steps.
- `slide`, `least_trusted`, `likeliest_way` and `shares` on 20,000 small cases, against a list of every way, with ties, zeros, odds and saturation.
- Printing, `to_f64` and the logarithms on 79,000 numbers, including those beside every power of ten, and `from_f64` on 40,000 floats, including subnormals and near ties.
- Tracks of up to 2 million symbols, patterns from 1 item to nearly the whole track, and up to 256 kinds of symbol. No call was unduly slow.
- A place, an ending or a symbol out of range, a negative margin, and an empty list or pattern, which all panic. README.md's three programs, run after `stet add`, print what it says.
- The demo with bad and huge margins, one ring, one year, 3 million years, 200,000 timbers, `--explain` with `--margin`, and one core and four. Its first dates and doubts were compared with F64 logarithms for 30 to 8,650 rings. For 5,000 timbers of 100 rings, the doubts at a margin of 2 added up to 21.5, and 21 dates were out by more than that.

## 2027-01-06, at 9daf8b8
**No bug found.** This review looked where the last one didn't, mostly at long patterns, memory and what `--explain` prints. It adds three gaps, and the four above still stand.

### For the owner to decide
None breaks a stated rule. The likeliest to hurt comes first.

1. **A long pattern on a repetitive track makes `slide` far too small, even where skips are rare, and the answer is trusted.** The track and the pattern are all one symbol, a match is 0.99 and a skip is 0.001. These are for the last ending. The truth is from a formula, and F64 logarithms agree with it in the last two rows.

   | Items | Track | `slide` | Truth | The shares of the beginnings add up to |
   |-|-|-|-|-|
   | 10,000 | 10,030 | 4.93e-40 | 5.10e-40 | 1.03 |
   | 100,000 | 100,200 | 7.89e-394 | 1.21e-393 | 1.48 |
   | 1,000,000 | 1,001,200 | 4.20e-3932 | 6.67e-3930 | 4.23 |

   So it's 3% low, 35% low, and 159 times too small. At the last two sizes, a track that alternates two symbols, with a mismatch at 0.003, is 10% and 63% low, while a random track is right to five digits. All of this is within the stated errors. But README.md's only example of a large real error in `slide` is a skip's chance near one, and for equal chances it only says that a share can be 0.4% out. NOTES.md accepts the error because "missing rings are rare", which doesn't help here. Should README.md warn of repeats too?
2. **Rows of `matched` that the track never uses can cost a gigabyte.** The pattern has a million items, and the track has 1,000,100 symbols of 4 kinds. With 4 rows, `likeliest_way` takes 21 MB and `shares` 43 MB. With 256 rows, as for a table indexed by bytes, they take 985 MB and 1,011 MB. With those rows, setting one unused symbol's skip to zero takes `slide` from under 15 MB to 994 MB. README.md gives the cost of a row, and numbering the symbols from 0 avoids it. Should unused rows be free?
3. **The demo is slow to refuse timbers that are beyond the range.** `--rings 10000 --years 200000` is refused in 2 s with `--samples 1`, and in 32 s with `--samples 400`, though the first timber settles it. `--rings 100000 --years 200000` takes 65 s on four cores to say "lower --rings". No real timber has that many.

### What was tried
The package was added to another project and called from built programs.
- 3,000 patterns of up to 1,200 items, most of them at the edge of a row, a strip or a block, with up to 256 kinds of symbol and item. Chances were at 2^64, at 2^-64 and just below it, zero, tied or ordinary, and 774 cases saturated partway.
  - `slide` gave the bits of one number at a time, and its trusted answers were within the stated error of F64 logarithms.
  - 2,876 likeliest ways equalled a separate search's, ties included. In 1,932 sets of shares, none was off by more than 0.0041, and the zeros agreed.
  - The bits were the same with and without AVX-512, and in a `--dev` build for the first 150 cases.
- `mul_each`, `add_each` and `add_scaled` on 13 million pairs near the ends of the range and of the table, in slices of 0 to 130 numbers at 17 offsets. They agreed with single numbers, and wrote nothing outside the slice. `mul_each` also worked with one list as all three arguments.
- All 2^32 numbers came back unchanged through `ln` and `from_ln`, and through `log2` and `from_log2`. All that an F64 can hold came back through `to_f64` and `from_f64`, and `to_f64` gave none from the first step beyond each end.
- A larger term never made `add` give less, at any gap in the table, around 8 places that include both ends of the range.
- Constants worked out at build time had the same bits and text as at run time. Sorting, `min`, `max`, an empty sum and product, -0.0 and the largest floats as logarithms were right.
- Times and memory with one argument changed: an early ending, unused rows, an unused zero, and a pattern half as long as its track. They grew as README.md says.
- `--explain` on 600 timbers of 2 to 200 rings, against a separate model in floats that works out its own chances. Every percentage was within 0.51 of a point, and every "after ring" and "also possible" list was right.
- The demo with negative and extreme seeds, repeated and misshapen options, and masters barely as long as a timber. `--years 4294967296` is refused with "must be from 0 to 4294967295", though the least is 1.
