# Reviews

## 2027-01-06, at a369a00
**No bug found.** There are four known gaps for the owner to decide on.

### For the owner to decide
None breaks a stated rule. The likeliest to hurt comes first.

1. **`doubt` can be wrong either way on untrusted answers from `slide`, and gives no warning.** README.md warned only that a tiny doubt can be far too large. `shares` refuses both of these endings. Is a warning in README.md enough?
   - Too small: the track is `[0, 0, 1, 2, 2, 3]`, the pattern `[0, 0, 1]`, `matched` `[[2^-30000, 0], [0, 2^20], [2^-17000, 0], [0, 1]]`, and every skip 0. Place 2 is truly 2^-59980 and place 5 is 2^-34000, so place 2's doubt at a margin of 0 is all but 1. It came out as 9.5e-7, and place 5's as 1.
   - Too large, with ordinary chances: a pattern of 20,000 items is copied from a random track of 30,000, with 4 kinds of symbol. A match is 1/4 for the same symbol and 1/16 for another, and a skip is 1/128. The true ending's doubt at a margin of 2 came out as 0.9995. With every match multiplied by 4, which changes no ratio, it's 6.9e-7.
2. **The demo prints a doubt from years that it won't rank.** With `--years 20000 --samples 1`, `--rings 8650 --margin 50` prints 1e-49 where F64 logarithms give 1e-96, and `--rings 8000 --margin 2000` prints 1e-781 for 1e-1275. It was right at 7,400 rings and wrong at 7,600. That's within 0.001, and NOTES.md names it, but the output doesn't. Should it print as a bound, such as `<1e-49`?
3. **A skip's chance near one spoils shares and doubts too, though the answers are trusted.** The track is a million of one symbol, the pattern has 2 items, a match is 2^-20 and a skip is 1. At the last ending `slide` gives 1.83e-7 for 9.09e-7, as README.md warns. The shares of the beginnings then add up to 4.97 and not 1, and the middle place's share of skips is 1 and not 0.5. The last place's doubt at a margin of 499,999 is 0.447 and not 0.25. NOTES.md accepts this for `slide`. Should `shares` still answer?
4. **Symbols after an ending can make `shares` refuse it.** With one kind of symbol, 2 items and every chance 1, ending 5 has shares on a track of 6, and is `:untrusted` on a track of 40,000. README.md gives the way round it.

### What was tried
The package was called from a built program and compared with separate models. The first three rows gave the same bits with and without AVX-512.
- `doubt`, `sum` and `product` on 20,000 lists, and on 12 of a million: zeros, ties, both ends of the range, one large term among tiny ones, and margins up to the largest Int. No doubt was off by 0.00001, or by 2 steps.
- `slide`, `least_trusted`, `likeliest_way` and `shares` on 20,000 small cases, against a list of every way, with ties, zeros, odds and saturation.
- Printing, `to_f64` and the logarithms on 79,000 numbers, including those beside every power of ten, and `from_f64` on 40,000 floats, including subnormals and near ties.
- Tracks of up to 2 million symbols, patterns from 1 item to nearly the whole track, and up to 256 kinds of symbol. No call was unduly slow.
- A place, an ending or a symbol out of range, a negative margin, and an empty list or pattern, which all panic. README.md's three programs, run after `stet add`, print what it says.
- The demo with bad and huge margins, one ring, one year, 3 million years, 200,000 timbers, `--explain` with `--margin`, and one core and four. Its first dates and doubts were compared with F64 logarithms for 30 to 8,650 rings. For 5,000 timbers of 100 rings, the doubts at a margin of 2 added up to 21.5, and 21 dates were out by more than that.
