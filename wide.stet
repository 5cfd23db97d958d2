// Logarithms in 64 bits, for the sums behind `shares`. They add as the package's numbers do, and
// they saturate too, but it takes over a billion symbols to reach an end of their range.
//
// 32 bits wouldn't do. The states after a place can saturate where those that `slide` works out
// don't, so `least_trusted` doesn't vouch for them.

part of lognum

const wide_top = 1 << 61

// This is so far below the range that no chance can lift it near.
const wide_zero = -wide_top - (1 << 40)

type Wide = Int where wide_zero <= it <= wide_top

// Returns before × match_chance + here × skip.
inline fn wide_either(before: Wide, match_chance: LogNum, here: Wide, skip: LogNum) -> Wide {
  moved = if match_chance.is_zero() { wide_zero } else { before + match_chance.log() }
  stayed = if skip.is_zero() { wide_zero } else { here + skip.log() }
  (high, low) = (max(moved, stayed), min(moved, stayed))
  sum = high + gaussian.correction(u32(min(high - low, last_gap)))
  if high <= wide_zero + max_steps { wide_zero } else { max(min(sum, wide_top), -wide_top) }
}

fn wide_mul(log: Wide, chance: LogNum) -> Wide { wide_either(log, chance, wide_zero, zero) }

// The compiler only vectorizes this if it's written in rows.
simd fn either_each(
  edit out: [Wide],
  before: [Wide],
  matches: [LogNum],
  here: [Wide],
  skip: LogNum,
) {
  require before.size == out.size, matches.size == out.size, here.size == out.size

  simd.enable_gathers()
  simd512.enable()
  var at: Size = 0
  while at + 8 <= out.size {
    var row: [Wide; 8] = [0; 8]
    for k in 0..8 {
      row[k] = wide_either(before[at + k], matches[at + k], here[at + k], skip)
    }

    for k in 0..8 { out[at + k] = row[k] }
    at += 8
  }

  for i in at..out.size { out[i] = wide_either(before[i], matches[i], here[i], skip) }
}

// Returns a × b × chance / total, or the nearer end of the range if it's beyond that.
inline fn narrowed(a: Wide, b: Wide, chance: LogNum, total: Wide) -> LogNum {
  steps = max(min(a + b + (chance.log() - total), max_steps), -max_steps)
  place = u32(one_place + steps)
  LogNum { place: if (min(a, b) == wide_zero) | (chance.place == 0) { 0 } else { place } }
}

simd fn narrow_each(edit out: [LogNum], a: [Wide], b: [Wide], chance: LogNum, total: Wide) {
  require a.size == out.size, b.size == out.size

  for i in 0..out.size { out[i] = narrowed(a[i], b[i], chance, total) }
}
