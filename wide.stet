// Logarithms in 64 bits, for the sums behind `shares` and `doubt`. They add as the package's
// numbers do, and they saturate too, but it takes over a billion symbols to reach an end of their
// range.
//
// 32 bits wouldn't do. The states after a place can saturate where those that `slide` works out
// don't, so `least_trusted` doesn't vouch for them.

part of lognum

const wide_one = 0
const wide_top = 1 << 61

// This is so far below the range that no chance can lift it near.
const wide_zero = -wide_top - (1 << 40)

type Wide = Int where wide_zero <= it <= wide_top

// In claims, a logarithm is an optional, and zero's is none.
spec fn wide_log(log: Int) -> Int? {
  if log == wide_zero { none } else { log }
}

pub spec fn is_wide(log: Int?) -> Bool { (log else 0).abs() <= wide_top }

pub spec fn wide_sum(a: Int?, b: Int?) -> Int? {
  opaque

  claim (result is none) == (a is none and b is none), is_wide(result)

  max(min(try table_sum(a, b), wide_top), -wide_top)
}

pub spec fn table_sum(a: Int?, b: Int?) -> Int? {
  x = a else return b
  y = b else return a
  max(x, y) + gaussian.correction(u32(min((x - y).abs(), last_gap)))
}

// Whether `sum` is before × match_chance + here × skip.
spec fn is_either(sum: Int, before: Int, match_chance: LogNum, here: Int, skip: LogNum) -> Bool {
  if is_wide(wide_log(before)) and is_wide(wide_log(here)) {
    wide_log(sum) == wide_sum(times(wide_log(before), match_chance), times(wide_log(here), skip))
  }
}

pub spec fn divided(log: Int?, total: Int) -> LogNum {
  if log is some(steps) { from_steps(saturated(steps - total)) } else { zero }
}

// Returns before × match_chance + here × skip.
inline fn wide_either(before: Wide, match_chance: LogNum, here: Wide, skip: LogNum) -> Wide {
  claim is_either(result, before, match_chance, here, skip)

  moved = if match_chance.is_zero() { wide_zero } else { before + match_chance.log() }
  stayed = if skip.is_zero() { wide_zero } else { here + skip.log() }
  (high, low) = (max(moved, stayed), min(moved, stayed))
  sum = high + gaussian.correction(u32(min(high - low, last_gap)))
  if high <= wide_zero + max_steps { wide_zero } else { max(min(sum, wide_top), -wide_top) }
}

fn wide_mul(log: Wide, chance: LogNum) -> Wide { wide_either(log, chance, wide_zero, zero) }

fn wide_add(a: Wide, b: Wide) -> Wide { wide_either(a, one, b, one) }

// Returns part / total, or the nearer end of the range if it's beyond that.
fn share_of(part: Wide, total: Wide) -> LogNum {
  proved require total != wide_zero

  // As an argument, this would be worked out in 128 bits.
  steps = part - total
  if part == wide_zero { zero } else { from_steps_saturating(steps) }
}

// The compiler only vectorizes this if it's written in rows.
simd fn either_each(
  edit out: [Wide],
  before: [Wide],
  matches: [LogNum],
  here: [Wide],
  skip: LogNum,
) {
  require before.size == out.size, matches.size == out.size, here.size == out.size
  claim every i in 0..out.size { is_either(out[i], before[i], matches[i], here[i], skip) }

  simd.enable_gathers()
  simd512.enable()
  var at: Size = 0
  while at + 8 <= out.size {
    decreases out.size - at
    invariant at <= out.size,
      every i in 0..at { is_either(out[i], before[i], matches[i], here[i], skip) }

    var row: [Wide; 8] = [0; 8]
    for k in 0..8 {
      row[k] = wide_either(before[at + k], matches[at + k], here[at + k], skip)
    }

    for k in 0..8 { out[at + k] = row[k] }
    at += 8
  }

  for i in at..out.size { out[i] = wide_either(before[i], matches[i], here[i], skip) }
}

// Returns a × b × chance / total, or the nearer end of the range if it's beyond that.
inline fn narrowed(a: Wide, b: Wide, chance: LogNum, total: Wide) -> LogNum {
  steps = max(min(a + b + (chance.log() - total), max_steps), -max_steps)

  // This has no branches, so that `narrow_each` is vectorized.
  rung = u32(one_rung + steps)
  LogNum { rung: if (min(a, b) == wide_zero) | (chance.rung == 0) { 0 } else { rung } }
}

simd fn narrow_each(edit out: [LogNum], a: [Wide], b: [Wide], chance: LogNum, total: Wide) {
  require a.size == out.size, b.size == out.size
  claim every i in 0..out.size { out[i] == narrowed(a[i], b[i], chance, total) }

  for i in 0..out.size { out[i] = narrowed(a[i], b[i], chance, total) }
}
