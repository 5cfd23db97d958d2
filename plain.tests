// The package's calls, written plainly. The tuned code has to give the same bits, or be within its
// stated error of the models that work in floats.
//
// Nothing here uses the package's tables, so a slip in one of those shows up as a difference.

import ./lognum { InvalidNumber, LogNum, from_steps, max_steps, zero }

fn saturated(steps: Int) -> LogNum { from_steps(steps.clamp(-max_steps, max_steps)) }

pub fn mul(a: LogNum, b: LogNum) -> LogNum {
  if a.steps() is some(x) and b.steps() is some(y) { saturated(x + y) } else { zero }
}

pub fn add(a: LogNum, b: LogNum) -> LogNum {
  x = a.steps() else return b
  y = b.steps() else return a
  saturated(max(x, y) + correction((x - y).abs()))
}

// The curve's height at every 512th step, in sixteenths of a step.
const heights: List<Int> = List.filled_by(18 * 128 + 1, i => {
  ((1.0 + (F64(i) / -128.0).exp2()).log2() * 1_048_576.0).round().to_int_clamped()
})

fn correction(gap: Int) -> Int {
  if gap >= 18 * 65_536 { return 0 }
  past = gap % 512
  (heights[gap / 512] * (512 - past) + heights[gap / 512 + 1] * past + 4096) / 8192
}

pub fn from_f64(x: F64) -> LogNum fails InvalidNumber {
  if x < 0.0 { fail :negative }
  if x.is_nan() { fail :not_a_number }
  if x == F64.infinity() { fail :infinite }
  if x == 0.0 { zero } else { saturated((x.log2() * 65_536.0).round().to_int_clamped()) }
}

// Splits the terms in halves down to 1,024, and then folds each part in half until one is left.
pub fn sum(terms: [LogNum]) -> LogNum {
  if terms.size > 1024 {
    return add(sum(terms[..terms.size / 2]), sum(terms[terms.size / 2..]))
  }

  var sums = copy terms
  while sums.size > 1 {
    for i, term in sums.split_off(sums.size.ceil_div(2)) { sums[i] = add(sums[i], term) }
  }

  sums.first() else zero
}

// Works a symbol at a time. states[i] is the likelihood that i + 1 items are used up so far.
pub fn slide(
  track: [u8],
  pattern: [u8],
  matched: [List<LogNum>],
  skipped: [LogNum],
) -> List<LogNum> {
  var states = List.filled(pattern.size, zero), ends = List<LogNum>()
  for symbol in track {
    var before = lognum.one, moved = zero
    for i, item in pattern {
      moved = mul(before, matched[symbol][item])
      before = states[i]
      states[i] = add(moved, mul(before, skipped[symbol]))
    }

    ends.push(moved)
  }

  ends
}

// Slides in F64 logarithms, which can't saturate. Returns each likelihood's logarithm in steps.
pub fn slide_in_floats(
  track: [u8],
  pattern: [u8],
  matched: [List<LogNum>],
  skipped: [LogNum],
) -> List<F64> {
  var states = List.filled(pattern.size, -F64.infinity()), ends = List<F64>()
  for symbol in track {
    var before = 0.0, moved = 0.0
    for i, item in pattern {
      moved = before + matched[symbol][item].log2()
      before = states[i]
      states[i] = log2_sum(moved, before + skipped[symbol].log2())
    }

    ends.push(moved * 65_536.0)
  }

  ends
}

// A possible way, with the logarithm of its exact product.
pub data Listed { matches: List<Size>, skips: List<Size>, steps: Int }

// Tries every set of places that the items could match at, as the bits of a number. So the ways
// whose items match latest come last.
pub fn possible_ways(
  track: [u8],
  pattern: [u8],
  matched: [List<LogNum>],
  skipped: [LogNum],
  ending: Size,
) -> List<Listed> {
  var ways = List<Listed>()
  for places in (1 << ending)..(2 << ending) {
    if places.count_ones() != pattern.size { continue }
    var way = Listed { matches: [], skips: [], steps: 0 }, chances = List<LogNum>()
    for at in places.trailing_zeros()..=ending {
      if ((places >> at) & 1) == 1 {
        chances.push(matched[track[at]][pattern[way.matches.size]])
        way.matches.push(at)
      } else {
        chances.push(skipped[track[at]])
        way.skips.push(at)
      }
    }

    way.steps = chances.filter_map(chance => chance.steps()).sum()
    if not chances.has(zero) { ways.push(way) }
  }

  ways
}

// The shares of skips and of beginnings, as logarithms to base 2. It works in floats, which can't
// saturate, and keeps every state. The ending has to be possible.
pub fn shares(
  track: [u8],
  pattern: [u8],
  matched: [List<LogNum>],
  skipped: [LogNum],
  ending: Size,
) -> (List<F64>, List<F64>) {
  (count, never_so) = (pattern.size, -F64.infinity())
  var behind = List.filled(ending + 1, List.filled(count, never_so))
  for at in 0..=ending {
    behind[at][0] = 0.0
    for used in 1..min(at + 1, count) {
      symbol = track[at - 1]
      behind[at][used] = log2_sum(
        behind[at - 1][used - 1] + matched[symbol][pattern[used - 1]].log2(),
        behind[at - 1][used] + skipped[symbol].log2(),
      )
    }
  }

  total = behind[ending][count - 1] + matched[track[ending]][pattern[count - 1]].log2()
  var skips = List.filled(ending + 1, never_so), beginnings = List.filled(ending + 1, never_so)
  var ahead = List.filled(count, never_so) + [0.0]
  for at in reverse 0..=ending {
    (by_item, skip) = (matched[track[at]], skipped[track[at]].log2())
    beginnings[at] = by_item[pattern[0]].log2() + ahead[1] - total
    for used in 1..count {
      skips[at] = log2_sum(skips[at], behind[at][used] + skip + ahead[used] - total)
      ahead[used] = log2_sum(by_item[pattern[used]].log2() + ahead[used + 1], skip + ahead[used])
    }

    ahead[count] = never_so
  }

  (skips, beginnings)
}

// The doubt's logarithm to base 2, from running totals in floats.
pub fn doubt(likelihoods: [LogNum], place: Int, margin: Int) -> F64? {
  var outside = -F64.infinity(), total = -F64.infinity()
  for at, likelihood in likelihoods {
    total = log2_sum(total, likelihood.log2())
    if (at - place).abs() > margin { outside = log2_sum(outside, likelihood.log2()) }
  }

  if total == -F64.infinity() { none } else { outside - total }
}

pub fn log2_sum(a: F64, b: F64) -> F64 {
  if a == -F64.infinity() { b } else { max(a, b) + (1.0 + (-(a - b).abs()).exp2()).log2() }
}
