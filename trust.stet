// When the likelihoods from `slide` can be trusted.
//
// A likelihood that saturates partway through is an ordinary number from then on, so an answer can
// be far too large or too small without being `smallest` or `largest` itself.

part of lognum

// This far above all that saturation can have added, it's lost in the stated error.
const trust_margin = 40 * steps_per_doubling

// What one symbol's rounding and saturation can add to a rise, in steps.
const rise_slack = 3

// Takes the arguments of a `slide`, and returns the least likelihood from it that's sure to be
// within the stated error. One that's below this may be far too large, though zero is always exact.
// Returns none if likelihoods could reach the top of the range, and then only zeros are sure.
//
// If each symbol's chances of a match and of a skip add up to at most 0.9999, it's 2^40 ×
// `smallest`. Chances that add up to more than one magnify whatever has saturated, and raise it by
// as much. That's the worst case, so it may also rule out answers that happen to be right.
pub fn least_trusted(
  track: [u8],
  pattern: [u8],
  matched: [List<LogNum>],
  skipped: [LogNum],
) -> LogNum? {
  require pattern.size >= 1, matched.size == skipped.size
  require track.all(symbol => symbol < skipped.size)
  require matched.all(by_item => pattern.all(item => item < by_item.size))
  spec matching = Matching { track, pattern, matched, skipped }
  spec highest = matching.highest_rise(track.size)
  claim (result is none) == (highest >= max_steps)
  claim if result is some(least) {
    least.steps() is some(steps) and steps == highest + trust_margin - max_steps
  }

  gains = List.filled_by(
    skipped.size,
    symbol => best_match(pattern, matched[symbol]).add(skipped[symbol]),
  )
  var rise = 0, peak = 0
  for at, symbol in track {
    invariant 0 <= rise <= peak < max_steps
    invariant rise == matching.rise(at), peak == matching.highest_rise(at)

    rise = max(rise + gains[symbol].log() + rise_slack, 0)
    proof highest_rise_covers(matching, at + 1, track.size)
    if rise >= max_steps { return none }
    peak = max(peak, rise)
  }

  from_steps(peak + trust_margin - max_steps)
}

fn best_match(pattern: [u8], by_item: [LogNum]) -> LogNum {
  proved require pattern.all(item => item < by_item.size)
  claim result == best_of(pattern, by_item)

  var best = zero
  for item in pattern { best = max(best, by_item[item]) }
  best
}

pub spec fn best_of(pattern: [u8], by_item: [LogNum]) -> LogNum {
  claim every i in 0..pattern.size { (by_item.get(pattern[i]) else zero) <= result }
  claim result == zero or any i in 0..pattern.size { by_item.get(pattern[i]) == result }

  item = pattern.last() else return zero
  max(best_of(pattern[..pattern.size - 1], by_item), by_item.get(item) else zero)
}

// The best chance that the symbol at `at` has of matching any item.
pub spec fn Matching.best_chance(self, at: Int) -> LogNum {
  symbol = @track.get(at) else return zero
  by_item = @matched.get(symbol) else return zero
  best_of(@pattern, by_item)
}

// The most, in steps, that the symbols just before `at` can have magnified any likelihood.
pub spec fn Matching.rise(self, at: Int) -> Int {
  decreases at
  claim result >= 0

  if at <= 0 { return 0 }
  gain = @best_chance(at - 1).add(@skip_chance(at - 1)).steps() else (-max_steps - 1)
  max(@rise(at - 1) + gain + rise_slack, 0)
}

pub spec fn Matching.highest_rise(self, at: Int) -> Int {
  decreases at

  if at <= 0 { 0 } else { max(@highest_rise(at - 1), @rise(at)) }
}

pub proof fn highest_rise_covers(matching: Matching, at: Int, end: Int) {
  require 0 <= at <= end
  decreases end
  claim matching.rise(at) <= matching.highest_rise(end)

  if at < end { highest_rise_covers(matching, at, end - 1) }
}
