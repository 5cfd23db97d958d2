// When the likelihoods from `slide` can be trusted.
//
// A likelihood that saturates partway through is an ordinary number from then on, so an answer can
// be far too large or too small without being `smallest` or `largest` itself.
//
// Both depend on how far the chances can magnify a likelihood. There are two bounds on that, and
// the lower one is used. One grows with each symbol of the track, and the other with each item of
// the pattern.

part of lognum

// This far above all that saturation can have added, it's lost in the stated error.
const trust_margin = 40 * steps_per_doubling

// What one symbol's rounding and saturation can add to a rise, in steps.
const rise_slack = 3

// Takes the arguments of a `slide`, and returns the least likelihood from it that's sure to be
// within the stated error. One that's below this may be far too large, though zero is always exact.
// Returns none if likelihoods could reach the top of the range, and then only zeros are sure.
//
// If each symbol's chances of a match and of a skip add up to at most 0.9999, it's 2^40 ×
// `smallest`. Chances that add up to more than one, as odds do, magnify whatever has saturated, and
// raise it. That's by the worst case, so it may also rule out answers that happen to be right.
//
// While no skip's chance is over 0.9, each item of the pattern raises it by a factor of at most
// 1.01 × the best match / (1 − the likeliest skip), however long the track is.
pub fn least_trusted(
  track: [u8],
  pattern: [u8],
  matched: [List<LogNum>],
  skipped: [LogNum],
) -> LogNum? {
  require pattern.size >= 1, has_skips(track, skipped), has_matches(pattern, matched, skipped.size)
  spec matching = Matching { track, pattern, matched, skipped }
  claim (result is none) == (matching.lift() >= max_steps)
  claim if result is some(least) {
    least.steps() is some(steps) and steps == matching.lift() + trust_margin - max_steps
  }

  bests = List.filled_by(skipped.size, symbol => best_match(pattern, matched[symbol]))
  gains = List.filled_by(skipped.size, symbol => bests[symbol].add(skipped[symbol]))
  var rise = 0, peak = 0
  for at, symbol in track {
    invariant 0 <= rise <= peak < max_steps
    invariant rise == matching.rise(at), peak == matching.highest_rise(at)

    rise = max(rise + gains[symbol].log() + rise_slack, 0)
    peak = max(peak, rise)
    proof highest_rise_covers(matching, at + 1, track.size)
    if rise >= max_steps { break }
  }

  // Ordinary chances don't rise at all, so they need no second pass.
  if peak == 0 { return from_steps(trust_margin - max_steps) }

  var top_match = zero, top_skip = zero
  for at, symbol in track {
    invariant top_match == matching.top_match(at), top_skip == matching.top_skip(at)

    top_match = max(top_match, bests[symbol])
    top_skip = max(top_skip, skipped[symbol])
  }

  var lift = i128(peak)
  if item_rise(top_match, top_skip) is some(steps) { lift = min(lift, i128(pattern.size) * steps) }
  if lift >= max_steps { none } else { from_steps(Int(lift) + trust_margin - max_steps) }
}

// The most, in steps, that one item and any number of skips after it can magnify a likelihood. The
// skips make a geometric series, so that's a little over top_match / (1 − top_skip). Returns none
// if skips alone could keep a likelihood growing.
fn item_rise(top_match: LogNum, top_skip: LogNum) -> Size? {
  max(top_match.log() - try room_beside(top_skip), 0)
}

// The logarithm of a little under 1 − skip. There's no subtraction, so it's found by bisection.
fn room_beside(skip: LogNum) -> Steps? {
  claim never panics
  claim terminates
  claim (result is none) == (not leaves_slack(-max_steps, skip))
  claim if result is some(room) {
    room < 0 and leaves_slack(room, skip) and not leaves_slack(room + 1, skip)
  }

  if not leaves_slack(-max_steps, skip) { return none }
  var fits = -max_steps, too_much = 0
  while too_much - fits > 1 {
    invariant leaves_slack(fits, skip), not leaves_slack(too_much, skip)
    decreases too_much - fits

    middle = fits + (too_much - fits) / 2
    if leaves_slack(middle, skip) { fits = middle } else { too_much = middle }
  }

  fits
}

// Whether a match with this logarithm and a skip add up to too little to make a rise.
fn leaves_slack(match_steps: Steps, skip: LogNum) -> Bool {
  from_steps(match_steps).add(skip) <= from_steps(-rise_slack)
}

fn best_match(pattern: [u8], by_item: [LogNum]) -> LogNum {
  proved require pattern.all(item => item < by_item.size)
  claim result == best_of(pattern, by_item)

  var best = zero
  for item in pattern { best = max(best, by_item[item]) }
  best
}

pub spec fn best_of(pattern: [u8], by_item: [LogNum]) -> LogNum {
  claim every i in 0..pattern.size { (by_item.get(pattern[i]) else zero) <= result }
  claim result == zero or any i in 0..pattern.size { by_item.get(pattern[i]) == result }

  item = pattern.last() else return zero
  max(best_of(pattern[..pattern.size - 1], by_item), by_item.get(item) else zero)
}

// The best chance that the symbol at `at` has of matching any item.
pub spec fn Matching.best_chance(self, at: Int) -> LogNum {
  symbol = @track.get(at) else return zero
  by_item = @matched.get(symbol) else return zero
  best_of(@pattern, by_item)
}

// The most, in steps, that the symbols just before `at` can have magnified any likelihood.
pub spec fn Matching.rise(self, at: Int) -> Int {
  decreases at
  claim result >= 0

  if at <= 0 { return 0 }
  gain = @best_chance(at - 1).add(@skip_chance(at - 1)).steps() else (-max_steps - 1)
  max(@rise(at - 1) + gain + rise_slack, 0)
}

pub spec fn Matching.highest_rise(self, at: Int) -> Int {
  decreases at

  if at <= 0 { 0 } else { max(@highest_rise(at - 1), @rise(at)) }
}

// The largest chances of a match and of a skip, among the symbols before `at`.
pub spec fn Matching.top_match(self, at: Int) -> LogNum {
  decreases at

  if at <= 0 { zero } else { max(@top_match(at - 1), @best_chance(at - 1)) }
}

pub spec fn Matching.top_skip(self, at: Int) -> LogNum {
  decreases at

  if at <= 0 { zero } else { max(@top_skip(at - 1), @skip_chance(at - 1)) }
}

pub spec fn Matching.room(self) -> Steps? { room_beside(@top_skip(@track.size)) }

pub spec fn Matching.rise_per_item(self) -> Size? {
  item_rise(@top_match(@track.size), @top_skip(@track.size))
}

// The lower of the two bounds, in steps.
pub spec fn Matching.lift(self) -> Int {
  by_symbols = @highest_rise(@track.size)
  if @rise_per_item() is some(steps) { min(by_symbols, @pattern.size * steps) } else { by_symbols }
}

pub proof fn highest_rise_covers(matching: Matching, at: Int, end: Int) {
  require 0 <= at <= end
  decreases end
  claim matching.rise(at) <= matching.highest_rise(end)

  if at < end { highest_rise_covers(matching, at, end - 1) }
}
