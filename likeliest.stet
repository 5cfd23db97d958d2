// The likeliest way to an ending, by the Viterbi algorithm.
//
// Ways compare by their exact products, which can be far beyond the range. So a state here is a
// logarithm in an i128, which no track is long enough to overflow.

part of lognum

// The first item matches at `beginning`. From there to the ending, each place is in `skips`, which
// are in order, or else matches the next item.
pub data Way { beginning: Size, skips: List<Size>, likelihood: LogNum }

// The logarithm of one.
const exact_one: i128 = 0

// Stands for the logarithm of zero, and is below that of any product.
const no_way: i128 = -(1 << 100)

// Takes the arguments of a `slide`, and returns the likeliest way for the pattern's last item to
// match at `ending`, or none if no way is possible. Of ways that tie, it's the one whose items
// match latest.
//
// Its likelihood is the exact product of its chances, or the nearer end of the range if the whole
// product is beyond that.
pub fn likeliest_way(
  track: [u8],
  pattern: [u8],
  matched: [List<LogNum>],
  skipped: [LogNum],
  ending: Int,
) -> Way? {
  require pattern.size >= 1, has_skips(track, skipped), has_matches(pattern, matched, skipped.size)
  require 0 <= ending < track.size
  spec matching = Matching { track, pattern, matched, skipped }
  claim (result is none) == (matching.best_ending(ending) is none)
  claim if result is some(way) and matching.best_ending(ending) is some(log) {
    way.likelihood.steps() is some(steps)
      and steps == saturated(log)
      and way.skips == matching.best_skips(ending, pattern.size - 1)
      and way.beginning == ending + 1 - pattern.size - way.skips.size
  }

  if pattern.size > ending + 1 { return none }
  trellis = Trellis(track[..ending + 1], pattern, matched, skipped)
  proof best_is_unchanged(matching, ending, ending, pattern.size - 1)
  var kept = first_kept<i128>()
  total = exact_mul(trellis.pop_column(edit kept, ending).states[0], trellis.matches(ending)[0])
  if total == no_way { return none }

  var at: Size = ending, used: Size = pattern.size - 1, skips = List<Size>()
  while used > 0 {
    decreases at
    invariant at <= ending, used <= at, at - used + skips.size == ending + 1 - pattern.size
    invariant used < pattern.size,
      are_stacked(kept, at),
      every column in kept { trellis.has_column(column) }
    invariant matching.best_skips(ending, pattern.size - 1)
      == matching.best_skips(at, used) + skips.reversed()

    at -= 1
    proof best_is_unchanged(matching, ending, at, used - 1)
    proof best_is_unchanged(matching, ending, at, used)
    (states, i) = (trellis.pop_column(edit kept, at).states, used - 1 - trellis.first(at))
    moved = exact_mul(states[i], trellis.matches(at)[i])
    stayed = if used > at { no_way } else { exact_mul(states[i + 1], trellis.skip(at)) }

    // This goes backward, so taking a match in a tie makes it as late as it can be.
    if moved >= stayed { used -= 1 } else { skips.push(at) }
  }

  skips.reverse()
  Way { beginning: at, skips, likelihood: from_steps_saturating(total) }
}

i128 is State {
  fn start() -> i128 { exact_one }

  fn after_match(self, chance: LogNum) -> i128 { exact_mul(self, chance) }

  fn join_each(edit out: [i128], before: [i128], matches: [LogNum], here: [i128], skip: LogNum) {
    best_each(edit out, before, matches, here, skip)
  }

  spec fn has_headroom(self) -> Bool { is_exact(self) }

  spec fn is_right(self, matching: Matching, at: Int, used: Int) -> Bool {
    self == (matching.best(at, used) else no_way)
  }
}

spec fn is_exact(log: Int) -> Bool { no_way <= log <= -no_way }

inline fn exact_mul(log: i128, chance: LogNum) -> i128 {
  proved require is_exact(log)
  claim never panics

  if log == no_way or chance.is_zero() { no_way } else { log + chance.log() }
}

fn best_each(edit out: [i128], before: [i128], matches: [LogNum], here: [i128], skip: LogNum) {
  require before.size == out.size, matches.size == out.size, here.size == out.size
  proved require every i in 0..out.size { is_exact(before[i]) and is_exact(here[i]) }
  claim every i in 0..out.size {
    out[i] == max(exact_mul(before[i], matches[i]), exact_mul(here[i], skip))
  }

  for i in 0..out.size {
    out[i] = max(exact_mul(before[i], matches[i]), exact_mul(here[i], skip))
  }
}
