// The Viterbi algorithm finds a way that none beats, and the latest of those that tie.

import ../exact { are_between, is_way, is_way_to, late_matches, way_from, way_steps }
import ../lognum { Matching }

// The way that `Matching.best` is the logarithm of.
spec fn best_way(matching: Matching, at: Int, used: Int) -> [Bool] {
  decreases at

  if used <= 0 or at <= 0 { return [] }
  if matching.is_match_best(at - 1, used) { return best_way(matching, at - 1, used - 1) + [true] }
  best_way(matching, at - 1, used) + [false]
}

proof fn best_is_a_way(matching: Matching, at: Int, used: Int) {
  require at >= 0, used >= 0, matching.best(at, used) is not none
  decreases at

  spec way = best_way(matching, at, used)
  claim is_way(way, at, used), way_steps(matching, way, at) == matching.best(at, used)

  if used > 0 {
    spec earlier = if matching.is_match_best(at - 1, used) { used - 1 } else { used }
    best_is_a_way(matching, at - 1, earlier)
  }
}

proof fn skips_describe_it(matching: Matching, at: Int, used: Int) {
  require at >= 0, used >= 0, matching.best(at, used) is not none
  decreases at

  spec skips = matching.best_skips(at, used)
  spec beginning = at - used - skips.size
  claim are_between(skips, beginning, at)
  claim way_from(beginning, skips, at) == best_way(matching, at, used)

  if used > 0 {
    if matching.is_match_best(at - 1, used) {
      skips_describe_it(matching, at - 1, used - 1)
    } else {
      skips_describe_it(matching, at - 1, used)
      later_skip_is_ignored(beginning, matching.best_skips(at - 1, used), at - 1, at - 1)
    }
  }
}

proof fn later_skip_is_ignored(beginning: Int, skips: [Int], later: Int, at: Int) {
  require at <= later
  decreases at - beginning
  claim way_from(beginning, skips + [later], at) == way_from(beginning, skips, at)

  if at > beginning { later_skip_is_ignored(beginning, skips, later, at - 1) }
}

proof fn none_beats_it(matching: Matching, way: [Bool], at: Int, used: Int) {
  require is_way(way, at, used)
  decreases way.size
  claim if way_steps(matching, way, at) is some(steps) {
    matching.best(at, used) is some(best) and steps <= best
  }

  if way.last() is some(is_match) {
    none_beats_it(matching, way[..way.size - 1], at - 1, if is_match { used - 1 } else { used })
  }
}

// A way that's best for as many items, or more, is never behind it at any earlier symbol.
proof fn none_is_later(matching: Matching, way: [Bool], at: Int, more: Int, used: Int, back: Int) {
  require is_way(way, at, more), 0 <= used <= more
  require way_steps(matching, way, at) == matching.best(at, more),
    matching.best(at, more) is not none
  decreases way.size
  claim used - late_matches(best_way(matching, at, used), back) <= more - late_matches(way, back)

  if used > 0 and back > 0 and way.last() is some(is_match) {
    spec (earlier, before) = (way[..way.size - 1], if is_match { more - 1 } else { more })
    spec fewer = if matching.is_match_best(at - 1, used) { used - 1 } else { used }
    none_beats_it(matching, earlier, at - 1, before)
    none_is_later(matching, earlier, at - 1, before, fewer, back - 1)
  }
}

// The way that `likeliest_way` claims to return.
pub spec fn answer(matching: Matching, ending: Int) -> [Bool] {
  best_way(matching, ending, matching.pattern.size - 1) + [true]
}

pub proof fn answer_is_possible(matching: Matching, ending: Int) {
  require ending >= 0, matching.pattern.size >= 1, matching.best_ending(ending) is not none

  spec (way, last) = (answer(matching, ending), matching.pattern.size - 1)
  spec skips = matching.best_skips(ending, last)
  spec beginning = ending - last - skips.size
  claim are_between(skips, beginning, ending), way_from(beginning, skips, ending + 1) == way
  claim is_way_to(matching, way, ending)
  claim way_steps(matching, way, ending + 1) == matching.best_ending(ending)

  best_is_a_way(matching, ending, last)
  skips_describe_it(matching, ending, last)
}

pub proof fn answer_is_best(matching: Matching, other: [Bool], ending: Int, back: Int) {
  require is_way_to(matching, other, ending)
  claim if way_steps(matching, other, ending + 1) is some(steps) {
    matching.best_ending(ending) is some(best)
      and steps <= best
      and (steps < best
        or late_matches(other, back) <= late_matches(answer(matching, ending), back))
  }

  spec (earlier, last) = (other[..other.size - 1], matching.pattern.size - 1)
  none_beats_it(matching, earlier, ending, last)
  if way_steps(matching, other, ending + 1) is some(steps)
      and matching.best_ending(ending) == steps {
    none_is_later(matching, earlier, ending, last, last, back - 1)
  }
}
