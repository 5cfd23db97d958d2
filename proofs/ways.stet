// The list of ways has each one once, and summing over it obeys the forward algorithm's recurrence.

import ../exact { followed_by, is_way, way_worth, ways, worth }
import ../lognum { LogNum, Matching, zero }

pub proof fn each_is_listed_once(way: [Bool], at: Int, used: Int) {
  require at >= 0, used >= 0
  decreases at
  claim ways(at, used).count_of(way) == if is_way(way, at, used) { 1 } else { 0 }

  if way.size > 0 {
    spec earlier = way[..way.size - 1]
    if at > 0 and used > 0 {
      each_is_listed_once(earlier, at - 1, used - 1)
      each_is_listed_once(earlier, at - 1, used)
    }
  }

  if at > 0 and used > 0 {
    count_followed(ways(at - 1, used - 1), true, way)
    count_followed(ways(at - 1, used), false, way)
  }
}

proof fn count_followed(starts: [[Bool]], is_match: Bool, way: [Bool]) {
  decreases starts.size
  claim followed_by(starts, is_match).count_of(way)
    == if way.last() == is_match { starts.count_of(way[..way.size - 1]) } else { 0 }

  if starts.last() is some(start) {
    spec rest = starts[..starts.size - 1]
    count_followed(rest, is_match, way)
  }
}

// The exact counterpart of `Matching.state`.
pub spec fn reached(matching: Matching, at: Int, used: Int, shift: Int) -> Int {
  opaque

  claim result >= 0

  ways(at, used).sum(way => way_worth(matching, way, at, shift))
}

// The same, times one more chance.
pub spec fn carried(matching: Matching, at: Int, used: Int, chance: LogNum, shift: Int) -> Int {
  if chance.steps() is some(steps) { reached(matching, at, used, shift + 8 * steps) } else { 0 }
}

pub proof fn recurrence(matching: Matching, at: Int, used: Int, shift: Int) {
  require at >= 0, used >= 0
  claim reached(matching, at, used, shift)
    == if used == 0 {
      worth(shift)
    } else if at == 0 {
      0
    } else {
      carried(matching, at - 1, used - 1, matching.match_chance(at - 1, used - 1), shift)
        + carried(matching, at - 1, used, matching.skip_chance(at - 1), shift)
    }

  if at > 0 and used > 0 {
    one_symbol_on(matching, at - 1, used - 1, true, shift)
    one_symbol_on(matching, at - 1, used, false, shift)
  }
}

pub proof fn one_symbol_on(matching: Matching, at: Int, used: Int, is_match: Bool, shift: Int) {
  require at >= 0, used >= 0

  spec chance = if is_match { matching.match_chance(at, used) } else { matching.skip_chance(at) }
  claim followed_by(ways(at, used), is_match).sum(way => way_worth(matching, way, at + 1, shift))
    == carried(matching, at, used, chance, shift)

  prove every way in ways(at, used) {
    way_worth(matching, way + [is_match], at + 1, shift)
      == if chance.steps() is some(steps) {
        way_worth(matching, way, at, shift + 8 * steps)
      } else {
        0
      }
  } by {
    each_is_listed_once(way, at, used)
  }
}

// Saturation never makes a zero, so this is true of any chances.
pub proof fn zeros_agree(matching: Matching, at: Int, used: Int, shift: Int) {
  require at >= 0, used >= 0
  decreases at
  claim (matching.state(at, used) == zero) == (reached(matching, at, used, shift) == 0)

  recurrence(matching, at, used, shift)
  if at > 0 and used > 0 {
    spec (chance, skip) = (matching.match_chance(at - 1, used - 1), matching.skip_chance(at - 1))
    if chance.steps() is some(steps) { zeros_agree(matching, at - 1, used - 1, shift + 8 * steps) }
    if skip.steps() is some(steps) { zeros_agree(matching, at - 1, used, shift + 8 * steps) }
  }
}

pub proof fn endings_agree_on_zero(matching: Matching, at: Int) {
  require at >= 0, matching.pattern.size >= 1
  claim (matching.ending(at) == zero) == (exact.likelihood(matching, at) == 0)

  spec last = matching.pattern.size - 1
  one_symbol_on(matching, at, last, true, 0)
  if matching.match_chance(at, last).steps() is some(steps) {
    zeros_agree(matching, at, last, 8 * steps)
  }
}
