// The errors of the wide sums behind and ahead of a place, by induction along the track.
//
// Going backward, the exact sum over the ways so far, each times the stored likelihood of going on,
// only changes by one sum's error for each symbol. At the ending it's the exact portion.

import ../exact { Mark, followed_by, is_way, portion, ways }
import ../lognum { Matching, times }
import ./add_error { near }
import ./ratios
import ./ways as listing { each_is_listed_once, reached, recurrence }
import ./weights { Batch, adding_weights, adding_wide, is_term, is_within, lifted, longest, slack }

// More than one symbol can add to a shift.
const shift_per_symbol = 1 << 37

pub proof fn behind_is_within(matching: Matching, at: Int, used: Int) {
  require at >= 0
  decreases at
  claim is_within(matching.behind(at, used), at)

  if at > 0 and used > 0 {
    behind_is_within(matching, at - 1, used - 1)
    behind_is_within(matching, at - 1, used)
  }
}

pub proof fn ahead_is_within(matching: Matching, ending: Int, at: Int, used: Int) {
  require at <= ending + 1
  decreases ending + 1 - at
  claim is_within(matching.ahead(ending, at, used), ending + 1 - at)

  if at <= ending {
    ahead_is_within(matching, ending, at + 1, used + 1)
    ahead_is_within(matching, ending, at + 1, used)
  }
}

pub proof fn behind_is_close(matching: Matching, ending: Int, at: Int, used: Int, shift: Int) {
  require 0 <= at <= ending + 1 <= longest,
    used >= 0,
    shift.abs() + shift_per_symbol * at <= near / 2
  decreases at

  spec (state, error) = (matching.behind(at, used), errors(ending, at))
  claim lifted(state, shift - error)
    <= reached(matching, at, used, shift)
    <= lifted(state, shift + error)

  recurrence(matching, at, used, shift)
  if used == 0 {
    ratios.worth_grows(shift - error, shift)
    ratios.worth_grows(shift, shift + error)
  } else if at > 0 {
    spec (chance, skip) = (matching.match_chance(at - 1, used - 1), matching.skip_chance(at - 1))
    spec (moved, stayed) =
      (times(matching.behind(at - 1, used - 1), chance), times(matching.behind(at - 1, used), skip))
    if chance.steps() is some(steps) {
      behind_is_close(matching, ending, at - 1, used - 1, shift + 8 * steps)
    }

    if skip.steps() is some(steps) {
      behind_is_close(matching, ending, at - 1, used, shift + 8 * steps)
    }

    // Neither term is near enough to an end of the range to saturate.
    behind_is_within(matching, at - 1, used - 1)
    behind_is_within(matching, at - 1, used)
    adding_wide(moved, stayed, ending, shift - errors(ending, at - 1))
    adding_wide(moved, stayed, ending, shift + errors(ending, at - 1))
  }
}

// The error of this many wide sums.
pub spec fn errors(ending: Int, count: Int) -> Int {
  if ending < exact.billion { exact.error_per_add * count } else { (1 << 35) * count }
}

// The marked ways to one ending.
pub spec data Goal { matching: Matching, ending: Int, mark: Mark }

pub spec fn Goal.so_far(self, at: Int, used: Int) -> Batch {
  Batch { matching: @matching, ways: ways(at, used), at, mark: @mark }
}

// Those ways, once they've taken the symbol at `at`.
pub spec fn Goal.one_on(self, at: Int, used: Int, is_match: Bool) -> Batch {
  Batch {
    matching: @matching,
    ways: followed_by(ways(at, used), is_match),
    at: at + 1,
    mark: @mark,
  }
}

// The same, times the stored likelihood of going on from there.
pub spec fn Goal.through(self, at: Int, used: Int, is_match: Bool, shift: Int) -> Int {
  spec after = if is_match { used + 1 } else { used }
  @one_on(at, used, is_match).weight(@matching.ahead(@ending, at + 1, after), shift)
}

// The total of that, over both choices and the first `count` states.
pub spec fn Goal.crossing(self, at: Int, count: Int, shift: Int) -> Int {
  decreases count

  if count <= 0 { return 0 }
  @crossing(at, count - 1, shift)
    + @through(at, count - 1, true, shift)
    + @through(at, count - 1, false, shift)
}

// Whether no later symbol changes which ways are marked.
pub spec fn Goal.is_settled(self, at: Int) -> Bool {
  match @mark {
    :every_way => false
    :skip(place) | :beginning(place) => place < at
  }
}

proof fn marks_stay(goal: Goal, at: Int, used: Int, is_match: Bool, factor: Int?, shift: Int) {
  require at >= 0, used >= 0, goal.is_settled(at)

  spec chance = if is_match {
    goal.matching.match_chance(at, used)
  } else {
    goal.matching.skip_chance(at)
  }

  spec (before, after) = (goal.so_far(at, used), goal.one_on(at, used, is_match))
  claim after.weight(factor, shift) == before.weight(times(factor, chance), shift)

  prove every way in ways(at, used) {
    after.term(way + [is_match], factor, shift) == before.term(way, times(factor, chance), shift)
  } by {
    each_is_listed_once(way, at, used)
  }
}

proof fn ways_split(goal: Goal, at: Int, used: Int, factor: Int?, shift: Int) {
  require at >= 0, used >= 0, goal.is_settled(at + 1)
  claim goal.so_far(at + 1, used).weight(factor, shift)
    == if used == 0 {
      0
    } else {
      goal.one_on(at, used - 1, true).weight(factor, shift)
        + goal.one_on(at, used, false).weight(factor, shift)
    }
}

// What leaves a state is what came into it, but for the error of one sum.
proof fn state_is_balanced(goal: Goal, at: Int, used: Int, shift: Int) {
  require 0 <= at < goal.ending < longest, 0 <= used < goal.matching.pattern.size
  require goal.is_settled(at + 1), shift.abs() <= near / 2

  spec (matching, ending) = (goal.matching, goal.ending)
  spec (lower, higher) = (shift - slack(ending), shift + slack(ending))
  spec leaving = goal.through(at + 1, used, true, shift) + goal.through(at + 1, used, false, shift)
  claim if used == 0 {
    leaving == 0
  } else {
    goal.through(at, used - 1, true, lower) + goal.through(at, used, false, lower)
      <= leaving
      <= goal.through(at, used - 1, true, higher) + goal.through(at, used, false, higher)
  }

  spec (after_match, after_skip) =
    (matching.ahead(ending, at + 2, used + 1), matching.ahead(ending, at + 2, used))
  spec (moved, stayed) = (
    times(after_match, matching.match_chance(at + 1, used)),
    times(after_skip, matching.skip_chance(at + 1)),
  )
  marks_stay(goal, at + 1, used, true, after_match, shift)
  marks_stay(goal, at + 1, used, false, after_skip, shift)

  // Neither term is near enough to an end of the range to saturate.
  ahead_is_within(matching, ending, at + 2, used + 1)
  ahead_is_within(matching, ending, at + 2, used)
  adding_weights(goal.so_far(at + 1, used), moved, stayed, ending, shift)
  ways_split(goal, at, used, matching.ahead(ending, at + 1, used), lower)
  ways_split(goal, at, used, matching.ahead(ending, at + 1, used), higher)
}

proof fn column_is_balanced(goal: Goal, at: Int, count: Int, shift: Int) {
  require 0 <= at < goal.ending < longest, 1 <= count <= goal.matching.pattern.size
  require goal.is_settled(at + 1), shift.abs() <= near / 2
  decreases count

  spec (lower, higher) = (shift - slack(goal.ending), shift + slack(goal.ending))
  claim goal.crossing(at, count, lower) - goal.through(at, count - 1, true, lower)
    <= goal.crossing(at + 1, count, shift)
    <= goal.crossing(at, count, higher) - goal.through(at, count - 1, true, higher)

  state_is_balanced(goal, at, count - 1, shift)
  if count > 1 { column_is_balanced(goal, at, count - 1, shift) }
}

proof fn only_the_last_item_ends(goal: Goal, count: Int, shift: Int) {
  require 0 <= count <= goal.matching.pattern.size, goal.matching.pattern.size >= 1
  decreases count
  claim goal.crossing(goal.ending, count, shift)
    == if count == goal.matching.pattern.size {
      portion(goal.matching, goal.ending, goal.mark, shift)
    } else {
      0
    }

  if count > 0 { only_the_last_item_ends(goal, count - 1, shift) }
  portion_is_a_weight(goal, shift)
}

pub proof fn portion_is_a_weight(goal: Goal, shift: Int) {
  claim portion(goal.matching, goal.ending, goal.mark, shift)
    == goal.one_on(goal.ending, goal.matching.pattern.size - 1, true).weight(0, shift)
}

pub proof fn crossing_is_close(goal: Goal, at: Int, shift: Int) {
  require 0 <= at <= goal.ending < longest, goal.matching.pattern.size >= 1, goal.is_settled(at + 1)
  require shift.abs() <= near / 4
  decreases goal.ending - at

  spec (count, error) = (goal.matching.pattern.size, errors(goal.ending, goal.ending - at))
  claim goal.crossing(at, count, shift - error)
    <= portion(goal.matching, goal.ending, goal.mark, shift)
    <= goal.crossing(at, count, shift + error)

  if at == goal.ending {
    only_the_last_item_ends(goal, count, shift)
  } else {
    crossing_is_close(goal, at + 1, shift)
    column_is_balanced(goal, at, count, shift - errors(goal.ending, goal.ending - at - 1))
    column_is_balanced(goal, at, count, shift + errors(goal.ending, goal.ending - at - 1))
  }
}
