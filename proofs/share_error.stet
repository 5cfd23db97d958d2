// The error of a share. Its terms, their sum and the total that they're divided by each bring at
// most 0.625 of a step for each symbol. A term that stops at `smallest` is lost in the 1e-9.

import ../exact { Mark, billion, is_share, likelihood, portion, shifted, unit, ways, worth }
import ../lognum { LogNum, Matching, divided, largest, max_steps, one, paired_sum, times, zero }
import ./add_error { near, shift_grows }
import ./ratios { Drop, use_drop, worth_grows }
import ./sum_error { paired_is_close, rounds_grow }
import ./ways as listing { each_is_listed_once, one_symbol_on }
import ./weights { adding_wide, lifted, longest, weight_grows }
import ./wide_error {
  Goal, behind_is_close, behind_is_within, crossing_is_close, errors, portion_is_a_weight,
}

// The logarithm of `smallest`, in eighths of a step.
const bottom = -8 * max_steps

spec fn is_asked(goal: Goal) -> Bool {
  1 <= goal.matching.pattern.size <= goal.ending + 1 <= longest and match goal.mark {
    :every_way => false
    :skip(place) | :beginning(place) => 0 <= place <= goal.ending
  }
}

// The logarithms of a share's terms, before they're divided by the total.
spec fn logs_of(goal: Goal) -> [Int?] {
  spec (matching, ending) = (goal.matching, goal.ending)
  match goal.mark {
    :every_way => []
    :skip(at) => skip_logs(goal, at, min(at + 1, matching.pattern.size))
    :beginning(at) => [times(matching.ahead(ending, at + 1, 1), matching.match_chance(at, 0))]
  }
}

spec fn skip_logs(goal: Goal, at: Int, end: Int) -> [Int?] {
  range_list(max(at + goal.matching.pattern.size - 1 - goal.ending, 0), end)
    .map(used => goal.matching.skipping(goal.ending, at, used))
}

spec fn raised(logs: [Int?], shift: Int) -> Int { logs.sum(log => lifted(log, shift)) }

proof fn skipping_is_close(goal: Goal, at: Int, used: Int, shift: Int) {
  require is_asked(goal),
    goal.mark == :skip(at),
    0 <= used < goal.matching.pattern.size,
    shift.abs() <= near / 8

  spec (matching, error) = (goal.matching, errors(goal.ending, at))
  spec log = matching.skipping(goal.ending, at, used)
  claim goal.through(at, used, true, shift) == 0
  claim lifted(log, shift - error)
    <= goal.through(at, used, false, shift)
    <= lifted(log, shift + error)

  prove every way in exact.followed_by(ways(at, used), true) { not goal.mark.is_on(way, at + 1) }
  if matching.ahead(goal.ending, at + 1, used) is some(ahead) {
    prove every way in ways(at, used) { goal.mark.is_on(way + [false], at + 1) }
    one_symbol_on(matching, at, used, false, 8 * ahead + shift)
    if matching.skip_chance(at).steps() is some(steps) {
      behind_is_close(matching, goal.ending, at, used, 8 * ahead + shift + 8 * steps)
    }
  }
}

proof fn skips_are_close(goal: Goal, at: Int, count: Int, shift: Int) {
  require is_asked(goal),
    goal.mark == :skip(at),
    0 <= count <= goal.matching.pattern.size,
    shift.abs() <= near / 8
  decreases count

  spec (logs, error) = (skip_logs(goal, at, min(at + 1, count)), errors(goal.ending, at))
  claim raised(logs, shift - error)
    <= goal.crossing(at, count, shift)
    <= raised(logs, shift + error)

  if count > 0 {
    skips_are_close(goal, at, count - 1, shift)
    skipping_is_close(goal, at, count - 1, shift)
  }
}

proof fn beginning_is_exact(goal: Goal, at: Int, count: Int, shift: Int) {
  require is_asked(goal), goal.mark == :beginning(at), 1 <= count
  decreases count
  claim goal.crossing(at, count, shift) == raised(logs_of(goal), shift)

  if count > 1 {
    beginning_is_exact(goal, at, count - 1, shift)
    prove every way in ways(at, count - 1) { way.size > 0 } by {
      each_is_listed_once(way, at, count - 1)
    }

    prove goal.through(at, count - 1, true, shift) == 0
    prove goal.through(at, count - 1, false, shift) == 0
  } else {
    prove exact.followed_by(ways(at, 0), true) == [[true]]
  }
}

proof fn logs_are_close(goal: Goal, shift: Int) {
  require is_asked(goal), shift.abs() <= near / 16

  spec (logs, error) = (logs_of(goal), errors(goal.ending, goal.ending + 1))
  claim raised(logs, shift - error)
    <= portion(goal.matching, goal.ending, goal.mark, shift)
    <= raised(logs, shift + error)
  claim logs.size <= goal.ending + 1, every log in logs { (log else 0).abs() <= 1 << 63 }

  spec count = goal.matching.pattern.size
  if goal.mark is :skip(at) | :beginning(at) {
    spec later = errors(goal.ending, goal.ending - at)
    spec known = if goal.mark is :skip(_) { errors(goal.ending, goal.ending) } else { later }
    crossing_is_close(goal, at, shift)
    if goal.mark is :skip(_) {
      skips_are_close(goal, at, count, shift - later)
      skips_are_close(goal, at, count, shift + later)
    } else {
      beginning_is_exact(goal, at, count, shift - later)
      beginning_is_exact(goal, at, count, shift + later)
    }

    raised_grows(logs, shift - error, shift - known)
    raised_grows(logs, shift + known, shift + error)
  }
}

proof fn raised_grows(logs: [Int?], low: Int, high: Int) {
  require -near <= low <= high <= near, every log in logs { (log else 0).abs() <= 1 << 63 }
  claim raised(logs, low) <= raised(logs, high)

  prove every log in logs { lifted(log, low) <= lifted(log, high) } by {
    if log is some(steps) { worth_grows(8 * steps + low, 8 * steps + high) }
  }
}

proof fn total_is_close(matching: Matching, ending: Int, shift: Int) {
  require 0 <= ending < billion, matching.pattern.size >= 1, shift.abs() <= near / 8

  spec (total, error) = (matching.total(ending), 5 * (ending + 1))
  claim lifted(total, shift - error)
    <= portion(matching, ending, :every_way, shift)
    <= lifted(total, shift + error)

  spec last = matching.pattern.size - 1
  spec chance = matching.match_chance(ending, last)
  one_symbol_on(matching, ending, last, true, shift)
  behind_is_within(matching, ending, last)
  if chance.steps() is some(steps) {
    behind_is_close(matching, ending, ending, last, shift + 8 * steps)
  }

  adding_wide(times(matching.behind(ending, last), chance), none, ending, shift - 5 * ending)
  adding_wide(times(matching.behind(ending, last), chance), none, ending, shift + 5 * ending)
}

spec fn terms_of(logs: [Int?], total: Int) -> [LogNum] { logs.map(log => divided(log, total)) }

// Dividing is exact, but for terms that saturate.
proof fn dividing(logs: [Int?], total: Int, shift: Int) {
  require total.abs() <= 1 << 61,
    shift.abs() <= near,
    every log in logs { (log else 0).abs() <= 1 << 63 }
  decreases logs.size

  spec (terms, scaled) =
    (terms_of(logs, total), exact.total(terms_of(logs, total), 8 * total + shift))
  claim scaled <= raised(logs, shift) + logs.size * worth(8 * total + shift + bottom)
  claim terms.has(largest) or raised(logs, shift) <= scaled

  if logs.size > 0 {
    spec (earlier, log) = (logs[..logs.size - 1], logs[logs.size - 1])
    dividing(earlier, total, shift)
    prove terms == terms_of(earlier, total) + [divided(log, total)]
    if log is some(steps) {
      spec (stored, real) =
        (8 * (lognum.saturated(steps - total) + total) + shift, 8 * steps + shift)
      worth_grows(min(stored, real), max(stored, real))
    }
  }
}

proof fn portion_grows(matching: Matching, ending: Int, mark: Mark, low: Int, high: Int) {
  require 0 <= ending < longest, -near <= low <= high <= near
  claim 0 <= portion(matching, ending, mark, low) <= portion(matching, ending, mark, high)
  claim portion(matching, ending, mark, low) <= portion(matching, ending, :every_way, low)

  spec goal = Goal { matching, ending, mark }
  portion_is_a_weight(goal, low)
  portion_is_a_weight(goal, high)
  weight_grows(goal.one_on(ending, matching.pattern.size - 1, true), low, high)
}

const under_a_billionth: Drop = Drop(31 * exact.doubling)

proof fn saturation_is_lost(count: Int, size: Int, low: Int, high: Int, whole: Int) {
  require 0 <= count <= size,
    -near <= low <= high - 31 * exact.doubling,
    high <= near,
    worth(high) <= whole
  claim billion * (count * worth(low)) <= size * whole

  use_drop(under_a_billionth, high)
  worth_grows(low, high - 31 * exact.doubling)
  prove billion * worth(low) <= whole
}

proof fn only_impossible_is_zero(goal: Goal, total: Int) {
  require is_asked(goal)
  claim (paired_sum(terms_of(logs_of(goal), total)) == zero)
    == (portion(goal.matching, goal.ending, goal.mark, 0) == 0)

  spec (logs, error) = (logs_of(goal), errors(goal.ending, goal.ending + 1))
  spec terms = terms_of(logs, total)
  logs_are_close(goal, 0)
  lognum.paired_is_at_least_each(terms)
  if logs.all(log => log is none) {
    lognum.zeros_sum_to_zero(terms)
  } else {
    prove raised(logs, -error) > 0
  }
}

proof fn never_too_small(goal: Goal, total: Int, steps: Int) {
  spec (matching, ending, size) = (goal.matching, goal.ending, goal.ending + 1)
  spec terms = terms_of(logs_of(goal), total)

  require is_asked(goal), ending < billion, matching.total(ending) == total
  require paired_sum(terms).steps() == steps, steps < 0

  claim portion(matching, ending, goal.mark, 0)
    <= portion(matching, ending, :every_way, 8 * steps + 15 * size)

  spec shift = 8 * total + 5 * size
  logs_are_close(goal, 0)
  lognum.paired_is_at_least_each(terms)
  dividing(logs_of(goal), total, 5 * size)
  rounds_grow(terms.size, size)
  paired_is_close(terms, shift)
  shift_grows(paired_sum(terms), shift + 5 * lognum.rounds_of_pairs(terms.size), shift + 5 * size)
  total_is_close(matching, ending, 8 * steps + 15 * size)
}

proof fn never_too_large(goal: Goal, total: Int, steps: Int) {
  spec (matching, ending, size) = (goal.matching, goal.ending, goal.ending + 1)
  spec terms = terms_of(logs_of(goal), total)

  require is_asked(goal), ending < billion, matching.total(ending) == total
  require paired_sum(terms).steps() == steps

  claim billion * portion(matching, ending, :every_way, 8 * steps)
    <= billion * portion(matching, ending, goal.mark, 15 * size)
      + size * portion(matching, ending, :every_way, 0)

  spec shift = 8 * total + 10 * size
  logs_are_close(goal, 15 * size)
  total_is_close(matching, ending, 8 * steps)
  rounds_grow(terms.size, size)
  shift_grows(paired_sum(terms), shift - 5 * size, shift - 5 * lognum.rounds_of_pairs(terms.size))
  paired_is_close(terms, shift)
  dividing(logs_of(goal), total, 10 * size)
  total_is_close(matching, ending, 0)
  saturation_is_lost(
    logs_of(goal).size,
    size,
    shift + bottom,
    8 * total - 5 * size,
    portion(matching, ending, :every_way, 0),
  )
}

proof fn share_is_right(goal: Goal, total: Int) {
  spec (matching, ending, size) = (goal.matching, goal.ending, goal.ending + 1)
  spec sum = paired_sum(terms_of(logs_of(goal), total))

  require is_asked(goal), matching.total(ending) == total

  claim is_share(min(sum, one), matching, ending, goal.mark)

  spec whole = portion(matching, ending, :every_way, 0)
  prove whole == likelihood(matching, ending)
  only_impossible_is_zero(goal, total)
  portion_grows(matching, ending, goal.mark, 0, 16 * size)
  if sum.steps() is some(steps) {
    spec capped = min(steps, 0)
    portion_grows(matching, ending, :every_way, 8 * capped, 8 * capped + 16 * size)
    if ending >= billion {
      portion_grows(matching, ending, :every_way, 8 * capped, 0)
    } else {
      if steps < 0 {
        never_too_small(goal, total, steps)
        portion_grows(matching, ending, :every_way, 8 * steps + 15 * size, 8 * steps + 16 * size)
      }

      never_too_large(goal, total, steps)
      portion_grows(matching, ending, :every_way, 8 * capped, 8 * steps)
      portion_grows(matching, ending, goal.mark, 15 * size, 16 * size)
    }
  }
}

pub proof fn both_shares_are_right(matching: Matching, ending: Int, at: Int, total: Int) {
  require 1 <= matching.pattern.size, 0 <= at <= ending < longest, matching.total(ending) == total
  claim is_share(matching.skip_share(ending, at, total), matching, ending, :skip(at))
  claim is_share(matching.beginning_share(ending, at, total), matching, ending, :beginning(at))

  spec (skips, begins) =
    (Goal { matching, ending, mark: :skip(at) }, Goal { matching, ending, mark: :beginning(at) })
  share_is_right(skips, total)
  share_is_right(begins, total)
  prove terms_of(logs_of(skips), total) == matching.skip_terms(ending, at, total)
}
