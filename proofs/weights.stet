// Exact sums over some of a list of ways, times a wide logarithm, and how rounding affects those.

import ../exact { Mark, billion, error_per_add, way_steps, way_worth, worth }
import ../lognum { Matching, is_wide, max_steps, table_sum, wide_sum }
import ./add_error { near }
import ./ratios { worth_grows }

// No track is longer than this.
pub const longest = 1 << 56

// The most that one symbol can move a logarithm, in steps.
pub const most_per_symbol = max_steps + 65_536

pub spec fn lifted(log: Int?, shift: Int) -> Int {
  if log is some(steps) { worth(8 * steps + shift) } else { 0 }
}

// The error of one wide sum, in eighths of a step. None saturates within a billion symbols. Beyond
// that a share's stated error is over one, and the larger slack only has to show which sums are
// zero.
pub spec fn slack(ending: Int) -> Int {
  if ending < billion { error_per_add } else { 1 << 35 }
}

// Whether a logarithm could be that of a sum of products of this many chances.
pub spec fn is_within(log: Int?, symbols: Int) -> Bool {
  (log else 0).abs() <= symbols * most_per_symbol
}

// Whether a logarithm can be a term of a wide sum whose error is `slack(ending)`.
pub spec fn is_term(log: Int?, ending: Int) -> Bool {
  (log else 0).abs()
    <= if ending < billion { billion * most_per_symbol } else { (1 << 61) + max_steps }
}

pub proof fn adding_wide(a: Int?, b: Int?, ending: Int, shift: Int) {
  require is_term(a, ending), is_term(b, ending), shift.abs() <= near

  spec (answer, total) = (wide_sum(a, b), lifted(a, shift) + lifted(b, shift))
  claim lifted(answer, shift - slack(ending)) <= total <= lifted(answer, shift + slack(ending))

  if table_sum(a, b) is some(sum) and answer is some(stored) {
    if a is some(x) and b is some(y) {
      add_error.adding_logs(8 * max(x, y) + shift, (x - y).abs())
    } else {
      worth_grows(8 * sum + shift - error_per_add, 8 * sum + shift)
      worth_grows(8 * sum + shift, 8 * sum + shift + error_per_add)
    }

    worth_grows(8 * stored + shift - slack(ending), 8 * sum + shift - error_per_add)
    worth_grows(8 * sum + shift + error_per_add, 8 * stored + shift + slack(ending))
  }
}

pub proof fn worth_follows_steps(matching: Matching, way: [Bool], at: Int, shift: Int) {
  decreases way.size
  claim way_worth(matching, way, at, shift) == lifted(way_steps(matching, way, at), shift)

  if way.last() is some(is_match) {
    spec earlier = way[..way.size - 1]
    spec chance = if is_match {
      matching.match_chance(at - 1, earlier.count_of(true))
    } else {
      matching.skip_chance(at - 1)
    }

    if chance.steps() is some(steps) {
      worth_follows_steps(matching, earlier, at - 1, shift + 8 * steps)
    }
  }
}

// Some ways that stop before `at`, of which only the marked ones count.
pub spec data Batch { matching: Matching, ways: [[Bool]], at: Int, mark: Mark }

pub spec fn Batch.term(self, way: [Bool], factor: Int?, shift: Int) -> Int {
  claim result >= 0

  steps = factor else return 0
  if @mark.is_on(way, @at) { way_worth(@matching, way, @at, 8 * steps + shift) } else { 0 }
}

pub spec fn Batch.weight(self, factor: Int?, shift: Int) -> Int {
  opaque

  claim result >= 0, if factor is none { result == 0 }

  @ways.sum(way => @term(way, factor, shift))
}

pub proof fn weight_grows(batch: Batch, low: Int, high: Int) {
  require 0 <= batch.at <= longest, -near <= low <= high <= near
  claim batch.weight(0, low) <= batch.weight(0, high)

  prove every way in batch.ways { batch.term(way, 0, low) <= batch.term(way, 0, high) } by {
    // Both sides are the same product, shifted.
    worth_follows_steps(batch.matching, way, batch.at, low)
    worth_follows_steps(batch.matching, way, batch.at, high)
    if way_steps(batch.matching, way, batch.at) is some(steps) {
      worth_grows(8 * steps + low, 8 * steps + high)
    }
  }
}

pub proof fn adding_weights(batch: Batch, a: Int?, b: Int?, ending: Int, shift: Int) {
  require 0 <= batch.at <= longest, is_term(a, ending), is_term(b, ending), shift.abs() <= near / 2

  spec (sum, lower, higher) = (wide_sum(a, b), shift - slack(ending), shift + slack(ending))
  claim batch.weight(sum, lower)
    <= batch.weight(a, shift) + batch.weight(b, shift)
    <= batch.weight(sum, higher)

  prove every way in batch.ways {
    batch.term(way, sum, lower)
      <= batch.term(way, a, shift) + batch.term(way, b, shift)
      <= batch.term(way, sum, higher)
  } by {
    // All four terms are one way's product times a factor, so they compare as the factors do.
    term_follows_steps(batch, way, a, shift)
    term_follows_steps(batch, way, b, shift)
    term_follows_steps(batch, way, sum, lower)
    term_follows_steps(batch, way, sum, higher)
    if way_steps(batch.matching, way, batch.at) is some(steps) {
      adding_wide(a, b, ending, shift + 8 * steps)
    }
  }
}

proof fn term_follows_steps(batch: Batch, way: [Bool], factor: Int?, shift: Int) {
  claim batch.term(way, factor, shift)
    == if batch.mark.is_on(way, batch.at)
        and way_steps(batch.matching, way, batch.at) is some(steps) {
          lifted(factor, shift + 8 * steps)
        } else {
          0
        }

  if factor is some(log) {
    worth_follows_steps(batch.matching, way, batch.at, 8 * log + shift)
  }
}
