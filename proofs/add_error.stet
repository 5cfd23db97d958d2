// The error of one addition. A build tries every gap, by code that's proved to check it rightly.

import ../exact { error_per_add, horizon, shifted, unit, worth }
import ../gaussian { correction, last_gap }
import ../lognum { LogNum, largest }
import ./ratios { Drop, use_drop, worth_grows }

// Any logarithm within this can have a few numbers' logarithms added to it.
pub const near = horizon / 2

// Whether `rise` steps above the larger of two terms is within the stated error of their sum.
spec fn is_close(at: Int, gap: Int, rise: Int) -> Bool {
  opaque

  worth(at + 8 * rise - error_per_add)
    <= worth(at) + worth(at - 8 * gap)
    <= worth(at + 8 * rise + error_per_add)
}

spec fn is_always_close(gap: Int) -> Bool {
  opaque

  0 <= gap <= last_gap
    and every at in -3 * near / 2..=3 * near / 2 { is_close(at, gap, correction(u32(gap))) }
}

// A proof can read this constant's value, and knows the claim of its type.
type Survey { passed: Bool }
  claim if @passed {
    every gap in 0..=last_gap { is_always_close(gap) }
  }

const survey: Survey = try_every_gap()

fn try_every_gap() -> Survey {
  step = Drop(8)
  var smaller = Drop(0), rise = 0, over = Drop(error_per_add), under = Drop(0)
  for gap in 0..last_gap + 1 {
    // The drops lead to the smaller term, and down from each end of the allowed error.
    invariant smaller.eighths == 8 * gap, 0 <= rise <= 65_536
    invariant over.eighths == 8 * rise + error_per_add
    invariant under.eighths == max(8 * rise - error_per_add, 0)

    if correction(u32(gap)) != rise {
      rise = correction(u32(gap))
      (over, under) = (Drop(8 * rise + error_per_add), Drop(max(8 * rise - error_per_add, 0)))
    }

    // Going down from either end of the allowed error, the two terms make at most or at least all.
    if i128(over.high) * (i128(unit) + smaller.high) > unit * unit
        or i128(under.low) * (i128(unit) + smaller.low) < unit * unit {
      return Survey { passed: false }
    }

    prove every at in -3 * near / 2..=3 * near / 2 { is_close(at, gap, rise) } by {
      bounds_settle_it(at, gap, rise, smaller, over, under)
    }

    prove is_always_close(gap)
    smaller = smaller.then(step)
  }

  Survey { passed: true }
}

proof fn bounds_settle_it(at: Int, gap: Int, rise: Int, smaller: Drop, over: Drop, under: Drop) {
  require -3 * near / 2 <= at <= 3 * near / 2, 0 <= gap <= last_gap, 0 <= rise <= 65_536
  require smaller.eighths == 8 * gap
  require over.eighths == 8 * rise + error_per_add,
    under.eighths == max(8 * rise - error_per_add, 0)
  require over.high * (unit + smaller.high) <= unit * unit
  require under.low * (unit + smaller.low) >= unit * unit
  claim is_close(at, gap, rise)

  use_drop(smaller, at)
  use_drop(over, at + over.eighths)
  use_drop(under, at + under.eighths)
  worth_grows(at + 8 * rise - error_per_add, at + under.eighths)
  spec total = worth(at) + worth(at - 8 * gap)
  ratios_cancel(total, worth(at), worth(at + over.eighths), unit + smaller.high, over.high)
  ratios_cancel(-total, -worth(at), -worth(at + under.eighths), unit + smaller.low, under.low)
}

proof fn ratios_cancel(total: Int, term: Int, limit: Int, up: Int, down: Int) {
  require up >= 0, unit * total <= up * term, unit * term <= down * limit
  require if limit >= 0 { down * up <= unit * unit } else { down * up >= unit * unit }
  claim total <= limit

  prove up * (unit * term) <= up * (down * limit)
  prove (down * up) * limit <= (unit * unit) * limit
}

proof fn surveyed(done: Survey, at: Int, gap: Int) {
  require done.passed, -3 * near / 2 <= at <= 3 * near / 2, 0 <= gap <= last_gap
  claim is_close(at, gap, correction(u32(gap)))
}

// A term that's 2^18 times smaller than another adds no more than the error of one addition.
pub proof fn is_negligible(at: Int, small: Int) {
  require -3 * near / 2 <= small <= at - 8 * last_gap, at <= 3 * near / 2
  claim worth(at) + worth(small) <= worth(at + error_per_add)

  surveyed(survey, at, last_gap)
  worth_grows(small, at - 8 * last_gap)
}

// The table's error, for two terms whose logarithms have no range.
pub proof fn adding_logs(at: Int, gap: Int) {
  require -3 * near / 2 <= at - 8 * gap <= at <= 3 * near / 2

  spec sum = at + 8 * correction(u32(min(gap, last_gap)))
  claim worth(sum - error_per_add) <= worth(at) + worth(at - 8 * gap) <= worth(sum + error_per_add)

  if gap <= last_gap {
    surveyed(survey, at, gap)
  } else {
    is_negligible(at, at - 8 * gap)
    worth_grows(at - error_per_add, at)
  }
}

// It's so for any `shift`, which lets the errors of several additions be chained.
pub proof fn adding(a: LogNum, b: LogNum, shift: Int) {
  require -near <= shift <= near

  spec total = shifted(a, shift) + shifted(b, shift)
  claim shifted(a.add(b), shift - error_per_add) <= total
  claim a.add(b) == largest or total <= shifted(a.add(b), shift + error_per_add)

  if a.steps() is some(x) and b.steps() is some(y) {
    spec (at, gap) = (8 * max(x, y) + shift, (x - y).abs())
    spec rise = correction(u32(gap))
    adding_logs(at, gap)
    worth_grows(
      8 * lognum.saturated(max(x, y) + rise) + shift - error_per_add,
      at + 8 * rise - error_per_add,
    )
  } else {
    shift_grows(a.add(b), shift - error_per_add, shift)
    shift_grows(a.add(b), shift, shift + error_per_add)
  }
}

pub proof fn shift_grows(x: LogNum, low: Int, high: Int) {
  require -3 * near / 2 <= low <= high <= 3 * near / 2
  claim shifted(x, low) <= shifted(x, high)

  if x.steps() is some(steps) { worth_grows(8 * steps + low, 8 * steps + high) }
}

const one_doubling: Drop = Drop(exact.doubling)

pub proof fn doubling_makes_two(at: Int) {
  require -near <= at <= near
  claim (worth(at + exact.doubling) - 2 * worth(at)).abs() * 1_000_000_000_000
    <= worth(at + exact.doubling)

  use_drop(one_doubling, at + exact.doubling)
}
