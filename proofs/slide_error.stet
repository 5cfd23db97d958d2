// The error of `slide`, by induction along the track.
//
// Stopping at `smallest` adds at most `smallest` to a state, and later symbols magnify that by at
// most their rise. The same rise limits the states, which keeps them from the top of the range.

import ../exact { error_per_add, likelihood, shifted, worth }
import ../gaussian { last_gap }
import ../lognum { LogNum, Matching, highest_rise_covers, max_steps, one, zero }
import ./add_error { adding, is_negligible, near, shift_grows }
import ./ratios { worth_grows }
import ./ways { carried, one_symbol_on, reached, recurrence }

// The logarithm of `smallest`, in eighths of a step.
const bottom = -8 * max_steps

// Before it's magnified, all that saturation adds is under 2^19 × `smallest`.
const least_noise = bottom + 8 * 19 * 65_536

// More than one symbol can add to a shift.
const shift_per_symbol = 1 << 35

spec fn is_chance_at(matching: Matching, at: Int, chance: LogNum) -> Bool {
  chance <= matching.best_chance(at) or chance == matching.skip_chance(at)
}

// No one chance lifts a number by as much as its symbol's rise.
proof fn rise_covers(matching: Matching, at: Int, chance: LogNum) {
  require at >= 0, is_chance_at(matching, at, chance)
  claim if chance.steps() is some(steps) { matching.rise(at) + steps < matching.rise(at + 1) }
}

// Nor do a match and a skip together, even if both products saturate.
proof fn rise_covers_both(matching: Matching, at: Int, item: Int, base: Int, small: Int) {
  require at >= 0, matching.rise(at) < max_steps, matching.rise(at + 1) < max_steps
  require base.abs() <= near / 2, -near <= small <= base - 24 - 8 * last_gap

  spec from = base + 8 * matching.rise(at)
  claim shifted(matching.match_chance(at, item), from)
      + shifted(matching.skip_chance(at), from)
      + 2 * worth(small)
    <= worth(base + 8 * matching.rise(at + 1) - 9)

  spec (chance, best, skip) =
    (matching.match_chance(at, item), matching.best_chance(at), matching.skip_chance(at))
  spec top = base + 8 * matching.rise(at + 1) - 19
  if chance.steps() is some(low) and best.steps() is some(high) {
    worth_grows(8 * low + from, 8 * high + from)
  }

  adding(best, skip, from)
  if best.add(skip).steps() is some(gain) { worth_grows(8 * gain + from + error_per_add, top) }
  is_negligible(top, small)
  is_negligible(top + error_per_add, small)
}

// What a product can be, in terms of the exact one.
proof fn multiplying(x: LogNum, chance: LogNum, shift: Int) {
  require shift.abs() <= near

  spec exact_product = if chance.steps() is some(steps) { shifted(x, shift + 8 * steps) } else { 0 }
  claim shifted(x.mul(chance), shift) <= exact_product + worth(shift + bottom)
  claim x.mul(chance) == lognum.smallest or shifted(x.mul(chance), shift) <= exact_product
  claim x.mul(chance) == lognum.largest or exact_product <= shifted(x.mul(chance), shift)

  if x.steps() is some(a) and chance.steps() is some(b) {
    spec (stored, real) = (8 * lognum.saturated(a + b) + shift, 8 * (a + b) + shift)
    worth_grows(min(stored, real), max(stored, real))
  }
}

proof fn states_stay_under_rise(matching: Matching, at: Int, used: Int) {
  require at >= 0, matching.highest_rise(at) < max_steps
  decreases at
  claim if matching.state(at, used).steps() is some(steps) { steps <= matching.rise(at) }

  if at > 0 and used > 0 {
    spec (chance, skip) = (matching.match_chance(at - 1, used - 1), matching.skip_chance(at - 1))
    spec (before, here) = (matching.state(at - 1, used - 1), matching.state(at - 1, used))
    spec (from, to) = (8 * matching.rise(at - 1), 8 * matching.rise(at))
    states_stay_under_rise(matching, at - 1, used - 1)
    states_stay_under_rise(matching, at - 1, used)
    if before.steps() is some(a) and chance.steps() is some(b) {
      worth_grows(8 * (a + b), 8 * b + from)
    }

    if here.steps() is some(a) and skip.steps() is some(b) {
      worth_grows(8 * (a + b), 8 * b + from)
    }

    rise_covers_both(matching, at - 1, used - 1, 0, bottom)
    adding(before.mul(chance), here.mul(skip), 0)
    if matching.state(at, used).steps() is some(steps) and 8 * steps > to {
      worth_grows(to - 9, 8 * steps - error_per_add)
    }
  }
}

// A state is never too small by more than its additions' error, and is only too large by the noise.
spec fn is_close(matching: Matching, at: Int, used: Int, shift: Int) -> Bool {
  spec (state, error) = (matching.state(at, used), error_per_add * at)
  reached(matching, at, used, shift - error) <= shifted(state, shift)
    and shifted(state, shift)
      <= reached(matching, at, used, shift + error)
        + worth(shift + least_noise + 8 * matching.rise(at))
}

// The same for a state's product with a chance, leaving out any saturation of that product.
spec fn is_product_close(
  matching: Matching,
  at: Int,
  used: Int,
  chance: LogNum,
  shift: Int,
) -> Bool {
  spec (product, error) = (matching.state(at, used).mul(chance), error_per_add * at)
  spec most = carried(matching, at, used, chance, shift + error)
    + shifted(chance, shift + least_noise + 8 * matching.rise(at))
  carried(matching, at, used, chance, shift - error) <= shifted(product, shift)
    and shifted(product, shift)
      <= most + if product == lognum.smallest { worth(shift + bottom) } else { 0 }
}

proof fn product_is_close(matching: Matching, at: Int, used: Int, chance: LogNum, shift: Int) {
  require at >= 0,
    used >= 0,
    matching.highest_rise(at + 1) < max_steps,
    is_chance_at(matching, at, chance)
  require shift.abs() + shift_per_symbol * (at + 1) - error_per_add <= near / 4
  decreases (at, 1)
  claim is_product_close(matching, at, used, chance, shift)

  if chance.steps() is some(steps) { state_is_close(matching, at, used, shift + 8 * steps) }
  states_stay_under_rise(matching, at, used)
  rise_covers(matching, at, chance)
  multiplying(matching.state(at, used), chance, shift)
}

proof fn state_is_close(matching: Matching, at: Int, used: Int, shift: Int) {
  require at >= 0, used >= 0, matching.highest_rise(at) < max_steps
  require shift.abs() + shift_per_symbol * at <= near / 4
  decreases (at, 0)
  claim is_close(matching, at, used, shift)

  recurrence(matching, at, used, shift - error_per_add * at)
  recurrence(matching, at, used, shift + error_per_add * at)
  if used == 0 {
    worth_grows(shift - error_per_add * at, shift)
    worth_grows(shift, shift + error_per_add * at)
  } else if at > 0 {
    spec (chance, skip) = (matching.match_chance(at - 1, used - 1), matching.skip_chance(at - 1))
    spec (moved, stayed) =
      (matching.state(at - 1, used - 1).mul(chance), matching.state(at - 1, used).mul(skip))
    spec (lower, higher) = (shift - error_per_add, shift + error_per_add)
    prove matching.state(at, used) == moved.add(stayed), chance <= matching.best_chance(at - 1)
    states_stay_under_rise(matching, at, used)

    product_is_close(matching, at - 1, used - 1, chance, lower)
    product_is_close(matching, at - 1, used, skip, lower)
    adding(moved, stayed, lower)

    product_is_close(matching, at - 1, used - 1, chance, higher)
    product_is_close(matching, at - 1, used, skip, higher)
    adding(moved, stayed, higher)
    rise_covers_both(matching, at - 1, used - 1, higher + least_noise, higher + bottom)
    spec noise = shift + least_noise + 8 * matching.rise(at)
    worth_grows(noise + error_per_add - 9, noise)
  }
}

pub proof fn ending_is_close(matching: Matching, at: Int) {
  require 0 <= at < matching.track.size <= 1 << 56, matching.pattern.size >= 1

  spec highest = matching.highest_rise(matching.track.size)

  require highest < max_steps

  spec (ending, error) = (matching.ending(at), error_per_add * (at + 1))
  claim likelihood(matching, at) <= shifted(ending, error)
  claim if ending.steps() is some(steps) and steps >= highest + 40 * 65_536 - max_steps {
    shifted(ending, -error) <= likelihood(matching, at)
  }

  spec last = matching.pattern.size - 1
  spec chance = matching.match_chance(at, last)
  highest_rises_grow(matching, at + 1, matching.track.size)
  one_symbol_on(matching, at, last, true, 0)
  product_is_close(matching, at, last, chance, error - error_per_add)
  shift_grows(ending, error - error_per_add, error)
  if ending.steps() is some(steps)
      and steps >= highest + 40 * 65_536 - max_steps
      and chance.steps() is some(lift) {
    product_is_close(matching, at, last, chance, error_per_add - error)

    // The last symbol has no addition, so its share of the error is left for the noise.
    is_negligible(
      8 * steps - error,
      8 * lift + error_per_add - error + least_noise + 8 * matching.rise(at),
    )
  }
}

proof fn highest_rises_grow(matching: Matching, at: Int, end: Int) {
  require 0 <= at <= end
  decreases end
  claim matching.highest_rise(at) <= matching.highest_rise(end)

  if at < end { highest_rises_grow(matching, at, end - 1) }
}

// Whether no match and skip of one symbol have chances that add up to more than `limit`.
pub spec fn has_chances_within(matching: Matching, limit: LogNum) -> Bool {
  every at in 0..matching.track.size {
    every item in 0..matching.pattern.size {
      matching.match_chance(at, item).add(matching.skip_chance(at)) <= limit
    }
  }
}

pub proof fn small_chances_never_rise(matching: Matching, at: Int) {
  require 0 <= at <= matching.track.size, has_chances_within(matching, lognum.from_steps(-3))
  require matching.pattern.size >= 1
  decreases at
  claim matching.rise(at) == 0, matching.highest_rise(at) == 0

  if at > 0 { small_chances_never_rise(matching, at - 1) }
}
