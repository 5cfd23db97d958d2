// The error of `slide`, by induction along the track.
//
// Stopping at `smallest` adds at most `smallest` to a state, and later symbols magnify that by at
// most the later state's *height*. The same height limits that state, which keeps it from the top
// of the range. Either of trust.stet's bounds gives heights, so the induction serves for both.

import ../exact { error_per_add, likelihood, shifted, worth }
import ../gaussian { last_gap }
import ../lognum { LogNum, Matching, highest_rise_covers, max_steps, one, zero }
import ./add_error { adding, is_negligible, near, shift_grows }
import ./ratios { worth_grows }
import ./ways { carried, one_symbol_on, reached, recurrence }

// The logarithm of `smallest`, in eighths of a step.
const bottom = -8 * max_steps

// Before it's magnified, all that saturation adds is under 2^19 × `smallest`.
const least_noise = bottom + 8 * 19 * 65_536

// More than one symbol can add to a shift.
const shift_per_symbol = 1 << 35

// The most, in steps, that any likelihood can have been magnified on its way to a state.
spec fn height(matching: Matching, at: Int, used: Int) -> Int {
  opaque

  if matching.rise_per_item() is some(steps) and matching.lift() == matching.pattern.size * steps {
    used * steps
  } else {
    matching.rise(at)
  }
}

// Whether this is a state of a matching that has a limit.
spec fn is_limited(matching: Matching, at: Int, used: Int) -> Bool {
  0 <= at <= matching.track.size
    and 0 <= used <= matching.pattern.size
    and matching.lift() < max_steps
}

proof fn heights_stay_under_lift(matching: Matching, at: Int, used: Int) {
  require is_limited(matching, at, used)
  claim 0 <= height(matching, at, used) <= matching.lift()

  highest_rise_covers(matching, at, matching.track.size)
}

proof fn top_chances_cover(matching: Matching, at: Int, end: Int) {
  require 0 <= at < end
  decreases end
  claim matching.best_chance(at) <= matching.top_match(end)
  claim matching.skip_chance(at) <= matching.top_skip(end)

  if at < end - 1 { top_chances_cover(matching, at, end - 1) }
}

// What a match and a skip together bring to a state, if they come from states at their heights.
spec fn inflow(matching: Matching, at: Int, item: Int, base: Int) -> Int {
  shifted(matching.match_chance(at, item), base + 8 * height(matching, at, item))
    + shifted(matching.skip_chance(at), base + 8 * height(matching, at, item + 1))
}

// That's under the state's own height by three steps of slack, less the error of one addition.
proof fn height_covers_inflow(matching: Matching, at: Int, item: Int, base: Int) {
  require at >= 0, item >= 0, is_limited(matching, at + 1, item + 1), base.abs() <= near / 2

  spec top = base + 8 * height(matching, at + 1, item + 1) - 19
  claim inflow(matching, at, item, base) <= worth(top)

  spec (chance, skip) = (matching.match_chance(at, item), matching.skip_chance(at))
  spec (before, here) =
    (base + 8 * height(matching, at, item), base + 8 * height(matching, at, item + 1))
  heights_stay_under_lift(matching, at + 1, item + 1)
  if matching.rise_per_item() is some(steps) and matching.lift() == matching.pattern.size * steps {
    spec top_skip = matching.top_skip(matching.track.size)
    top_chances_cover(matching, at, matching.track.size)
    if matching.room() is some(room) {
      sum_covers(chance, before, skip, here, lognum.from_steps(room), top_skip, top)
    }
  } else {
    sum_covers(chance, before, skip, here, matching.best_chance(at), skip, top)
  }
}

// Two shifted terms are under `top` if the stored sum of two larger ones is, with its error.
proof fn sum_covers(
  a: LogNum,
  a_shift: Int,
  b: LogNum,
  shift: Int,
  most_a: LogNum,
  most_b: LogNum,
  top: Int,
) {
  require a_shift.abs() <= near, shift.abs() <= near, top.abs() <= near
  require if a.steps() is some(low) {
    most_a.steps() is some(high) and 8 * low + a_shift <= 8 * high + shift
  }

  require b <= most_b, most_a.add(most_b) != lognum.largest
  require if most_a.add(most_b).steps() is some(gain) { 8 * gain + shift + error_per_add <= top }
  claim shifted(a, a_shift) + shifted(b, shift) <= worth(top)

  if a.steps() is some(low) and most_a.steps() is some(high) {
    worth_grows(8 * low + a_shift, 8 * high + shift)
  }

  if b.steps() is some(low) and most_b.steps() is some(high) {
    worth_grows(8 * low + shift, 8 * high + shift)
  }

  adding(most_a, most_b, shift)
  if most_a.add(most_b).steps() is some(gain) { worth_grows(8 * gain + shift + error_per_add, top) }
}

// So neither chance alone lifts a state to the next one's height.
proof fn height_covers_each(matching: Matching, at: Int, item: Int) {
  require at >= 0, item >= 0, is_limited(matching, at + 1, item + 1)

  spec (before, here, next) =
    (height(matching, at, item), height(matching, at, item + 1), height(matching, at + 1, item + 1))
  claim if matching.match_chance(at, item).steps() is some(steps) { before + steps < next }
  claim if matching.skip_chance(at).steps() is some(steps) { here + steps < next }
  claim 0 <= before < max_steps, 0 <= here < max_steps, 0 <= next <= matching.lift()

  heights_stay_under_lift(matching, at, item)
  height_covers_inflow(matching, at, item, 0)
  if matching.match_chance(at, item).steps() is some(steps) and before + steps >= next {
    worth_grows(8 * next - 19, 8 * (before + steps))
  }

  if matching.skip_chance(at).steps() is some(steps) and here + steps >= next {
    worth_grows(8 * next - 19, 8 * (here + steps))
  }
}

// Nor do both together, even if both products saturate.
proof fn height_covers_both(matching: Matching, at: Int, item: Int, base: Int, small: Int) {
  require at >= 0, item >= 0, is_limited(matching, at + 1, item + 1)
  require base.abs() <= near / 2, -near <= small <= base - 24 - 8 * last_gap

  spec next = base + 8 * height(matching, at + 1, item + 1)
  claim inflow(matching, at, item, base) + 2 * worth(small) <= worth(next - 9)

  heights_stay_under_lift(matching, at + 1, item + 1)
  height_covers_inflow(matching, at, item, base)
  is_negligible(next - 19, small)
  is_negligible(next - 19 + error_per_add, small)
}

// What a product can be, in terms of the exact one.
proof fn multiplying(x: LogNum, chance: LogNum, shift: Int) {
  require shift.abs() <= near

  spec exact_product = if chance.steps() is some(steps) { shifted(x, shift + 8 * steps) } else { 0 }
  claim shifted(x.mul(chance), shift) <= exact_product + worth(shift + bottom)
  claim x.mul(chance) == lognum.smallest or shifted(x.mul(chance), shift) <= exact_product
  claim x.mul(chance) == lognum.largest or exact_product <= shifted(x.mul(chance), shift)

  if x.steps() is some(a) and chance.steps() is some(b) {
    spec (stored, real) = (8 * lognum.saturated(a + b) + shift, 8 * (a + b) + shift)
    worth_grows(min(stored, real), max(stored, real))
  }
}

proof fn states_stay_under_height(matching: Matching, at: Int, used: Int) {
  require is_limited(matching, at, used)
  decreases at
  claim if matching.state(at, used).steps() is some(steps) { steps <= height(matching, at, used) }

  if at > 0 and used > 0 {
    spec (chance, skip) = (matching.match_chance(at - 1, used - 1), matching.skip_chance(at - 1))
    spec (before, here) = (matching.state(at - 1, used - 1), matching.state(at - 1, used))
    spec to = 8 * height(matching, at, used)
    height_covers_each(matching, at - 1, used - 1)
    states_stay_under_height(matching, at - 1, used - 1)
    states_stay_under_height(matching, at - 1, used)
    if before.steps() is some(a) and chance.steps() is some(b) {
      worth_grows(8 * (a + b), 8 * (b + height(matching, at - 1, used - 1)))
    }

    if here.steps() is some(a) and skip.steps() is some(b) {
      worth_grows(8 * (a + b), 8 * (b + height(matching, at - 1, used)))
    }

    height_covers_both(matching, at - 1, used - 1, 0, bottom)
    adding(before.mul(chance), here.mul(skip), 0)
    if matching.state(at, used).steps() is some(steps) and 8 * steps > to {
      worth_grows(to - 9, 8 * steps - error_per_add)
    }
  }
}

// A state is never too small by more than its additions' error, and is only too large by the noise.
spec fn is_close(matching: Matching, at: Int, used: Int, shift: Int) -> Bool {
  spec (state, error) = (matching.state(at, used), error_per_add * at)
  reached(matching, at, used, shift - error) <= shifted(state, shift)
    and shifted(state, shift)
      <= reached(matching, at, used, shift + error)
        + worth(shift + least_noise + 8 * height(matching, at, used))
}

// The same for a state's product with a chance, leaving out any saturation of that product.
spec fn is_product_close(
  matching: Matching,
  at: Int,
  used: Int,
  chance: LogNum,
  shift: Int,
) -> Bool {
  spec (product, error) = (matching.state(at, used).mul(chance), error_per_add * at)
  spec most = carried(matching, at, used, chance, shift + error)
    + shifted(chance, shift + least_noise + 8 * height(matching, at, used))
  carried(matching, at, used, chance, shift - error) <= shifted(product, shift)
    and shifted(product, shift)
      <= most + if product == lognum.smallest { worth(shift + bottom) } else { 0 }
}

proof fn product_is_close(matching: Matching, at: Int, used: Int, chance: LogNum, shift: Int) {
  require is_limited(matching, at, used)
  require if chance.steps() is some(steps) { height(matching, at, used) + steps < max_steps }
  require shift.abs() + shift_per_symbol * (at + 1) - error_per_add <= near / 4
  decreases (at, 1)
  claim is_product_close(matching, at, used, chance, shift)

  if chance.steps() is some(steps) { state_is_close(matching, at, used, shift + 8 * steps) }
  states_stay_under_height(matching, at, used)
  multiplying(matching.state(at, used), chance, shift)
}

proof fn state_is_close(matching: Matching, at: Int, used: Int, shift: Int) {
  require is_limited(matching, at, used)
  require shift.abs() + shift_per_symbol * at <= near / 4
  decreases (at, 0)
  claim is_close(matching, at, used, shift)

  recurrence(matching, at, used, shift - error_per_add * at)
  recurrence(matching, at, used, shift + error_per_add * at)
  if used == 0 {
    worth_grows(shift - error_per_add * at, shift)
    worth_grows(shift, shift + error_per_add * at)
  } else if at > 0 {
    spec (chance, skip) = (matching.match_chance(at - 1, used - 1), matching.skip_chance(at - 1))
    spec (moved, stayed) =
      (matching.state(at - 1, used - 1).mul(chance), matching.state(at - 1, used).mul(skip))
    spec (lower, higher) = (shift - error_per_add, shift + error_per_add)
    height_covers_each(matching, at - 1, used - 1)
    states_stay_under_height(matching, at, used)

    product_is_close(matching, at - 1, used - 1, chance, lower)
    product_is_close(matching, at - 1, used, skip, lower)
    adding(moved, stayed, lower)

    product_is_close(matching, at - 1, used - 1, chance, higher)
    product_is_close(matching, at - 1, used, skip, higher)
    adding(moved, stayed, higher)
    height_covers_both(matching, at - 1, used - 1, higher + least_noise, higher + bottom)
    spec noise = shift + least_noise + 8 * height(matching, at, used)
    worth_grows(noise + error_per_add - 9, noise)
  }
}

pub proof fn ending_is_close(matching: Matching, at: Int) {
  require 0 <= at < matching.track.size <= 1 << 56, matching.pattern.size >= 1
  require matching.lift() < max_steps

  spec (ending, error) = (matching.ending(at), error_per_add * (at + 1))
  claim likelihood(matching, at) <= shifted(ending, error)
  claim if ending.steps() is some(steps) and steps >= matching.lift() + 40 * 65_536 - max_steps {
    shifted(ending, -error) <= likelihood(matching, at)
  }

  spec last = matching.pattern.size - 1
  spec chance = matching.match_chance(at, last)
  height_covers_each(matching, at, last)
  one_symbol_on(matching, at, last, true, 0)
  product_is_close(matching, at, last, chance, error - error_per_add)
  shift_grows(ending, error - error_per_add, error)
  if ending.steps() is some(steps)
      and steps >= matching.lift() + 40 * 65_536 - max_steps
      and chance.steps() is some(gain) {
    product_is_close(matching, at, last, chance, error_per_add - error)

    // The last symbol has no addition, so its share of the error is left for the noise.
    is_negligible(
      8 * steps - error,
      8 * gain + error_per_add - error + least_noise + 8 * height(matching, at, last),
    )
  }
}

// Whether no match and skip of one symbol have chances that add up to more than `limit`.
pub spec fn has_chances_within(matching: Matching, limit: LogNum) -> Bool {
  every at in 0..matching.track.size {
    every item in 0..matching.pattern.size {
      matching.match_chance(at, item).add(matching.skip_chance(at)) <= limit
    }
  }
}

pub proof fn small_chances_never_rise(matching: Matching, at: Int) {
  require 0 <= at <= matching.track.size, has_chances_within(matching, lognum.from_steps(-3))
  require matching.pattern.size >= 1
  decreases at
  claim matching.rise(at) == 0, matching.highest_rise(at) == 0

  if at > 0 { small_chances_never_rise(matching, at - 1) }
}
