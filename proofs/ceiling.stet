// One item's rise is no more than 1.01 × M / (1 − s). While s is at most 0.9, the few steps that
// the room beside it loses to slack and rounding are far less than 1% of 1 − s.

import ../exact { shifted, worth }
import ../lognum { LogNum, Matching, max_steps }
import ./add_error { adding, near }
import ./ratios { Drop, use_drop, worth_grows }

// Whether these are at least every chance of a match, and of a skip, that the matching uses.
pub spec fn has_chances_under(matching: Matching, most_match: LogNum, most_skip: LogNum) -> Bool {
  every at in 0..matching.track.size {
    matching.skip_chance(at) <= most_skip
      and every item in 0..matching.pattern.size { matching.match_chance(at, item) <= most_match }
  }
}

proof fn top_chances_are_under(matching: Matching, at: Int, most_match: LogNum, most_skip: LogNum) {
  require 0 <= at <= matching.track.size, has_chances_under(matching, most_match, most_skip)
  decreases at
  claim matching.top_match(at) <= most_match, matching.top_skip(at) <= most_skip

  if at > 0 {
    top_chances_are_under(matching, at - 1, most_match, most_skip)
  }
}

// 0.9 lies between these two.
const over_nine_tenths: Drop = Drop(8 * 9961)
const under_nine_tenths: Drop = Drop(8 * 9962)

proof fn nine_tenths_at_any_shift(skip: LogNum, shift: Int) {
  require 10 * shifted(skip, 0) <= 9 * worth(0), shift.abs() <= near
  claim skip <= lognum.from_steps(-9962), 10 * shifted(skip, shift) <= 9 * worth(shift)

  use_drop(over_nine_tenths, 0)
  use_drop(under_nine_tenths, shift)
  if skip.steps() is some(steps) {
    if steps >= -9961 { worth_grows(-8 * 9961, 8 * steps) }
    worth_grows(8 * steps + shift, shift - 8 * 9962)
  }
}

// A stored sum that leaves no slack is at most two steps under one, and the exact sum is within
// five eighths of that. The room is one step lower again.
const lost: Drop = Drop(16 + 5 + 8)

// The room and the skip together make all but that much of one.
proof fn room_is_nearly_all(matching: Matching, most_skip: LogNum, shift: Int) {
  require matching.top_skip(matching.track.size) <= most_skip <= lognum.from_steps(-9962)
  require shift.abs() <= near / 2
  claim matching.room() is some(room)
    and worth(shift - lost.eighths) <= worth(8 * room + shift) + shifted(most_skip, shift)

  spec skip = matching.top_skip(matching.track.size)
  if skip.steps() is some(low) and most_skip.steps() is some(high) {
    worth_grows(8 * low + shift - 8, 8 * high + shift)
  }

  if matching.room() is some(room) {
    spec too_much = lognum.from_steps(room + 1)
    adding(too_much, skip, shift - 8)
    if too_much.add(skip).steps() is some(total) {
      worth_grows(shift - lost.eighths, 8 * total + shift - 8 - 5)
    }
  }
}

pub proof fn lift_is_under_ceiling(
  matching: Matching,
  most_match: LogNum,
  most_skip: LogNum,
  growth: Int,
) {
  spec above = 8 * (growth + 1)

  require has_chances_under(matching, most_match, most_skip), 0 <= growth <= max_steps
  require 10 * shifted(most_skip, 0) <= 9 * worth(0)
  require 101 * shifted(most_match, 0) <= 100 * (worth(above) - shifted(most_skip, above))

  claim 0 <= matching.lift() <= matching.pattern.size * growth

  top_chances_are_under(matching, matching.track.size, most_match, most_skip)
  nine_tenths_at_any_shift(most_skip, above)
  room_is_nearly_all(matching, most_skip, above)
  use_drop(lost, above)
  if matching.room() is some(room) and most_match.steps() is some(steps) and steps > room + growth {
    worth_grows(8 * room + above, 8 * steps)
  }

  prove matching.rise_per_item() is some(steps) and steps <= growth
}
