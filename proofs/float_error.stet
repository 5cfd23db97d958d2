// Why quick_log's table rounds the right way. Its estimates never fall as the mantissa grows, so a
// build only has to try one on each side of the 65,536 ties in a doubling.

import ../exact { doubling, unit, worth }
import ../quick_log {
  estimate, estimates_grow, is_settled, most_over, most_under, position_bits, step,
}
import ./ratios { Drop, use_drop, worth_grows }

const position_count = 1 << position_bits

// Whether every estimate that's clear of the tie above `steps` is on the true side of it.
spec fn is_split(steps: Int) -> Bool {
  opaque

  every position in 0..position_count { is_on_its_side(steps, position) }
}

spec fn is_on_its_side(steps: Int, position: Int) -> Bool {
  opaque

  require 0 <= position < position_count

  spec height = steps * step + step / 2
  spec tie = worth(8 * steps + 4) * position_count
  (estimate(position) < height + most_over or tie <= (position_count + position) * worth(0))
    and (estimate(position) >= height - most_under
      or (position_count + position + 1) * worth(0) <= tie)
}

type Survey { passed: Bool }
  claim if @passed {
    every steps in 0..65_536 { is_split(steps) }
  }

const survey: Survey = try_every_tie()

fn try_every_tie() -> Survey {
  one_step = Drop(8)
  var tie = Drop(4)
  for steps in 0..65_536 {
    // The tie's mantissa is between these two positions.
    if tie.low < unit / 2 or tie.high < unit / 2 { return Survey { passed: false } }
    below = Int(i128(unit) * position_count / tie.high) - position_count
    above = Int(i128(unit) * position_count / tie.low) - position_count + 1
    height = steps * step + step / 2
    if not (0 <= below < position_count and 0 <= above < position_count)
        or estimate(below) < height - most_under
        or estimate(above) >= height + most_over {
      return Survey { passed: false }
    }

    proof tie_is_split(steps, tie, below, above)
    tie = tie.then(one_step)
  }

  Survey { passed: true }
}

proof fn tie_is_split(steps: Int, tie: Drop, below: Int, above: Int) {
  require 0 <= steps < 65_536, tie.eighths == 8 * steps + 4, tie.low > 0, tie.high > 0
  require 0 <= below < position_count, 0 <= above < position_count
  require (position_count + below) * tie.high <= unit * position_count
  require (position_count + above) * tie.low >= unit * position_count
  require estimate(below) >= steps * step + step / 2 - most_under
  require estimate(above) < steps * step + step / 2 + most_over
  claim is_split(steps)

  spec (base, top) = (worth(0), worth(tie.eighths))
  use_drop(tie, tie.eighths)
  prove (position_count + below) * (unit * base) <= (position_count + below) * (tie.high * top)
  prove (position_count + above) * (unit * base) >= (position_count + above) * (tie.low * top)
  prove (position_count + above) * base >= top * position_count
  prove every position in 0..position_count { is_on_its_side(steps, position) } by {
    if position <= above { estimates_grow(position, above) }
    if position >= below { estimates_grow(below, position) }
  }
}

proof fn surveyed(done: Survey, steps: Int, position: Int) {
  require done.passed, 0 <= steps < 65_536, 0 <= position < position_count
  claim is_on_its_side(steps, position)

  prove is_split(steps)
}

const past_two: Drop = Drop(doubling + 4)

pub proof fn is_nearest(bits: u64, found: Int) {
  require is_settled(bits, found)

  spec steps = found - (Int(bits >> 52) - 1023) * 65_536
  spec mantissa = (1 << 52) + bits % (1 << 52)
  claim worth(8 * steps - 4) << 52 <= mantissa * worth(0) <= worth(8 * steps + 4) << 52

  spec position = bits % (1 << 52) / 1024
  if steps > 0 { surveyed(survey, steps - 1, position) } else { worth_grows(-4, 0) }
  if steps < 65_536 { surveyed(survey, steps, position) } else { use_drop(past_two, doubling + 4) }
}
