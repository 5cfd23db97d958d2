// What testing a `sum` against 0.99 and 1.01 says about the exact total.

import ../exact { error_per_add, is_near_one }
import ../lognum {
  LogNum, is_about_one, most_steps_over_one, most_steps_under_one, paired_sum, rounds_of_pairs,
}
import ./ratios { Drop, use_drop, worth_grows }
import ./sum_error { paired_is_close }
import ./weights { longest }

// The longest list takes 56 rounds of pairs.
const most_error = 56 * error_per_add

// How far from one the exact total can be if its sum passes, and how near if it doesn't.
const farthest_under: Drop = Drop(8 * most_steps_under_one + most_error)
const farthest_over: Drop = Drop(8 * most_steps_over_one + most_error)
const nearest_under: Drop = Drop(8 * (most_steps_under_one + 1) - most_error)
const nearest_over: Drop = Drop(8 * (most_steps_over_one + 1) - most_error)

pub proof fn the_sum_decides_rightly(terms: [LogNum]) {
  require terms.size <= longest
  claim if is_about_one(paired_sum(terms)) {
    is_near_one(terms, 11)
  } else {
    not is_near_one(terms, 9)
  }

  lognum.rounds_are_bit_width(terms.size)
  paired_is_close(terms, 0)
  if paired_sum(terms).steps() is some(steps) {
    spec error = error_per_add * rounds_of_pairs(terms.size)

    // In each case, the total is bounded by the end of a drop, whose ratio to one is known.
    if steps < -most_steps_under_one {
      worth_grows(8 * steps + error, -nearest_under.eighths)
      use_drop(nearest_under, 0)
    } else if steps > most_steps_over_one {
      worth_grows(nearest_over.eighths, 8 * steps - error)
      use_drop(nearest_over, nearest_over.eighths)
    } else {
      worth_grows(-farthest_under.eighths, 8 * steps - error)
      worth_grows(8 * steps + error, farthest_over.eighths)
      use_drop(farthest_under, 0)
      use_drop(farthest_over, farthest_over.eighths)
    }
  }
}
