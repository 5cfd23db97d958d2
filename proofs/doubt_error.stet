// The error of a doubt, which is a quotient of two wide sums.

import ../exact { error_per_add, outside, total, worth }
import ../lognum { LogNum, max_steps, rounds_of_pairs, wide_paired_sum }
import ./add_error { near }
import ./ratios { Drop, use_drop, worth_grows }
import ./sum_error { rounds_grow }
import ./weights { adding_wide, lifted, longest }

// Whether a wide sum is within this many additions' error of the terms' exact sum.
spec fn is_close(log: Int?, terms: [LogNum], shift: Int, rounds: Int) -> Bool {
  lifted(log, shift - error_per_add * rounds)
    <= total(terms, shift)
    <= lifted(log, shift + error_per_add * rounds)
}

proof fn paired_is_close(terms: [LogNum], shift: Int, rounds: Int) {
  require rounds_of_pairs(terms.size) <= rounds <= 64, shift.abs() <= near / 2
  decreases terms.size

  spec sum = wide_paired_sum(terms)
  claim is_close(sum, terms, shift, rounds)
  claim -max_steps <= (sum else 0) <= max_steps + 65_536 * rounds

  if terms.size > 1 {
    spec (left, right) = (terms[..terms.size / 2], terms[terms.size / 2..])
    spec error = error_per_add * (rounds - 1)
    rounds_grow(left.size, right.size)
    paired_is_close(left, shift, rounds - 1)
    paired_is_close(right, shift, rounds - 1)
    adding_wide(wide_paired_sum(left), wide_paired_sum(right), 0, shift - error)
    adding_wide(wide_paired_sum(left), wide_paired_sum(right), 0, shift + error)
  } else if sum is some(steps) {
    worth_grows(8 * steps + shift - error_per_add * rounds, 8 * steps + shift)
    worth_grows(8 * steps + shift, 8 * steps + shift + error_per_add * rounds)
  }
}

// Joining the two sides takes one more addition, and the whole takes another.
proof fn both_sums_are_close(terms: [LogNum], place: Int, margin: Int, shift: Int) {
  require 0 <= place < terms.size <= longest, margin >= 0, shift.abs() <= near / 2

  spec rounds = rounds_of_pairs(terms.size)
  spec sums = lognum.doubt_sums(terms, place, margin)
  spec (part, whole) = (sums.0, sums.1)
  spec error = error_per_add * (rounds + 1)
  claim rounds <= 56
  claim lifted(part, shift - error)
    <= outside(terms, place, margin, shift)
    <= lifted(part, shift + error)
  claim is_close(whole, terms, shift, rounds + 2)
  claim if part is some(low) {
    whole is some(high) and -max_steps <= low <= high <= 2 * max_steps
  }

  spec (start, end) = (max(place - margin, 0), min(place + margin + 1, terms.size))
  spec (before, within, after) = (terms[..start], terms[start..end], terms[end..])
  lognum.rounds_are_bit_width(terms.size)

  // No stretch takes more rounds than the whole list would.
  rounds_grow(before.size, terms.size)
  rounds_grow(within.size, terms.size)
  rounds_grow(after.size, terms.size)
  paired_is_close(before, shift, rounds)
  paired_is_close(within, shift, rounds + 1)
  paired_is_close(after, shift, rounds)
  adding_wide(wide_paired_sum(before), wide_paired_sum(after), 0, shift - error_per_add * rounds)
  adding_wide(wide_paired_sum(before), wide_paired_sum(after), 0, shift + error_per_add * rounds)
  adding_wide(part, wide_paired_sum(within), 0, shift - error)
  adding_wide(part, wide_paired_sum(within), 0, shift + error)
  outside_is_both_sides(terms, place, margin, shift)
}

proof fn outside_is_both_sides(terms: [LogNum], place: Int, margin: Int, shift: Int) {
  require place >= 0, margin >= 0
  decreases terms.size

  spec (start, end) = (min(max(place - margin, 0), terms.size), min(place + margin + 1, terms.size))
  claim outside(terms, place, margin, shift)
    == total(terms[..start], shift) + total(terms[end..], shift)

  if terms.size > 0 {
    outside_is_both_sides(terms[..terms.size - 1], place, margin, shift)
  }
}

pub proof fn quotient_is_close(terms: [LogNum], place: Int, margin: Int, doubt: LogNum) {
  require 0 <= place < terms.size <= longest, margin >= 0

  spec sums = lognum.doubt_sums(terms, place, margin)
  spec (part, whole) = (sums.0, sums.1)

  require whole is some(divisor) and doubt == lognum.divided(part, divisor)

  claim exact.is_doubt(doubt, terms, place, margin)

  spec error = 2 * error_per_add * rounds_of_pairs(terms.size) + 15
  both_sums_are_close(terms, place, margin, 0)
  if doubt.steps() is some(steps) and part is some(low) and whole is some(high) {
    both_sums_are_close(terms, place, margin, 8 * steps - error)
    both_sums_are_close(terms, place, margin, 8 * steps + error)
    spec part_error = error_per_add * (rounds_of_pairs(terms.size) + 1)
    worth_grows(8 * low + part_error, 8 * (high + steps) + part_error)
  }
}

// Up to a million terms take 20 rounds, so neither sum is out by more than 22 additions' error.
const most_error = 22 * error_per_add
const across_the_error: Drop = Drop(2 * most_error)

proof fn error_is_under_a_thousandth(at: Int) {
  require at.abs() <= near
  claim 1000 * worth(at + most_error) <= 1001 * worth(at - most_error)

  use_drop(across_the_error, at + most_error)
}

pub proof fn quotient_is_within_a_thousandth(
  terms: [LogNum],
  place: Int,
  margin: Int,
  doubt: LogNum,
) {
  require 0 <= place < terms.size <= 1_000_000, margin >= 0

  spec sums = lognum.doubt_sums(terms, place, margin)

  require sums.1 is some(divisor) and doubt == lognum.divided(sums.0, divisor)

  claim exact.is_within_a_thousandth(doubt, terms, place, margin)

  lognum.rounds_are_bit_width(terms.size)
  both_sums_are_close(terms, place, margin, 0)
  if doubt.steps() is some(steps) and sums.0 is some(part) and sums.1 is some(whole) {
    // The exact part, and the doubt times the exact whole, both lie near `product`.
    spec product = 8 * (whole + steps)
    spec error = error_per_add * (rounds_of_pairs(terms.size) + 2)
    spec least_whole = 8 * whole - most_error
    both_sums_are_close(terms, place, margin, 8 * steps)
    worth_grows(least_whole, 8 * whole - error)
    worth_grows(product + error, product + most_error)
    worth_grows(8 * part + error - error_per_add, product + most_error)
    if steps == part - whole {
      worth_grows(product - most_error, product - error)
      worth_grows(product - most_error, product - error + error_per_add)
      worth_grows(product - most_error, least_whole)
      error_is_under_a_thousandth(product)
    } else {
      // The doubt has stopped at `smallest`, so the part may be far lower, but both are negligible.
      add_error.is_negligible(least_whole, product + most_error)
      worth_grows(least_whole + error_per_add, 8 * whole + most_error)
      error_is_under_a_thousandth(8 * whole)
    }
  }
}
