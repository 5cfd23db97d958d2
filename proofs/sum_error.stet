// The error of a sum of many terms, by induction on its rounds of pairs.

import ../exact { error_per_add, shifted, total }
import ../lognum { LogNum, folded, folded_sum, largest, paired_sum, rounds_of_pairs, zero }
import ./add_error { adding, near, shift_grows }

pub proof fn rounds_grow(few: Int, many: Int) {
  require 0 <= few <= many
  decreases many
  claim rounds_of_pairs(few) <= rounds_of_pairs(many) <= many

  if many > 1 { rounds_grow(few.ceil_div(2), many.ceil_div(2)) }
}

// Whether `answer` is within this many additions' error of the terms' exact sum.
pub spec fn is_close(answer: LogNum, terms: [LogNum], shift: Int, rounds: Int) -> Bool {
  shifted(answer, shift - error_per_add * rounds) <= total(terms, shift)
    and (answer == largest
      or total(terms, shift) <= shifted(answer, shift + error_per_add * rounds))
}

pub proof fn paired_is_close(terms: [LogNum], shift: Int) {
  spec rounds = rounds_of_pairs(terms.size)

  require shift.abs() + error_per_add * rounds <= near
  decreases terms.size

  claim is_close(paired_sum(terms), terms, shift, rounds)

  if terms.size <= 1024 {
    folded_is_close(terms, shift)
  } else {
    spec (left, right) = (terms[..terms.size / 2], terms[terms.size / 2..])
    spec (a, b) = (paired_sum(left), paired_sum(right))
    spec error = error_per_add * (rounds - 1)
    spec left_error = error_per_add * rounds_of_pairs(left.size)
    rounds_grow(left.size, right.size)
    paired_is_close(left, shift)
    paired_is_close(right, shift)
    shift_grows(a, shift - error, shift - left_error)
    shift_grows(a, shift + left_error, shift + error)
    adding(a, b, shift - error)
    adding(a, b, shift + error)
  }
}

proof fn folded_is_close(terms: [LogNum], shift: Int) {
  spec rounds = rounds_of_pairs(terms.size)

  require shift.abs() + error_per_add * rounds <= near
  decreases terms.size

  claim is_close(folded_sum(terms), terms, shift, rounds)

  if terms.size > 1 {
    spec sums = folded(terms)
    folded_is_close(sums, shift - error_per_add)
    folded_is_close(sums, shift + error_per_add)
    lognum.folded_is_at_least_each(sums)
    one_round_is_close(terms, shift, sums.size)
  }
}

// The first `count` sums of a round, against the terms that went into them.
proof fn one_round_is_close(terms: [LogNum], shift: Int, count: Int) {
  spec sums = folded(terms)

  require shift.abs() <= near, 0 <= count <= sums.size
  decreases count

  spec used = total(terms[..count], shift)
    + total(terms[sums.size..min(sums.size + count, terms.size)], shift)
  claim total(sums[..count], shift - error_per_add) <= used
  claim if every i in 0..sums.size { sums[i] != largest } {
    used <= total(sums[..count], shift + error_per_add)
  }

  if count > 0 {
    spec at = count - 1
    spec partner = terms.get(sums.size + at) else zero
    one_round_is_close(terms, shift, at)
    adding(terms[at], partner, shift)
  }
}
