// How much of a list's likelihood lies away from one place.

part of lognum

// Returns one minus the share of the likelihoods' total that lies within `margin` of `place`, or
// none if they're all zero. The margin reaches both ways, includes both of its ends, and stops at
// the ends of the list.
//
// It's within 2 × `sum_error_steps(likelihoods.size)` + 1.875 steps, or `smallest` if it's below
// the range. The total may be beyond the range.
pub fn doubt(likelihoods: [LogNum], place: Int, margin: Int) -> LogNum? {
  require 0 <= place < likelihoods.size, margin >= 0
  spec sums = doubt_sums(likelihoods, place, margin)
  claim (result is none) == likelihoods.all(likelihood => likelihood == zero)
  claim if result is some(found) { found <= one }
  claim if result is some(found) { sums.1 is some(whole) and found == divided(sums.0, whole) }

  start = place - min(margin, place)
  end = place + 1 + min(margin, likelihoods.size - 1 - place)

  // Subtracting from one would lose a small doubt, so this adds up what's outside the margin.
  outside = wide_add(wide_total(likelihoods[..start]), wide_total(likelihoods[end..]))
  total = wide_add(outside, wide_total(likelihoods[start..end]))
  if total == wide_zero { none } else { share_of(outside, total) }
}

// Adds in pairs, as `sum` does, but doesn't stop at `largest`.
fn wide_total(terms: [LogNum]) -> Wide {
  decreases terms.size
  claim wide_log(result) == wide_paired_sum(terms)
  claim (result == wide_zero) == terms.all(term => term == zero)

  if terms.is_empty() { return wide_zero }
  if terms.size == 1 { return terms[0].steps() else wide_zero }
  half = terms.size / 2
  wide_add(wide_total(terms[..half]), wide_total(terms[half..]))
}

pub spec fn wide_paired_sum(terms: [LogNum]) -> Int? {
  decreases terms.size
  claim is_wide(result)

  if terms.size <= 1 { return (terms.first() else zero).steps() }
  wide_sum(wide_paired_sum(terms[..terms.size / 2]), wide_paired_sum(terms[terms.size / 2..]))
}

// The logarithms of what's outside the margin and of the total. proved.stet has their quotient's
// error.
pub spec fn doubt_sums(terms: [LogNum], place: Int, margin: Int) -> (Int?, Int?) {
  require 0 <= place < terms.size, margin >= 0

  (start, end) = (max(place - margin, 0), min(place + margin + 1, terms.size))
  outside = wide_sum(wide_paired_sum(terms[..start]), wide_paired_sum(terms[end..]))
  (outside, wide_sum(outside, wide_paired_sum(terms[start..end])))
}
