// How much of a list's likelihood lies away from one place.

part of lognum

// Returns one minus the share of the likelihoods' total that lies within `margin` of `place`, or
// none if they're all zero. The margin reaches both ways, includes both of its ends, and stops at
// the ends of the list.
//
// It's within 2 × `sum_error_steps(likelihoods.size)` + 2 steps, or `smallest` if it's below the
// range. The total may be beyond the range.
pub fn doubt(likelihoods: [LogNum], place: Int, margin: Int) -> LogNum? {
  require 0 <= place < likelihoods.size, margin >= 0

  start = place - min(margin, place)
  end = place + 1 + min(margin, likelihoods.size - 1 - place)

  // Subtracting from one would lose a small doubt, so this adds up what's outside the margin.
  outside = wide_add(wide_total(likelihoods[..start]), wide_total(likelihoods[end..]))
  total = wide_add(outside, wide_total(likelihoods[start..end]))
  if total == wide_zero { none } else { narrowed(outside, 0, one, total) }
}

// Adds in pairs, as `sum` does, but doesn't stop at `largest`.
fn wide_total(terms: [LogNum]) -> Wide {
  decreases terms.size

  if terms.is_empty() { return wide_zero }
  if terms.size == 1 { return terms[0].steps() else wide_zero }
  half = terms.size / 2
  wide_add(wide_total(terms[..half]), wide_total(terms[half..]))
}
