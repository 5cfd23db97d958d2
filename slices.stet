// Arithmetic on whole slices, in vector instructions.

part of lognum

// Sets out[i] to a[i] × b[i].
pub simd fn mul_each(edit out: [LogNum], a: [LogNum], b: [LogNum]) {
  require a.size == out.size, b.size == out.size
  claim every i in 0..out.size { out[i] == a[i].mul(b[i]) }

  for i in 0..out.size { out[i] = mul_in_lanes(a[i], b[i]) }
}

// Sets out[i] to a[i] + b[i].
pub simd fn add_each(edit out: [LogNum], a: [LogNum], b: [LogNum]) {
  require a.size == out.size, b.size == out.size
  claim every i in 0..out.size { out[i] == a[i].add(b[i]) }

  simd.enable_gathers()
  for i in 0..out.size { out[i] = add_in_lanes(a[i], b[i]) }
}

// Adds terms[i] × factor to totals[i], which is the inner loop of a hidden Markov model.
pub simd fn add_scaled(edit totals: [LogNum], terms: [LogNum], factor: LogNum) {
  require terms.size == totals.size
  claim every i in 0..totals.size { totals[i] == (old totals)[i].add(terms[i].mul(factor)) }

  simd.enable_gathers()
  for i in 0..totals.size {
    totals[i] = add_in_lanes(totals[i], mul_in_lanes(terms[i], factor))
  }
}

// Returns the exact product, or the nearer end of the range if it's beyond that. Only the whole
// product has to be in range, so the order of the factors doesn't matter.
pub simd fn product(factors: [LogNum]) -> LogNum {
  claim if factors.has(zero) {
    result == zero
  } else {
    result.steps() is some(steps) and steps == saturated(factors.sum(factor => factor.log()))
  }

  var total: i128 = 0, at: Size = 0
  while at < factors.size {
    decreases factors.size - at

    // A block's logarithms can't overflow an Int, which fits in a vector's lane.
    end = min(at + (1 << 16), factors.size)
    var block_total = 0, lowest = u32(top_rung)
    for i in at..end {
      block_total += factors[i].log()
      lowest = min(lowest, factors[i].rung)
    }

    if lowest == 0 { return zero }
    total += block_total
    at = end
  }

  from_steps_saturating(total)
}

// Returns the sum to within `sum_error_steps(terms.size)`, or `largest` if it's beyond the range.
//
// Use this and not a running total, whose error grows with every term, and which stops growing once
// it's about 190,000 times the next term. Here terms are added in pairs, and then those sums in
// pairs, so no term goes through more than log2(terms.size) additions, rounded up.
pub fn sum(terms: [LogNum]) -> LogNum {
  decreases terms.size
  claim result == paired_sum(terms)
  claim (result == zero) == terms.all(term => term == zero)

  // If a sum wrapped round, it would be less than one of its terms.
  claim terms.all(term => term <= result)

  proof paired_is_at_least_each(terms)
  proof if terms.all(term => term == zero) { zeros_sum_to_zero(terms) }
  if terms.size <= 2 * scratch_size { return sum_block(terms) }
  half = terms.size / 2
  sum(terms[..half]).add(sum(terms[half..]))
}

// How far `sum` can be from the true sum of this many terms, in steps.
pub fn sum_error_steps(count: Size) -> F64 {
  claim result == 0.625 * F64(rounds_of_pairs(count))

  proof rounds_are_bit_width(count)
  add_error_steps * F64(max(count - 1, 0).bit_width())
}

const scratch_size = 512

// Each pass adds the second half of the terms to the first. If their count is odd, the middle one
// waits for the next pass.
simd fn sum_block(terms: [LogNum]) -> LogNum {
  require terms.size <= 2 * scratch_size
  claim result == folded_sum(terms)

  simd.enable_gathers()
  var sums = [zero; scratch_size], count = terms.size.ceil_div(2)
  sums[..count].copy_from(terms[..count])
  add_to(edit sums[..terms.size - count], terms[count..])
  prove sums[..count] == folded(terms)
  while count > 1 {
    decreases count
    invariant count <= scratch_size, folded_sum(sums[..count]) == folded_sum(terms)
    invariant if count == 0 { sums[0] == zero }

    spec before = sums[..count]
    kept = count.ceil_div(2)
    add_to(edit sums[..kept][..count - kept], sums[kept..count])
    prove sums[..kept] == folded(before)
    count = kept
  }

  sums[0]
}

inline fn add_to(edit totals: [LogNum], terms: [LogNum]) {
  require terms.size == totals.size
  claim every i in 0..totals.size { totals[i] == (old totals)[i].add(terms[i]) }

  for i in 0..totals.size { totals[i] = add_in_lanes(totals[i], terms[i]) }
}

// What `sum` has to answer, one number at a time. proved.stet has its error.
pub spec fn paired_sum(terms: [LogNum]) -> LogNum {
  decreases terms.size

  if terms.size <= 1024 { return folded_sum(terms) }
  paired_sum(terms[..terms.size / 2]).add(paired_sum(terms[terms.size / 2..]))
}

pub spec fn folded_sum(terms: [LogNum]) -> LogNum {
  decreases terms.size

  if terms.size <= 1 { terms.first() else zero } else { folded_sum(folded(terms)) }
}

// The second half of the terms, added to the first.
pub spec fn folded(terms: [LogNum]) -> [LogNum] {
  spec kept = terms.size.ceil_div(2)
  claim result.size == kept
  claim every i in 0..kept {
    result[i] == if i + kept < terms.size { terms[i].add(terms[i + kept]) } else { terms[i] }
  }

  half = terms.size.ceil_div(2)
  range_list(0, half).map(i => (terms.get(i) else zero).add(terms.get(i + half) else zero))
}

// log2(count), rounded up.
pub spec fn rounds_of_pairs(count: Int) -> Int {
  decreases count
  claim result >= 0

  if count <= 1 { 0 } else { 1 + rounds_of_pairs(count.ceil_div(2)) }
}
