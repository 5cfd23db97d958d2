// Arithmetic on whole slices, in vector instructions.

part of lognum

// Sets out[i] to a[i] × b[i].
pub simd fn mul_each(edit out: [LogNum], a: [LogNum], b: [LogNum]) {
  require a.size == out.size, b.size == out.size
  claim every i in 0..out.size { out[i] == a[i].mul(b[i]) }

  for i in 0..out.size { out[i] = a[i].mul(b[i]) }
}

// Sets out[i] to a[i] + b[i].
pub simd fn add_each(edit out: [LogNum], a: [LogNum], b: [LogNum]) {
  require a.size == out.size, b.size == out.size
  claim every i in 0..out.size { out[i] == a[i].add(b[i]) }

  simd.enable_gathers()
  for i in 0..out.size { out[i] = a[i].add(b[i]) }
}

// Adds terms[i] × factor to totals[i], which is the inner loop of a hidden Markov model.
pub simd fn add_scaled(edit totals: [LogNum], terms: [LogNum], factor: LogNum) {
  require terms.size == totals.size
  claim every i in 0..totals.size { totals[i] == (old totals)[i].add(terms[i].mul(factor)) }

  simd.enable_gathers()
  for i in 0..totals.size { totals[i] = totals[i].add(terms[i].mul(factor)) }
}
