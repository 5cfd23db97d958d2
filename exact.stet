// Exact arithmetic, which the claims about errors compare with. Only proofs use this file.
//
// A proof has no real numbers, so each number stands for a vast integer, its *worth*. All worths
// have the same scale, so they can be added and compared with no rounding at all.

import ./lognum { LogNum }

// Logarithms here are in eighths of a step, so that the error of one addition, 0.625, is 5.
pub const error_per_add = 5
pub const doubling = 8 * 65_536

// fall / unit is 2^(-1/524288) to 18 digits. proved.stet checks that a doubling of them makes 2.
pub const unit = 1 << 62
pub const fall = 4_611_679_921_444_339_948

// No logarithm in a proof gets this far from 0, even that of a product along the longest track.
pub const horizon = 1 << 100

// Each eighth of a step multiplies a worth by exactly unit / fall.
pub spec fn worth(eighths: Int) -> Int {
  opaque

  claim result >= 1

  Int(unit).power(horizon + eighths) * Int(fall).power(horizon - eighths)
}

// The worth of x, once it's multiplied by this many eighths of a step.
pub spec fn shifted(x: LogNum, eighths: Int) -> Int {
  if x.steps() is some(steps) { worth(8 * steps + eighths) } else { 0 }
}

// The exact sum of the terms, shifted in the same way.
pub spec fn total(terms: [LogNum], eighths: Int) -> Int {
  terms.sum(term => shifted(term, eighths))
}
