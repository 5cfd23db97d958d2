// Non-negative numbers from about 1e-9864 to 1e+9864, each stored in 32 bits as a fixed-point
// logarithm.
//
// The positive values form a ladder. Each is one *step* above the last, and a step is a factor of
// 2^(1/65536), or about 1.0000106. A number is stored as its count of steps from one.

pub module

must only panic explicitly

import cpu/simd
import ./gaussian

part convert, slices

pub const steps_per_doubling = 1 << 16
pub const max_steps = (1 << 31) - 1

// How far one addition can be from the true sum, in steps. That's a relative error of 6.7e-6.
pub const add_error_steps = 0.625

// The range is the same on both sides of one, so every positive value has an exact reciprocal.
pub type Steps = Int where -max_steps <= it <= max_steps

// Zero takes the one i32 that the range leaves over. It's the lowest, so numbers compare as their
// logarithms do.
const zero_log = -max_steps - 1

pub type LogNum { log: i32 }

LogNum is Ordered

pub const zero: LogNum = LogNum { log: zero_log }
pub const one: LogNum = LogNum { log: 0 }

// The ends of the positive range, where results saturate.
pub const smallest: LogNum = LogNum { log: -max_steps }
pub const largest: LogNum = LogNum { log: max_steps }

pub data DivisionByZero {}

DivisionByZero is Shown {
  fn text(self) -> Text { "can't divide by zero" }
}

// Returns exactly 2^(steps / 65536).
pub fn from_steps(steps: Steps) -> LogNum {
  claim result.steps() == steps

  LogNum { log: i32(steps) }
}

// Returns the exact logarithm, in steps, or none for zero.
pub fn LogNum.steps(self) -> Steps? {
  claim (result is none) == (self == zero)

  if @is_zero() { none } else { Int(@log) }
}

// Returns the number as it's stored, for saving. Every u32 is a number, and `from_bits` reads it.
pub fn LogNum.bits(self) -> u32 {
  claim from_bits(result) == self

  u32.wrap(@log)
}

pub fn from_bits(bits: u32) -> LogNum { LogNum { log: i32.wrap(bits) } }

pub fn LogNum.is_zero(self) -> Bool {
  claim result == (self == zero)

  @log == zero_log
}

// Whether this is `smallest` or `largest`, as every result that left the range is. Later
// operations treat those as ordinary values, so ask before you scale one back toward one.
pub fn LogNum.is_saturated(self) -> Bool {
  claim result == (self == smallest or self == largest)

  @log == -max_steps or @log == max_steps
}

// Returns the exact product, or the nearer end of the range if it's beyond that.
pub inline fn LogNum.mul(self, other: LogNum) -> LogNum {
  claim if @steps() is some(a) and other.steps() is some(b) {
    result.steps() is some(steps) and steps == saturated(a + b)
  } else {
    result == zero
  }

  // Limiting one operand, and not the sum, keeps all of this in 32-bit vector lanes.
  room_above = max_steps - max(@log, 0)
  room_below = -max_steps - min(@log, 0)
  log = @log + max(min(other.log, room_above), room_below)
  LogNum { log: if min(@log, other.log) == zero_log { zero_log } else { log } }
}

// Returns the exact quotient, or the nearer end of the range if it's beyond that.
pub fn LogNum.div(self, divisor: LogNum) -> LogNum fails DivisionByZero {
  claim fails == (divisor == zero)
  claim if succeeds {
    if @steps() is some(a) and divisor.steps() is some(b) {
      result.steps() is some(steps) and steps == saturated(a - b)
    } else {
      result == zero
    }
  }

  if divisor.is_zero() { fail DivisionByZero {} }
  @mul(LogNum { log: -divisor.log })
}

// Returns the sum to within `add_error_steps`, or `largest` if it's beyond the range.
pub inline fn LogNum.add(self, other: LogNum) -> LogNum {
  // The correction depends on the gap alone, so a test of every gap covers every pair of numbers.
  claim if @steps() is some(a) and other.steps() is some(b) {
    result.steps() is some(steps)
      and steps == saturated(max(a, b) + gaussian.correction(u32((a - b).abs())))
  } else {
    result == if self == zero { other } else { self }
  }

  high = max(@log, other.log)
  low = min(@log, other.log)

  // The gap can be too wide for an i32, but it always fits a u32.
  correction = gaussian.correction(u32.wrap(high -% low))
  rise = if low == zero_log { 0 } else { correction }
  LogNum { log: min(high, max_steps - rise) + rise }
}

// The logarithm that's stored for a result whose exact logarithm is `steps`.
pub spec fn saturated(steps: Int) -> Int {
  if steps > max_steps { max_steps } else if steps < -max_steps { -max_steps } else { steps }
}
