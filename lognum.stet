// Non-negative numbers from about 1e-9864 to 1e+9864, each stored in 32 bits as a fixed-point
// logarithm.
//
// The positive values form a ladder. Each is one *step* above the last, and a step is a factor of
// 2^(1/65536), or about 1.0000106. A number is stored as its count of steps from one.

pub module

must only panic explicitly

import cpu/simd
import cpu/simd512
import ./gaussian { last_gap }
import ./quick_log

part convert
part doubt
part lanes
part likeliest
part matching
part shares
part slices
part slide
part strips
part trellis
part trust
part wide
part proofs/later_symbols
part proofs/pairs
part proofs/strips

pub const steps_per_doubling = 1 << 16
pub const max_steps = (1 << 31) - 1

// How far one addition can be from the true sum, in steps. That's a relative error of 6.7e-6.
pub const add_error_steps = 0.625

// The range is the same on both sides of one, so every positive value has an exact reciprocal.
pub type Steps = Int where -max_steps <= it <= max_steps

// A number is held as its rung on the ladder, with zero at 0, so numbers compare as their rungs
// do. Rungs are unsigned because a signed i32 is widened after each operation, which a chain waits
// for.
pub type LogNum { rung: u32 }

LogNum is Ordered

const one_rung = max_steps + 1
const top_rung = one_rung + max_steps

pub const zero: LogNum = LogNum { rung: 0 }
pub const one: LogNum = LogNum { rung: one_rung }

// The ends of the positive range, where results saturate.
pub const smallest: LogNum = LogNum { rung: 1 }
pub const largest: LogNum = LogNum { rung: top_rung }

pub data DivisionByZero {}

DivisionByZero is Shown {
  fn text(self) -> Text { "can't divide by zero" }
}

// Returns exactly 2^(steps / 65536).
pub fn from_steps(steps: Steps) -> LogNum {
  claim result.steps() == steps

  LogNum { rung: u32(one_rung + steps) }
}

// The same, or the nearer end of the range if it's beyond that.
inline fn from_steps_saturating(steps: i128) -> LogNum {
  from_steps(Int(max(min(steps, max_steps), -max_steps)))
}

// Returns the exact logarithm, in steps, or none for zero.
pub fn LogNum.steps(self) -> Steps? {
  claim (result is none) == (self == zero)

  if @is_zero() { none } else { @log() }
}

// The same, but zero gives one step less than `smallest` does.
inline fn LogNum.log(self) -> Int { Int(@rung) - one_rung }

// Returns the number as it's stored, for saving. Every u32 is a number, and `from_bits` reads it.
pub fn LogNum.bits(self) -> u32 {
  claim from_bits(result) == self
  claim result == if @steps() is some(steps) { u32.wrap(steps) } else { 0x8000_0000 }

  @rung ^ one_rung
}

pub fn from_bits(bits: u32) -> LogNum { LogNum { rung: bits ^ one_rung } }

pub fn LogNum.is_zero(self) -> Bool {
  claim result == (self == zero)

  @rung == 0
}

// Whether this is `smallest` or `largest`, as every result that left the range is. Later
// operations treat those as ordinary values, so ask before you scale one back toward one.
pub fn LogNum.is_saturated(self) -> Bool {
  claim result == (self == smallest or self == largest)

  @rung == 1 or @rung == top_rung
}

// Returns the exact product, or the nearer end of the range if it's beyond that.
pub inline fn LogNum.mul(self, other: LogNum) -> LogNum {
  claim if @steps() is some(a) and other.steps() is some(b) {
    result.steps() is some(steps) and steps == saturated(a + b)
  } else {
    result == zero
  }

  // The rare cases are behind branches, so a chain of products waits only for the addition.
  rung = Int(@rung) + other.log()
  if @is_zero() { return self }
  if other.is_zero() { return other }
  if 1 <= rung <= top_rung { return LogNum { rung: u32(rung) } }
  if rung < 1 { smallest } else { largest }
}

// Returns the exact quotient, or the nearer end of the range if it's beyond that.
pub fn LogNum.div(self, divisor: LogNum) -> LogNum fails DivisionByZero {
  claim fails == (divisor == zero)
  claim if succeeds {
    if @steps() is some(a) and divisor.steps() is some(b) {
      result.steps() is some(steps) and steps == saturated(a - b)
    } else {
      result == zero
    }
  }

  if divisor.is_zero() { fail DivisionByZero {} }
  @mul(from_steps(-divisor.log()))
}

// Returns the sum to within `add_error_steps`, or `largest` if it's beyond the range.
pub inline fn LogNum.add(self, other: LogNum) -> LogNum {
  // The correction depends on the gap alone, so proved.stet gets its error by trying every gap.
  claim if @steps() is some(a) and other.steps() is some(b) {
    result.steps() is some(steps)
      and steps == saturated(max(a, b) + gaussian.correction(u32((a - b).abs())))
  } else {
    result == if self == zero { other } else { self }
  }

  lead = Int(@rung) - other.rung
  if lead <= -last_gap or lead >= last_gap { return max(self, other) }

  // Only near the ends of the range can one of two close terms be zero, or their sum saturate.
  if other.rung <= last_gap or other.rung > top_rung - 2 * last_gap {
    return add_in_lanes(self, other)
  }

  LogNum { rung: u32(gaussian.raised(other.rung, lead)) }
}

// The logarithm that's stored for a result whose exact logarithm is `steps`.
pub spec fn saturated(steps: Int) -> Int {
  if steps > max_steps { max_steps } else if steps < -max_steps { -max_steps } else { steps }
}
