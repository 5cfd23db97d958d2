// Conversions to and from floats, and printing.

part of lognum

const ln_2 = 0.693_147_180_559_945_3
const log10_2 = 0.301_029_995_663_981_2

// The logarithms of `largest`, and the steps in a factor of e. The claims have these written out,
// so that they don't share the code's constants.
const top_log2 = 32_767.999_985
const top_ln = 22_713.046_802
const steps_in_e = 94_548.462_199_699_1

pub type InvalidNumber = negative | infinite | not_a_number

InvalidNumber is Shown {
  fn text(self) -> Text {
    match self {
      :negative => "a negative number has no logarithm"
      :infinite => "infinity can't be stored"
      :not_a_number => "NaN can't be stored"
    }
  }
}

// Returns the number that's nearest to x, or either neighbor if it's all but a tie. Every finite
// F64 that isn't negative is in range.
pub inline fn from_f64(x: F64) -> LogNum fails InvalidNumber {
  claim if x.is_nan() {
    fails :not_a_number
  } else if x < 0.0 {
    fails :negative
  } else if x == F64.infinity() {
    fails :infinite
  } else {
    succeeds and (result == zero) == (x == 0.0)
  }

  claim if quick_log.steps(x) is some(steps) { succeeds and result.steps() == steps }

  if quick_log.steps(x) is some(steps) { return from_steps(steps) }
  if x.is_nan() { fail :not_a_number }
  if x < 0.0 { fail :negative }
  if x == F64.infinity() { fail :infinite }
  if x == 0.0 { zero } else { nearest(x.log2() * F64(steps_per_doubling)) }
}

// Returns the number that's nearest to 2^exponent, or the nearer end of the range if it's beyond
// that. Minus infinity gives zero.
pub fn from_log2(exponent: F64) -> LogNum fails InvalidNumber {
  claim if exponent.is_nan() {
    fails :not_a_number
  } else if exponent == F64.infinity() {
    fails :infinite
  } else {
    succeeds and (result == zero) == (exponent == -F64.infinity())
  }

  claim if succeeds and exponent > top_log2 { result == largest }
  claim if succeeds and exponent < -top_log2 and exponent.is_finite() { result == smallest }
  claim if succeeds and exponent.abs() <= top_log2 {
    (F64(result.log()) - exponent * 65_536.0).abs() <= 0.500_01
  }

  from_log(exponent, F64(steps_per_doubling))
}

// The same for e^exponent, which suits a log-likelihood from elsewhere.
pub fn from_ln(exponent: F64) -> LogNum fails InvalidNumber {
  claim if exponent.is_nan() {
    fails :not_a_number
  } else if exponent == F64.infinity() {
    fails :infinite
  } else {
    succeeds and (result == zero) == (exponent == -F64.infinity())
  }

  claim if succeeds and exponent > top_ln { result == largest }
  claim if succeeds and exponent < -top_ln and exponent.is_finite() { result == smallest }
  claim if succeeds and exponent.abs() <= top_ln {
    (F64(result.log()) - exponent * steps_in_e).abs() <= 0.500_01
  }

  from_log(exponent, F64(steps_per_doubling) / ln_2)
}

fn from_log(exponent: F64, steps_per_unit: F64) -> LogNum fails InvalidNumber {
  if exponent.is_nan() { fail :not_a_number }
  if exponent == F64.infinity() { fail :infinite }
  if exponent == -F64.infinity() { return zero }
  nearest(exponent * steps_per_unit)
}

fn nearest(steps: F64) -> LogNum {
  from_steps(steps.round().to_int_clamped(-max_steps, max_steps))
}

// Returns none if the number is too large or too small for an F64 to hold at full precision, so
// that a tiny likelihood isn't mistaken for zero.
pub fn LogNum.to_f64(self) -> F64? {
  claim if self != zero and result is some(x) { x.is_finite() and x >= F64.smallest_normal() }
  claim if self == zero { result is not none }

  x = @log2().exp2()
  if @is_zero() or F64.smallest_normal() <= x <= F64.max_value() { x } else { none }
}

// This is exact. Like `ln` and `log10`, it returns minus infinity for zero.
pub fn LogNum.log2(self) -> F64 {
  claim (result == -F64.infinity()) == (self == zero)

  if @is_zero() { -F64.infinity() } else { F64(@log()) / F64(steps_per_doubling) }
}

pub fn LogNum.ln(self) -> F64 { @log2() * ln_2 }

pub fn LogNum.log10(self) -> F64 { @log2() * log10_2 }

// Prints five significant digits, which is what a step's size supports, as in 3.1416e-2000.
LogNum is Shown {
  fn text(self) -> Text {
    if @is_zero() { return "0" }

    exponent = @log10().floor()
    digits = 10.0.pow(@log10() - exponent).to_fixed(4)
    if digits == "10.0000" { "1.0000e{exponent + 1.0}" } else { "{digits}e{exponent}" }
  }
}
