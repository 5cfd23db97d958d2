import ./plain

test "a float is stored to within half a step" (bits: u64) {
  x = F64.from_bits(bits).abs()
  if x.is_finite() and x > 0.0 {
    expect (from_f64(x).ln() - x.ln()).abs() <= 0.500_001 * 2.0.ln() / 65_536.0
  }
}

test "powers of two are stored exactly, down to the least subnormal" {
  for n in -1074..=1023 { expect from_f64(1.0.ldexp(n)).steps() == n * 65_536 }
}

test "every number comes back from its logarithm, and from its float if it has one" (bits: u32) {
  x = from_bits(bits)
  expect from_log2(x.log2()) == x and from_ln(x.ln()) == x
  if x.to_f64() is some(float) { expect from_f64(float) == x }
}

test "zero converts both ways" {
  expect from_f64(0.0) == zero and from_f64(-0.0) == zero
  expect from_ln(-F64.infinity()) == zero and from_log2(-F64.infinity()) == zero
  expect zero.to_f64() == 0.0 and zero.ln() == -F64.infinity()
}

test "what isn't a non-negative number is refused" {
  expect from_f64(-1e-300) fails :negative
  expect from_f64(-F64.infinity()) fails :negative
  expect from_f64(F64.infinity()) fails :infinite
  expect from_ln(F64.infinity()) fails :infinite
  expect from_f64(F64.nan()) fails :not_a_number
  expect from_log2(F64.nan()) fails :not_a_number
}

test "any float is refused, or stored, as the plain version does it" (bits: u64) {
  x = each(F64.from_bits(bits), -F64.from_bits(bits), F64.from_bits(bits >> 12), -F64.nan())
  expect outcome(() => from_f64(x)) == outcome(() => plain.from_f64(x))
}

fn outcome(convert: fn() -> LogNum fails InvalidNumber) -> Text {
  converted = convert() catch problem { return "{problem}" }
  "{converted.bits()}"
}

test "a logarithm beyond the range saturates" {
  far = each(32_768.0, 1e30, F64.max_value())
  expect from_log2(far) == largest and from_log2(-far) == smallest
  expect from_ln(far) == largest and from_ln(-far) == smallest
}

test "a number that a float can't hold doesn't become zero or infinity" {
  expect from_log2(-1022.0).to_f64() == F64.smallest_normal()
  expect from_steps(-1022 * 65_536 - 1).to_f64() is none and smallest.to_f64() is none
  expect from_steps(1024 * 65_536 - 1).to_f64() is not none
  expect from_log2(1024.0).to_f64() is none and largest.to_f64() is none
}

test "numbers print with five digits" {
  expect "{zero} {one} {from_f64(0.5)} {from_f64(1234.5)}" == "0 1.0000e0 5.0000e-1 1.2345e3"
  expect "{from_log2(-10_000.0)}" == "5.0124e-3011"
  expect "{smallest} {largest}" == "7.0649e-9865 1.4154e9864"
}

test "any number prints as its first five digits" (x: LogNum) {
  if x.steps() is some(steps) {
    printed = "{x}"
    (digits, rest) = printed.cut('e')
    (mantissa, exponent) = (try digits.to_float(), try (try rest).to_int())
    expect digits.size == 6 and 1.0 <= mantissa < 10.0
    expected = 10.0.pow(F64(steps) / 65_536.0 * 2.0.log10() - F64(exponent))
    expect mantissa.is_near(expected, 0.000_050_001)
    expect x.log10().is_near(F64(steps) / 65_536.0 * 2.0.log10(), 1e-11)
  }
}

// A tenth is stored as 0.09999987, whose digits round up to 10.0000.
test "printing carries into the exponent" {
  expect from_f64(0.1).steps() == -217_706
  expect "{from_steps(-217_706)} {from_steps(-217_707)}" == "1.0000e-1 9.9999e-2"
}

test "a float converts to the plain version's bits" (bits: u64) {
  x = F64.from_bits(bits).abs()
  if x.is_finite() { expect from_f64(x) == plain.from_f64(x) }
}

// An estimate could only round the wrong way near a tie, and this tries every tie in a doubling.
test "floats on both sides of each tie convert to the plain version's bits" {
  set_time_limit(120s)
  exponent = each(-1022, -1, 0, 1023)
  var differences = 0
  for steps in 0..steps_per_doubling {
    for distance in [-0.004, -0.000_2, -1e-9, 0.0, 1e-9, 0.000_2, 0.002, 0.003, 0.004] {
      x = ((F64(steps) + 0.5 + distance) / 65_536.0).exp2().ldexp(exponent)
      differences += Int(from_f64(x) != plain.from_f64(x))
    }
  }

  expect differences == 0
}

test "the table settles nearly every float by itself" {
  floats = List.filled_by(10_000, i => F64(i + 1) / 10_007.0)
  expect floats.count(x => quick_log.steps(x) is none) < 60
}
