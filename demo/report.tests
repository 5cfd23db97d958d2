import random
import ../plain { log2_sum }

// Draws true likelihoods around the bottom of the range, and then raises each untrusted one by any
// amount that `slide` might have.
test "a printed doubt is the true one, or a bound that's above it" (
  seed: u32,
  size: u8,
  margin: u8,
) {
  var rng = random.new(seed)
  (bottom, limit) = (lognum.smallest.log2(), lognum.smallest.log2() + 40.0)
  var truths = List.filled_by(1 + size % 20, _ => limit + 20.0 - 200.0 * rng.float())
  first = rng.below(truths.size)
  truths[first] = bottom + 128.0 + 500.0 * rng.float()

  var by_year = List<lognum.LogNum>(), outside = -F64.infinity(), total = -F64.infinity()
  for year, truth in truths {
    by_year.push(lognum.from_log2(max(truth, bottom + 39.99 * rng.float())))
    total = log2_sum(total, truth)
    if (year - first).abs() > margin % 8 { outside = log2_sum(outside, truth) }
  }

  exponent = (outside - total) * 2.0.log10()
  printed = describe_doubt(dating.doubt_of(by_year, first, margin % 8))
  if printed.strip_prefix("<1e")?.to_float() is some(bound) {
    expect -F64.infinity() < exponent < bound + 0.0001
  } else if printed.strip_prefix("1e")?.to_float() is some(value) {
    // It's rounded to a power of ten, and a hundredth of it may be untrusted.
    expect value.is_near(exponent, 0.505)
  } else {
    expect printed == "0" and exponent == -F64.infinity()
  }
}

test "a probability too small for a float is still shown" {
  expect describe(lognum.from_log2(-1.0)) == "50.00%"
  expect describe(lognum.from_log2(-5000.0)) == "1e-1505"
}
