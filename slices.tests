import math
import random
import ./helpers { panics }
import ./plain

// Returns numbers that are close enough for their sums to use the table, mixed with zeros and with
// numbers from the ends of the range.
fn mixed_numbers(edit rng: random.Rng, count: Size) -> List<LogNum> {
  List.filled_by(count, _ => match rng.below(8) {
    0 => zero
    1 => from_steps(max_steps - rng.below(100_000))
    2 => from_steps(rng.below(100_000) - max_steps)
    3 => from_steps(rng.between(-max_steps, max_steps))
    else => from_steps(rng.between(-700_000, 700_000))
  })
}

test "slices give the same bits as one number at a time" (seed: u32, count: u8, factor: LogNum) {
  var rng = random.new(seed)
  a = mixed_numbers(edit rng, count)
  b = mixed_numbers(edit rng, count)
  var out = List.filled(count, one)

  mul_each(edit out, a, b)
  expect out == List.filled_by(count, i => a[i].mul(b[i]))

  add_each(edit out, a, b)
  expect out == List.filled_by(count, i => a[i].add(b[i]))

  add_scaled(edit out, b, factor)
  expect out == List.filled_by(count, i => a[i].add(b[i]).add(b[i].mul(factor)))
}

test "slices of different sizes panic, and aren't cut to fit" {
  (call, size) = (each(0..5), each(1, 3))
  expect panics(() => {
    var out = [one, one]
    other = List.filled(size, one)
    match call {
      0 => mul_each(edit out, other, [one, one])
      1 => mul_each(edit out, [one, one], other)
      2 => add_each(edit out, other, [one, one])
      3 => add_each(edit out, [one, one], other)
      else => add_scaled(edit out, other, one)
    }
  })
}

test "a product is exact even if a part of it is out of range" {
  expect product([]) == one
  expect product([smallest, smallest, from_steps(7), largest, largest]).steps() == 7
  expect product([smallest, smallest]) == smallest and product([largest, largest]) == largest
  expect product([largest, zero, largest]) == zero
}

test "a product of several blocks counts every factor" {
  var factors = List.filled(200_000, from_steps(-10_000))
  expect product(factors).steps() == -2_000_000_000
  factors[199_999] = zero
  expect product(factors) == zero
}

// Returns the true sum's logarithm in steps, by scaling the terms into an F64's range.
fn slow_sum(terms: [LogNum]) -> F64? {
  logs = terms.filter_map(term => term.steps())
  top = try logs.max()
  scaled = math.exact_sum(logs.map(log => (F64(log - top) / 65_536.0).exp2()))
  min(F64(top) + scaled.log2() * 65_536.0, F64(max_steps))
}

fn is_sum_within_error(terms: [LogNum]) -> Bool {
  expected = slow_sum(terms) else return sum(terms) == zero
  sum(terms).steps() is some(got) and (F64(got) - expected).abs() <= sum_error_steps(terms.size)
}

test "the stated error grows with the logarithm of the count" {
  counts: List<Size> = [0, 1, 2, 3, 1024, 1025, 1_000_000]
  expect counts.map(count => sum_error_steps(count)) == [0.0, 0.0, 0.625, 1.25, 6.25, 6.875, 12.5]
}

test "a sum of any numbers is within the stated error" (terms: List<LogNum>) {
  expect is_sum_within_error(terms)
}

test "a sum of many close numbers is within the stated error" (seed: u32, count: u16, spread: u8) {
  var rng = random.new(seed)
  top = rng.between(-2_000_000_000, max_steps)
  terms = List.filled_by(count % 5000, _ => from_steps(top - rng.below(1 + 8000 * Int(spread))))
  expect is_sum_within_error(terms)
}

// The proof is about exact.stet's arithmetic, so this compares a large sum with floats as well.
test "a sum of half a million unequal numbers is within the stated error" {
  set_time_limit(120s)
  var rng = random.new(1)
  spread = each(1000, 1_500_000)
  expect is_sum_within_error(List.filled_by(524_289, _ => from_steps(-rng.below(spread))))
}

test "a sum of many terms stops at the top of the range" {
  expect sum(List.filled(each(2, 3, 1024, 5000), from_steps(max_steps - 1000))) == largest
}

test "a sum counts each term once, wherever it is" {
  count = each(1, 2, 3, 7, 33, 1023, 1024, 1025, 2051)
  var terms = List.filled(count, zero)
  expect sum(terms) == zero
  for i in 0..count {
    terms[i] = smallest
    expect sum(terms) == smallest
    terms[i] = zero
  }
}

test "a million small terms aren't lost, as they are from a running total" {
  terms = List.filled(1 << 20, one)
  expect sum(terms).log2() == 20.0

  var running = zero
  for term in terms { running = running.add(term) }
  expect running.log2() < 18.0
}

test "a sum has the plain version's bits" (seed: u32, count: u16, is_mixed: Bool) {
  var rng = random.new(seed)
  terms = if is_mixed {
    mixed_numbers(edit rng, count % 40)
  } else {
    List.filled_by(count % 2500, _ => from_steps(-rng.below(1_500_000)))
  }

  expect sum(terms) == plain.sum(terms)
}
