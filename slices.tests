import random

// Returns numbers that are close enough for their sums to use the table, mixed with zeros and with
// numbers from the ends of the range.
fn mixed_numbers(edit rng: random.Rng, count: Size) -> List<LogNum> {
  List.filled_by(count, _ => match rng.below(8) {
    0 => zero
    1 => from_steps(max_steps - rng.below(100_000))
    2 => from_steps(rng.below(100_000) - max_steps)
    3 => from_steps(rng.between(-max_steps, max_steps))
    else => from_steps(rng.between(-700_000, 700_000))
  })
}

test "slices give the same bits as one number at a time" (seed: u32, count: u8, factor: LogNum) {
  var rng = random.new(seed)
  a = mixed_numbers(edit rng, count)
  b = mixed_numbers(edit rng, count)
  var out = List.filled(count, one)

  mul_each(edit out, a, b)
  expect out == List.filled_by(count, i => a[i].mul(b[i]))

  add_each(edit out, a, b)
  expect out == List.filled_by(count, i => a[i].add(b[i]))

  add_scaled(edit out, b, factor)
  expect out == List.filled_by(count, i => a[i].add(b[i]).add(b[i].mul(factor)))
}
