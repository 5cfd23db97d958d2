// Times 300 million of each operation, on numbers that stay in cache. It also checks that the built
// vector instructions give the same bits as one number at a time.

import lognum { LogNum }
import random

// An odd size leaves a few numbers over after the last whole vector.
const size = 2003
const rounds = 150_000

data Mismatch { operation: Text }

fn main() {
  var rng = random.new(1)
  a = numbers(edit rng)
  b = numbers(edit rng)
  factor = lognum.from_steps(-300_000)
  var out = copy a

  time("mul_each", () => lognum.mul_each(edit out, a, b))
  verify("mul_each", out, i => a[i].mul(b[i]))

  time("add_each", () => lognum.add_each(edit out, a, b))
  verify("add_each", out, i => a[i].add(b[i]))

  time("add_scaled", () => lognum.add_scaled(edit out, b, factor))
  out.copy_from(a)
  lognum.add_scaled(edit out, b, factor)
  verify("add_scaled", out, i => a[i].add(b[i].mul(factor)))

  // Each of these feeds its answer to the next round, so that the compiler can't skip any.
  time("sum", () => { out[0] = lognum.sum(out) })
  out.fill(factor)
  time("product", () => { out[0] = lognum.product(out) })

  var total = lognum.one
  time("mul then add, each waiting for the last", () => {
    for term in a { total = total.mul(factor).add(term) }
  })

  Console.print("Slices and single numbers agree. The checksum is {out[0].bits() ^ total.bits()}.")
}

// Most are close enough to add through the table, and the rest are zero or anywhere in the range.
fn numbers(edit rng: random.Rng) -> List<LogNum> {
  List.filled_by(size, _ => match rng.below(16) {
    0 => lognum.zero
    1 => lognum.from_steps(rng.between(-lognum.max_steps, lognum.max_steps))
    else => lognum.from_steps(-rng.below(1_200_000))
  })
}

fn time(operation: Str, round: fn()) {
  start = Clock.monotonic()
  for _ in 0..rounds { round() }
  seconds = (Clock.monotonic() - start).float_seconds()
  nanoseconds = seconds * 1e9 / F64(size * rounds)
  Console.print("{seconds.to_fixed(2)} s, {nanoseconds.to_fixed(2)} ns each: {operation}")
}

fn verify(operation: Str, got: [LogNum], expected: fn(Int) -> LogNum) {
  for i, number in got {
    if number != expected(i) { fail Mismatch { operation } }
  }
}
