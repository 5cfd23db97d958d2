// Times a caller's own program, which converts ten million probabilities, multiplies and sums them
// in slices, and then works through 300 million products and sums one number at a time.

import lognum { LogNum }
import random

const slice_size = 1000
const slice_count = 10_000
const chain_rounds = 150_000

fn main() {
  var rng = random.new(1)
  var chances = List.filled(slice_size, lognum.one), weighted = copy chances
  var weights = copy chances
  for edit weight in weights { weight = lognum.from_f64(rng.float()) }

  var start = Clock.monotonic(), checksum = u32(0)
  for _ in 0..slice_count {
    for edit chance in chances { chance = lognum.from_f64(rng.float()) }
    lognum.mul_each(edit weighted, chances, weights)
    checksum = checksum *% 31 +% lognum.product(chances).bits() +% lognum.sum(weighted).bits()
  }

  report("converting, multiplying and summing", start, checksum)

  start = Clock.monotonic()
  total = chain(chances, weights)
  report("one number at a time", start, total.bits())
}

// The total stays near its terms, so every sum needs the table, and either side may be the larger.
fn chain(terms: [LogNum], factors: [LogNum]) -> LogNum {
  require factors.size == terms.size

  var total = lognum.one
  for _ in 0..chain_rounds {
    for i, term in terms { total = total.mul(factors[i]).add(term) }
  }

  total
}

fn report(work: Str, start: MonotonicTime, checksum: u32) {
  seconds = (Clock.monotonic() - start).float_seconds()
  Console.print("{seconds.to_fixed(3)} s, checksum {checksum}: {work}")
}
