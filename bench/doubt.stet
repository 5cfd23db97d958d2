// Times `doubt` on long lists, and checks its answers. It fails if a million likelihoods take a
// second, or if a longer list is slower than that in proportion.

import lognum { LogNum }
import random

const million = 1_000_000

fn main() {
  faint = lognum.from_log2(-5000.0)
  check("a million faint likelihoods", List.filled(million, faint))
  check("twenty million of them", List.filled(20 * million, faint))

  var rng = random.new(1)
  odds = List.filled_by(million, _ => lognum.from_steps(lognum.max_steps - rng.below(1_500_000)))
  check("a million odds, whose total is beyond the range", odds)
}

// Asks about the middle quarter of the list.
fn check(name: Str, likelihoods: [LogNum]) {
  (place, margin) = (likelihoods.size / 2, likelihoods.size / 8)
  start = Clock.monotonic()
  doubt = lognum.doubt(likelihoods, place, margin) else panic("no likelihood is zero")
  time = Clock.monotonic() - start
  Console.print("{time} for a doubt of {doubt}: {name}")
  if time >= 1s * (likelihoods.size / million) { panic("that's too slow") }

  var within = 0.0, total = 0.0
  for at, likelihood in likelihoods {
    scaled = (likelihood.log2() - likelihoods[0].log2()).exp2()
    total += scaled
    if (at - place).abs() <= margin { within += scaled }
  }

  if not doubt.log2().exp2().is_near(1.0 - within / total, 0.001) { panic("the doubt is wrong") }
}
