// Times `least_trusted` on a long track, and fails if a long pattern makes it far slower than a
// short one.

import lognum

const track_size = 2_000_000

// A pattern as long as the track takes about twice as long, so this leaves room for a busy machine.
const most_times_short = 30

fn main() -> u8 {
  var code = u8(0)
  for chance in [0.5, 0.995, 3.6] {
    (short, long) = (best_time(chance, 10), best_time(chance, track_size))
    Console.print("{short} for a short pattern and {long} for a long one: a match at {chance}")
    if long > short * most_times_short {
      Log.line("a long pattern is too slow, with a match at {chance}")
      code = 1
    }
  }

  code
}

fn best_time(chance: F64, pattern_size: Size) -> Duration {
  (track, pattern) = (List.filled(track_size, u8(0)), List.filled(pattern_size, u8(0)))
  (matched, skipped) = (lognum.from_f64(chance), lognum.from_f64(0.01))
  var best: Duration = 1h
  for _ in 0..5 {
    start = Clock.monotonic()
    limit = lognum.least_trusted(track, pattern, [[matched]], [skipped])
    best = min(best, Clock.monotonic() - start)
    if limit is none and pattern_size < track_size { panic("a short pattern has a limit") }
  }

  best
}
