// Times `slide` on each shape of input with each kind of chance, and fails if one is out of all
// proportion to the states that can reach an answer.

import lognum { LogNum }
import random
import ./tables

data Shape { track_size: Size, pattern_size: Size, symbol_count: Size }

// The first of these, with ordinary chances, sets the pace for the rest.
const shapes: List<Shape> = [
  Shape { track_size: 20_000, pattern_size: 1000, symbol_count: 4 },
  Shape { track_size: 20_000, pattern_size: 1000, symbol_count: 256 },
  Shape { track_size: 200_000, pattern_size: 2, symbol_count: 4 },
  Shape { track_size: 8000, pattern_size: 4000, symbol_count: 4 },
  Shape { track_size: 50_100, pattern_size: 50_000, symbol_count: 4 },
  Shape { track_size: 50_000, pattern_size: 50_000, symbol_count: 256 },
]

// The logarithms, to base 2, of the chances of a mismatch and of a skip.
table Chances | mismatch: F64   | skip: F64 {
  ordinary    | -2.0            | -7.0
  no_mismatch | -F64.infinity() | -7.0
  no_skip     | -2.0            | -F64.infinity()
  tiny        | -100.0          | -100.0
  huge        | 100.0           | -7.0
  saturating  | -64.0           | -64.0
}

// The slowest take about five times the pace, so this leaves room for a busy machine.
const most_times_pace = 30.0

fn main() -> u8 {
  pace = nanoseconds_per_state(shapes[0], :ordinary)
  var code = u8(0)
  for shape in shapes {
    for chances in Chances.all {
      time = nanoseconds_per_state(shape, chances)
      line = "{time.to_fixed(2)} ns a state: {chances.name}, {shape}"
      Console.print(line)
      if time > most_times_pace * pace {
        Log.line("too slow, at {line}")
        code = 1
      }
    }
  }

  code
}

// Takes the best of three runs.
fn nanoseconds_per_state(shape: Shape, chances: Chances) -> F64 {
  var rng = random.new(1)
  count = shape.symbol_count
  track = List.filled_by(shape.track_size, _ => u8(rng.below(count)))
  pattern = List.filled_by(shape.pattern_size, _ => u8(rng.below(count)))
  matched =
    tables.diagonal(count, same: lognum.from_f64(0.9), other: lognum.from_log2(chances.mismatch))
  skipped = List.filled(count, lognum.from_log2(chances.skip))

  var best: Duration = 1h
  for _ in 0..3 {
    start = Clock.monotonic()
    ends = lognum.slide(track, pattern, matched, skipped)
    best = min(best, Clock.monotonic() - start)
    if ends.size != track.size { panic("each symbol has an answer") }
  }

  // An item can only match where the items before and after it fit. The constants allow for what
  // each symbol and each item cost by themselves.
  states = (pattern.size + 64) * (track.size - pattern.size + 512)
  best.float_seconds() * 1e9 / F64(states)
}
