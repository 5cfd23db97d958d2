// Asks all three questions of a million items, with a row of chances for every byte, though the
// track uses only four. It fails if that takes too much memory, or if the other rows change an
// answer.

import lognum { LogNum, Shares, Way }
import random
import tasks
import ./tables

const pattern_size = 1_000_000
const ending = pattern_size + 49
const memory_limit = 100_000_000

data Answers { likelihoods: List<LogNum>, way: Way?, shares: Shares }

fn main() {
  tasks.isolated(limits: tasks.Limits { memory: memory_limit }, () => {
    expected = ask_all([0, 1, 2, 3], row_count: 4)
    if ask_all([0, 1, 2, 3], row_count: 256) != expected
        or ask_all("ACGT", row_count: 256) != expected {
      panic("unused rows changed an answer")
    }
  })
}

fn ask_all(symbols: [u8], row_count: Size) -> Answers {
  var rng = random.new(1)
  items = List.filled_by(pattern_size + 100, _ => u8(rng.below(4)))
  (track, pattern) = (items.map(item => symbols[item]), items[50..ending + 1])
  matched =
    tables.pairing(symbols, row_count, same: lognum.from_f64(0.99), other: lognum.from_f64(0.003))

  // A chance of zero makes `slide` go by symbols, and not in strips.
  skip = lognum.from_log2(-7.0)
  skipped = List.filled_by(row_count, symbol => if symbol == 255 { lognum.zero } else { skip })
  Answers {
    likelihoods: lognum.slide(track, pattern, matched, skipped),
    way: lognum.likeliest_way(track, pattern, matched, skipped, ending),
    shares: lognum.shares(track, pattern, matched, skipped, ending),
  }
}
