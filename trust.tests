import ./plain

// Checks all that `least_trusted` promises, and returns how many likelihoods it vouches for.
fn count_trusted(track: [u8], pattern: [u8], matched: [List<LogNum>], skipped: [LogNum]) -> Int {
  ends = slide(track, pattern, matched, skipped)
  least = least_trusted(track, pattern, matched, skipped)
  var count = 0
  for at, expected in plain.slide_in_floats(track, pattern, matched, skipped) {
    expect (ends[at] == zero) == (expected == -F64.infinity())
    if least is some(floor) and ends[at] != zero {
      (excess, error) = (ends[at].log2() * 65_536.0 - expected, 0.625 * F64(at + 1))
      expect excess >= -error
      expect ends[at] < floor or excess <= error
      count += Int(ends[at] >= floor)
    }
  }

  count
}

test "a likelihood that saturated and then rose again isn't trusted" {
  set_time_limit(120s)
  (track, pattern) = (List.filled(1000, u8(0)), List.filled(900, u8(0)) + List.filled(30, u8(1)))
  matched: List<List<LogNum>> = [[from_f64(1e-12), from_f64(0.9)]]
  skipped = [from_f64(0.1)]

  // It's truly about 1e-10762.
  last = slide(track, pattern, matched, skipped)[999]
  expect "{last}" == "6.1187e-9864" and not last.is_saturated()
  expect least_trusted(track, pattern, matched, skipped) is some(least) and last < least
  expect count_trusted(track, pattern, matched, skipped) == 0

  // With a hundred fewer unlikely items, every likelihood that isn't zero is in range.
  expect count_trusted(track, pattern[100..], matched, skipped) == 171
}

test "a saturated likelihood that's lifted back to the middle of the range isn't trusted" {
  matched: List<List<LogNum>> = [[smallest, from_log2(16_000.0)], [zero, from_log2(16_000.0)]]
  ends = slide([0, 0, 1], [0, 0, 1], matched, [zero, zero])
  expect ends[2] == smallest.mul(from_log2(16_000.0))
  expect count_trusted([0, 0, 1], [0, 0, 1], matched, [zero, zero]) == 0
}

test "nothing is trusted if a likelihood could have stopped at the top and fallen again" {
  matched: List<List<LogNum>> = [[from_log2(20_000.0), from_log2(-20_000.0)]]

  // It's truly 2^20000.
  last = slide([0, 0, 0], [0, 0, 1], matched, [zero])[2]
  expect last.log2().is_near(12_768.0, 0.001) and not last.is_saturated()
  expect least_trusted([0, 0, 0], [0, 0, 1], matched, [zero]) is none
}

test "only the chances that the track and the pattern use raise the limit" {
  matched: List<List<LogNum>> = [[from_f64(0.5), largest], [from_log2(10.0), zero]]
  skipped = [from_f64(0.25), zero]
  expect least_trusted([0, 0, 0], [0], matched, skipped) == smallest.mul(from_log2(40.0))
  expect least_trusted([], [1], matched, skipped) == smallest.mul(from_log2(40.0))
  expect least_trusted([1, 1, 0], [0, 0], matched, skipped)
    == smallest.mul(from_steps(60 * 65_536 + 6))

  // One item gives the lower bound, of 2^10 / (1 − 0.25), whatever an unused symbol's chances are.
  least = least_trusted([1, 1, 0], [0], matched, skipped) else panic("there's a limit")
  room = (F64(-rise_slack) / 65_536.0).exp2() - 0.25
  expect least.div(smallest).log2().is_near(50.0 - room.log2(), 0.00002)
  expect least_trusted([1, 1, 0], [0], matched + [[largest, largest]], skipped + [largest]) == least
}

// Chances of up to 2^±8192 reach both ends of the range within a few symbols.
test "a trusted likelihood is within the stated error" (
  track: List<Bool>,
  pattern: List<Bool>,
  logs: [i8; 6],
  scale: u8,
) {
  table =
    logs.map(log => if log % 7 == 6 { zero } else { from_steps((Int(log) - 100) << (scale % 22)) })
  (symbols, items) = (track.map(bit => u8(bit)), pattern.map(bit => u8(bit)) + [u8(1)])
  _ = count_trusted(symbols, items, [copy table[..2], copy table[2..4]], table[4..])
}

// README.md warns of this case.
test "where skips cost nothing, a trusted likelihood stalls as a running total does" {
  set_time_limit(120s)
  track = List.filled(1_000_000, u8(0))
  matched: List<List<LogNum>> = [[from_f64(1e-6)]]
  ends = slide(track, [0, 0], matched, [one])

  // These are truly 1e-7 and 1e-6, to five digits.
  expect "{ends[100_000]} {ends[999_999]}" == "9.5587e-8 2.0105e-7"
  expect least_trusted(track, [0, 0], matched, [one]) is some(least) and least <= ends[999_999]
}

test "odds are trusted on a long track" {
  set_time_limit(120s)
  (track, pattern) = (zeros(20_000), zeros(10))
  matched: List<List<LogNum>> = [[from_f64(3.6)]]
  skipped = [from_f64(0.01)]
  ends = slide(track, pattern, matched, skipped)
  expect ends[..9].all(end => end == zero)
  expect ends[9..].all(end => 18.0 < end.log2() < 19.0)
  expect least_trusted(track, pattern, matched, skipped) is some(least)
    and least.log2() <= -32_701.0
  expect count_trusted(track, pattern, matched, skipped) == 19_991
}

test "odds that depend on the symbol and the item are trusted on a long track" {
  set_time_limit(120s)
  track = List.filled_by(20_000, at => u8(at % 4))
  pattern = track[..50]
  var matched = List.filled(4, List.filled(4, from_f64(0.13)))
  for symbol, edit by_item in matched { by_item[symbol] = from_f64(3.6) }
  skipped = List.filled(4, from_f64(0.01))
  expect slide(track, pattern, matched, skipped).all(end => end == zero or 67.0 < end.log2() < 93.0)
  expect least_trusted(track, pattern, matched, skipped) is some(least)
    and least.log2() <= -32_626.0
  expect count_trusted(track, pattern, matched, skipped) == 19_951
}

test "a match and a skip that only pass one together are trusted on a long track" {
  set_time_limit(120s)
  (track, pattern) = (zeros(100_000), zeros(10))
  matched: List<List<LogNum>> = [[from_f64(0.9)]]
  skipped = [from_f64(0.5)]
  expect slide(track, pattern, matched, skipped)[99_999].log2().exp2().is_near(178.5, 0.05)
  expect least_trusted(track, pattern, matched, skipped) is some(least)
    and least.log2() <= -32_711.0
  expect count_trusted(track, pattern, matched, skipped) == 99_991
}

test "a likelihood that odds lifted from the bottom is under the limit on a long track" {
  set_time_limit(120s)
  (track, pattern) = (zeros(5000), zeros(40) + List.filled(20, u8(1)))
  matched: List<List<LogNum>> = [[from_log2(-1000.0), from_log2(100.0)]]
  skipped = [from_f64(0.01)]
  ends = slide(track, pattern, matched, skipped)
  least = least_trusted(track, pattern, matched, skipped) else panic("there's a limit")
  expect ends[4999].log2().is_near(-30_767.0, 1.0)
  true_steps = plain.slide_in_floats(track, pattern, matched, skipped)[4999]
  expect (true_steps / 65_536.0).is_near(-37_999.0, 1.0)
  expect least.log2() <= -26_718.0 and ends.all(end => end < least)
}

test "nothing is trusted if skips alone reach the top" {
  expect least_trusted(zeros(40_000), [0, 0], [[from_f64(0.5)]], [from_f64(2.0)]) is none
}

test "ordinary chances have the lowest limit on a long track" {
  expect least_trusted(zeros(20_000), zeros(10), [[from_f64(0.5)]], [from_f64(0.25)])
    == smallest.mul(from_log2(40.0))
}

test "the limit is under its ceiling, up to the longest pattern that has one" {
  set_time_limit(120s)
  (odds, skip) = (each(0.0, 0.099, 0.1, 0.99, 1.0, 3.6, 1e300), each(0.0, 1e-9, 0.01, 0.5, 0.9))
  growth = max(1.01 * odds / (1.0 - skip), 1.0).log2()
  size = each(1, (32_000.0 / growth).floor().to_int_clamped(1, 20_000))
  expect least_trusted(zeros(40_000), zeros(size), [[from_f64(odds)]], [from_f64(skip)])
      is some(least)
    and least.log2() <= 48.0 + F64(size) * growth + smallest.log2()
}

// The track is long enough for the pattern to set the limit. Matches of up to 2^±16384 reach both
// ends of the range, and skips come as near as a step to one.
test "a likelihood that's trusted for its short pattern is within the stated error" (
  cycle: [Bool; 7],
  pattern: [Bool; 6],
  logs: [i8; 4],
  skips: [u8; 2],
  scale: u8,
) {
  table = logs.map(log => from_steps(Int(log) << (if log < 0 { 23 } else { scale % 22 })))
  (symbols, items) = (List.filled_by(100, at => u8(cycle[at % 7])), pattern.map(bit => u8(bit)))
  skipped = skips.map(skip => from_steps(-(1 << (skip % 31))))
  _ = count_trusted(symbols, items, [copy table[..2], copy table[2..]], skipped)

  // The worst pattern sinks to the bottom at once, and has all its other items to rise again.
  sinking = [table[..2] + [smallest], table[2..] + [smallest]]
  _ = count_trusted(symbols, List.filled(2, u8(2)) + items, sinking, skipped)
}
