import random
import ./helpers { Input, draw_input, draw_small_input }
import ./plain { log2_sum }

fn expect_near(found: [LogNum], expected: [F64]) {
  expect found.size == expected.size
  for at, share in found {
    expect (share == zero) == (expected[at] == 0.0)
    expect share.log2().exp2().is_near(expected[at], 0.002)
  }
}

// `truth` is the exact share's logarithm. Only a share below the range needs any of the stated
// 1e-9.
fn expect_within_error(share: LogNum, truth: F64, ending: Size) {
  expect share <= one and (share == zero) == (truth == -F64.infinity())
  if share != zero {
    error = 2.0 * F64(ending + 1) / 65_536.0
    expect truth - error <= share.log2() <= max(truth + error, -32_700.0)
  }
}

fn expect_plain_shares(track: [u8], pattern: [u8], matched: [List<LogNum>], skipped: [LogNum]) {
  ending = track.size - 1
  found = shares(track, pattern, matched, skipped, ending)
  (skips, beginnings) = plain.shares(track, pattern, matched, skipped, ending)
  for at in 0..=ending {
    expect_within_error(found.skips[at], skips[at], ending)
    expect_within_error(found.beginnings[at], beginnings[at], ending)
  }
}

test "each place has its share of skips and of beginnings" {
  matched: List<List<LogNum>> = [[power(-1)], [power(-3)], [power(-2)]]
  found = shares([0, 1, 0, 2, 0], [0, 0, 0], matched, [power(-4), power(-1), power(-3)], 4)
  expect_near(found.skips, [0.0, 0.126, 0.041, 0.155, 0.0])
  expect_near(found.beginnings, [0.129, 0.063, 0.808, 0.0, 0.0])
}

test "two ways that tie share evenly, and an impossible ending has no shares" {
  matched: List<List<LogNum>> = [[half, zero, zero], [zero, half, zero], [zero, zero, half]]
  skipped = List.filled(3, power(-2))
  found = shares([0, 1, 1, 2], [0, 1, 2], matched, skipped, 3)
  expect_near(found.skips, [0.0, 0.5, 0.5, 0.0])
  expect_near(found.beginnings, [1.0, 0.0, 0.0, 0.0])
  expect shares([0, 1, 1, 2], [0, 1, 2], matched, skipped, each(0, 1, 2)) fails :impossible
}

test "one item skips nothing, and the shares stop at the ending" {
  expect shares([0, 1, 0], [0], [[half], [power(-3)]], [power(-2), power(-2)], 1)
    == Shares { skips: [zero, zero], beginnings: [zero, one] }
}

test "an ending below the range is refused" {
  matched: List<List<LogNum>> = [[power(-20_000)], [power(-20_002)]]
  expect shares([0, 0, 1, 0], [0, 0, 0], matched, [power(-3), half], 3) fails :untrusted
}

test "an ending with no limit is refused as untrusted, unless it's impossible" {
  matched: List<List<LogNum>> = [[power(20_000), power(-20_000)]]
  expect shares([0, 0, 0], [0, 0, 1], matched, [zero], 2) fails :untrusted
  expect shares([0, 0, 0], [0, 0, 1], matched, [zero], 1) fails :impossible
}

test "each reason for having no shares prints as a sentence" {
  expect "{NoShares.impossible}" == "no way to this ending is possible"
  expect "{NoShares.untrusted}" == "this ending's likelihood can't be trusted"
}

test "an ending is trusted from the limit up, and the limit is that of the track up to there" {
  least = smallest.mul(power(40))
  expect shares([0], [0], [[least]], [half], 0).beginnings == [one]
  expect shares([0], [0], [[least.mul(from_steps(-1))]], [half], 0) fails :untrusted
  expect shares([0, 1], [0], [[least], [two]], [half, half], 0).beginnings == [one]
  expect shares([1, 0], [0], [[least], [two]], [half, half], 1) fails :untrusted

  // The ending's own symbol counts.
  expect shares([0], [0], [[least]], [two], 0) fails :untrusted
}

test "both questions cross several kept columns, and ignore a huge chance after the ending" {
  track = zeros(1) + List.filled(15, u8(1)) + [u8(2), u8(3)]
  huge = power(30_000)
  matched: List<List<LogNum>> = [
    [half, zero, zero],
    [zero, half, zero],
    [zero, zero, half],
    [huge, huge, huge],
  ]
  skipped = [power(-2), power(-2), power(-2), huge]
  expect likeliest_way(track, [0, 1, 2], matched, skipped, 16)
    == Way { beginning: 0, skips: List.filled_by(14, i => i + 1), likelihood: power(-31) }

  found = shares(track, [0, 1, 2], matched, skipped, 16)
  expect_near(found.skips, List.filled_by(17, at => if 1 <= at <= 15 { 0.933 } else { 0.0 }))
  expect_near(found.beginnings, [1.0] + List.filled(16, 0.0))
}

test "an early ending has shares on a track that's too long to have a limit" {
  found = shares(zeros(40_000), zeros(2), [[one]], [one], 5)
  expect_near(found.skips, [0.0, 0.2, 0.4, 0.6, 0.8, 0.0])
  expect_near(found.beginnings, [0.2, 0.2, 0.2, 0.2, 0.2, 0.0])
  expect found == shares(zeros(6), zeros(2), [[one]], [one], 5)
  expect shares(zeros(40_000), zeros(2), [[one]], [one], 39_999) fails :untrusted
}

test "odds have shares on a long track, and one below the range isn't zero" {
  set_time_limit(120s)
  found = shares(zeros(300_000), zeros(10), [[from_f64(3.6)]], [from_f64(0.01)], 299_999)
  expect_near(found.beginnings[299_989..299_992], [0.082, 0.914, 0.0])
  expect_near([found.skips[0], found.skips[299_998]], [0.0, 0.010])
  expect zero < found.skips[1] < power(-30_000)
}

// bench/questions.stet has this, and the next, on longer tracks.
test "shares are refused where a skip's chance of one has lost too many small terms" {
  set_time_limit(120s)
  expect shares(zeros(100_000), zeros(2), [[power(-20)]], [one], 99_999) fails :untrusted
  found = shares(zeros(10_000), zeros(2), [[power(-20)]], [one], 9999)
  expect_near([found.skips[5000]], [0.5])
}

// The later ending's beginnings would add up to about 0.98.
test "shares are refused where their beginnings add up to too little" {
  set_time_limit(120s)
  expect shares(zeros(60_000), zeros(2), [[power(-20)]], [one], 59_999) fails :untrusted
  found = shares(zeros(60_000), zeros(2), [[power(-20)]], [one], 39_999)
  expect_near([found.skips[20_000]], [0.5])
}

test "a long repetitive pattern's shares are refused, but it has a likelihood and a way" {
  set_time_limit(120s)
  (matched, skipped) = ([List.filled(1, from_f64(0.99))], [from_f64(0.001)])
  (track, pattern) = (zeros(10_030), zeros(10_000))
  expect shares(track, pattern, matched, skipped, 10_029) fails :untrusted
  expect slide(track, pattern, matched, skipped)[10_029].ln().is_near(4.93e-40.ln(), 0.001)
  expect likeliest_way(track, pattern, matched, skipped, 10_029) is some(way)
    and way.skips.is_empty()

  found = shares(zeros(1005), zeros(1000), matched, skipped, 1004)
  expect_near([found.beginnings[5]], [0.368])
}

// bench/questions.stet has this on a track of 300,000.
test "a symbol that matches badly is probably skipped" {
  set_time_limit(120s)
  track = zeros(700) + [u8(1)] + zeros(499)
  matched: List<List<LogNum>> = [[half], [power(-12)]]
  skipped = [power(-10), power(-10)]
  expect likeliest_way(track, zeros(1000), matched, skipped, 1199)
    == Way { beginning: 199, skips: [700], likelihood: power(-1010) }
  found = shares(track, zeros(1000), matched, skipped, 1199)
  expect_near([found.skips[700]] + found.beginnings[198..201], [0.667, 0.305, 0.374, 0.126])
}

// In 32 bits, each state after the middle would stop at `smallest`, and seem to lead to the ending.
test "shares are right where the likelihoods of going on are below the range" {
  track = zeros(60) + [u8(1)] + zeros(60)
  last = smallest.mul(power(41))
  matched: List<List<LogNum>> = [[from_steps(-4), last], [half, last]]
  expect_plain_shares(track, zeros(59) + [u8(1)], matched, [power(-100), from_f64(0.4)])
}

// Chances run from nearly even to far enough apart to leave the range.
test "shares are those of all the ways, or are rightly refused" (seed: u32, scale: u8, size: u8) {
  Input { track, pattern, matched, skipped } =
    draw_small_input(seed, size, low: -1000, high: 400, unit: 1 << (scale % 22))
  for ending, likelihood in slide(track, pattern, matched, skipped) {
    least = least_trusted(track[..ending + 1], pattern, matched, skipped)
    ways = plain.possible_ways(track, pattern, matched, skipped, ending)
    if ways.is_empty() {
      expect shares(track, pattern, matched, skipped, ending) fails :impossible
    } else if least is some(limit) and likelihood >= limit {
      found = shares(track, pattern, matched, skipped, ending)
      expect found.skips.size == ending + 1 and found.beginnings.size == ending + 1
      for at in 0..=ending {
        skipping = log2_total(ways.filter(way => way.skips.has(at)))
        beginning = log2_total(ways.filter(way => way.matches[0] == at))
        expect_within_error(found.skips[at], skipping - log2_total(ways), ending)
        expect_within_error(found.beginnings[at], beginning - log2_total(ways), ending)
      }
    } else {
      expect shares(track, pattern, matched, skipped, ending) fails :untrusted
    }
  }
}

fn log2_total(ways: [plain.Listed]) -> F64 {
  var total = -F64.infinity()
  for way in ways { total = log2_sum(total, F64(way.steps) / 65_536.0) }
  total
}

// These are long enough to fill several rows, and to be worked out again from several columns.
test "longer patterns get the plain version's shares" (seed: u32, length: u8, spare: u8) {
  var rng = random.new(seed)
  pattern_size = 1 + length % 40
  input = draw_input(edit rng, pattern_size + spare % 60, pattern_size, (edit source) => {
    from_steps(source.between(-600_000, 100_000))
  })

  expect_plain_shares(input.track, input.pattern, input.matched, input.skipped)
}
