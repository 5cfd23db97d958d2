// Times the two questions about an ending, `likeliest_way` and `shares`, and checks their answers.
// It fails if asking both takes 10 seconds. It then checks, without timing them, that the shares of
// two long repetitive inputs are refused.

import lognum { LogNum, Shares, Way }
import random
import ./tables

const time_limit = 10s

data Input {
  track: List<u8>,
  pattern: List<u8>,
  matched: List<List<LogNum>>,
  skipped: List<LogNum>,
}

fn main() {
  one_odd_symbol()
  random_symbols("random symbols", 300_000, 1000, mismatch: power(-3))
  random_symbols("chances of zero", 300_000, 1000, mismatch: lognum.zero)
  random_symbols("a short pattern", 3_000_000, 2, mismatch: power(-3))
  random_symbols("a pattern nearly as long as its track", 300_000, 299_900, mismatch: power(-3))
  check_refusal(1_000_000, 2, power(-20), lognum.one, log10_likelihood: -6.738)
  check_refusal(
    100_200,
    100_000,
    lognum.from_f64(0.99),
    lognum.from_f64(0.001),
    log10_likelihood: -393.103,
  )
}

fn one_odd_symbol() {
  var track = List.filled(300_000, u8(0))
  track[299_500] = 1
  input = Input {
    track,
    pattern: List.filled(1000, u8(0)),
    matched: [[power(-1)], [power(-12)]],
    skipped: [power(-10), power(-10)],
  }

  (way, shares) = ask_both("one odd symbol", input)
  if way != (Way { beginning: 298_999, skips: [299_500], likelihood: power(-1010) }) {
    panic("the likeliest way is wrong")
  }

  found = [shares.skips[299_500]] + shares.beginnings[298_998..299_001]
  for i, expected in [0.667, 0.305, 0.374, 0.126] {
    if not found[i].log2().exp2().is_near(expected, 0.002) { panic("a share is wrong") }
  }
}

// The pattern is the end of the track, so the likeliest way skips nothing.
fn random_symbols(name: Str, track_size: Size, pattern_size: Size, mismatch: LogNum) {
  var rng = random.new(1)
  track = List.filled_by(track_size, _ => u8(rng.below(4)))
  beginning = track_size - pattern_size
  input = Input {
    track,
    pattern: copy track[beginning..],
    matched: tables.diagonal(4, same: lognum.from_f64(0.99), other: mismatch),
    skipped: List.filled(4, power(-7)),
  }

  (way, shares) = ask_both(name, input)
  if way.beginning != beginning { panic("the likeliest way is wrong") }
  if not lognum.sum(shares.beginnings).ln().is_near(0.0, 0.01) { panic("the shares are wrong") }
}

// With one kind of symbol, `slide` loses so much that the shares have to be refused.
fn check_refusal(
  track_size: Size,
  pattern_size: Size,
  chance: LogNum,
  skip: LogNum,
  log10_likelihood: F64,
) {
  (track, pattern) = (List.filled(track_size, u8(0)), List.filled(pattern_size, u8(0)))
  ending = track_size - 1
  likelihood = lognum.slide(track, pattern, [[chance]], [skip])[ending]
  if not likelihood.log10().is_near(log10_likelihood, 0.002) { panic("the likelihood has changed") }
  way = lognum.likeliest_way(track, pattern, [[chance]], [skip], ending) else panic("there's a way")
  if not way.skips.is_empty() { panic("the likeliest way is wrong") }
  _ = lognum.shares(track, pattern, [[chance]], [skip], ending) catch :untrusted { return }
  panic("shares that can't be right were given")
}

fn ask_both(name: Str, input: Input) -> (Way, Shares) {
  Input { track, pattern, matched, skipped } = input
  ending = track.size - 1
  start = Clock.monotonic()
  way = lognum.likeliest_way(track, pattern, matched, skipped, ending) else panic("there's a way")
  middle = Clock.monotonic()
  shares = lognum.shares(track, pattern, matched, skipped, ending)
  end = Clock.monotonic()
  Console.print("{middle - start} for the way and {end - middle} for the shares: {name}")
  if end - start >= time_limit { panic("that's too slow") }
  (way, shares)
}

fn power(doublings: Int) -> LogNum { lognum.from_steps(doublings * lognum.steps_per_doubling) }
