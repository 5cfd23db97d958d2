import random
import ./helpers { Input, Mistake, input_with, panics }
import ./plain

// Slides a random pattern along a random track, with chances from `low` to `high` doublings, and
// checks that the strips take it and give the plain version's bits. Returns the likelihoods.
fn check_slide(seed: u32, length: Size, track_size: Size, low: Int, high: Int) -> List<LogNum> {
  var rng = random.new(seed)
  track = List.filled_by(track_size, _ => u8(rng.below(3)))
  pattern = List.filled_by(length, _ => u8(rng.below(5)))
  matched = List.filled_by(3, _ => chances(edit rng, 5, low, high))
  skipped = chances(edit rng, 3, low, high)

  expected = plain.slide(track, pattern, matched, skipped)
  expect slide(track, pattern, matched, skipped) == expected
  if length <= track_size {
    expect slide_in_strips(track, pattern, matched, skipped) == expected
  }

  expected
}

fn chances(edit rng: random.Rng, count: Size, low: Int, high: Int) -> List<LogNum> {
  List.filled_by(count, _ => from_steps(rng.between(low * 65_536, high * 65_536)))
}

test "a pattern's likelihood sums every way of skipping" {
  quarter = half.mul(half)

  // Ending at the third symbol, the first item matches the second, or the first and then one skips.
  ends = slide([0, 0, 0], [0, 1], [[half, quarter]], [one])
  expect ends == [zero, from_log2(-3.0), quarter]
  expect slide([0], [0, 1], [[half, quarter]], [one]) == [zero]
  expect slide([], [0], [[half]], [one]).is_empty()
}

test "sliding gives the plain version's bits" (seed: u32, length: u8, spare: u8, spread: u8) {
  _ = check_slide(seed, 1 + length % 70, spare, -(spread % 65), spread % 3)
}

test "a pattern that just fills a row or a strip, or spills over, gets the plain version's bits" {
  set_time_limit(120s)
  length = each(1, 2, 16, 17, 18, 256, 257, 258, 513, 530)
  _ = check_slide(1, length, length + each(-1, 0, 1, 200), -12, 0)
}

test "likelihoods that run into either end of the range have the plain version's bits" {
  set_time_limit(120s)
  expect check_slide(2, 560, 900, -64, -56).has(smallest)
  expect check_slide(3, 560, 900, 56, 64).has(largest)
  expect check_slide(4, 20, 1200, 60, 64).has(largest)
  _ = check_slide(each(5, 6, 7), 300, 1500, -64, 64)
}

// The scaled states move fastest when matches and skips are at opposite limits.
test "the most extreme chances that the strips take give the plain version's bits" {
  set_time_limit(120s)
  (matched, skipped) = (from_steps(each(-reach, reach)), from_steps(each(-reach, reach)))
  (track, pattern) = (List.filled(900, u8(0)), List.filled(each(40, 520), u8(0)))
  expect slide_in_strips(track, pattern, [[matched]], [skipped])
    == plain.slide(track, pattern, [[matched]], [skipped])
}

test "sliding with any chances at all gives the plain version's bits" (
  track: List<Bool>,
  pattern: List<Bool>,
  table: [LogNum; 6],
) {
  (symbols, items) = (track.map(bit => u8(bit)), pattern.map(bit => u8(bit)) + [u8(1)])
  matched = [copy table[..2], copy table[2..4]]
  expect slide(symbols, items, matched, table[4..])
    == plain.slide(symbols, items, matched, table[4..])
}

test "a match or a skip can be impossible" {
  matched: List<List<LogNum>> = [[one, zero], [zero, one]]
  expect slide([0, 1, 1, 0, 1], [0, 1], matched, [zero, zero]) == [zero, one, zero, zero, one]
}

// Working out every state for every symbol would take this far past a test's time limit.
test "a zero chance doesn't slow down a pattern that's nearly as long as its track" {
  pattern = List.filled_by(100_000, i => u8(i % 2))
  matched: List<List<LogNum>> = [[one, zero], [zero, one]]
  ends = slide(pattern + [0, 1], pattern, matched, [zero, zero])
  expect ends[..99_999].all(end => end == zero) and ends[99_999..] == [one, zero, one]
}

test "an empty pattern, or a symbol or an item that has no chance, panics" {
  (is_slide, mistake) = (each(true, false), each(Mistake.all))
  Input { track, pattern, matched, skipped } = input_with(mistake)
  has_panicked = panics(() => {
    if is_slide {
      _ = slide(track, pattern, matched, skipped)
    } else {
      _ = least_trusted(track, pattern, matched, skipped)
    }
  })

  expect has_panicked == (mistake != :no_mistake)
}
