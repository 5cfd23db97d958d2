import random
import tasks

test "a pattern that's longer than its track has a limit, but no way and no shares" {
  expect slide(zeros(2), zeros(3), [[half]], [power(-2)]) == [zero, zero]
  expect least_trusted(zeros(2), zeros(3), [[half]], [power(-2)]) == smallest.mul(power(40))
  expect likeliest_way(zeros(2), zeros(3), [[half]], [power(-2)], 1) is none
  expect shares(zeros(2), zeros(3), [[half]], [power(-2)], 1) fails :impossible
}

// Each row that's put in this pattern's order takes 40 KB, so all 256 would take 10 MB.
test "unused symbols cost no memory, and change no answer" (
  symbols: [u8; 3],
  table: [LogNum; 3],
  seed: u32,
) {
  set_time_limit(120s)
  var rng = random.new(seed)
  used = Set.of(symbols).keys()
  track = List.filled_by(10_003, _ => u8(rng.below(used.size)))
  pattern = List.filled_by(10_000, _ => u8(rng.below(2)))
  matched = used.map(_ => List.filled_by(2, _ => from_steps(-rng.below(100_000))))
  skipped = used.map(_ => if rng.below(3) == 0 { zero } else { power(-20) })

  var all_matched = List.filled(256, copy table[..2]), all_skipped = List.filled(256, table[2])
  for row, symbol in used {
    (all_matched[symbol], all_skipped[symbol]) = (matched[row], skipped[row])
  }

  found = tasks.isolated(limits: tasks.Limits { memory: 2_000_000 }, () => {
    ask_all(track.map(row => used[row]), pattern, all_matched, all_skipped)
  })

  expect found == ask_all(track, pattern, matched, skipped)
}

fn ask_all(
  track: [u8],
  pattern: [u8],
  matched: [List<LogNum>],
  skipped: [LogNum],
) -> (List<LogNum>, Way?, Shares) {
  ending = track.size - 1
  (
    slide(track, pattern, matched, skipped),
    likeliest_way(track, pattern, matched, skipped, ending),
    shares(track, pattern, matched, skipped, ending),
  )
}
