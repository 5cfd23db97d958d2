import ./helpers { Input, Mistake, draw_small_input, input_with, panics }
import ./plain

test "the likeliest way may skip nothing, where others skip" {
  matched: List<List<LogNum>> = [[power(-1)], [power(-3)], [power(-2)]]
  expect likeliest_way([0, 1, 0, 2, 0], [0, 0, 0], matched, [power(-4), power(-1), power(-3)], 4)
    == Way { beginning: 2, skips: [], likelihood: power(-4) }
}

test "of two ways that tie, the later match is taken, and an impossible ending has none" {
  matched: List<List<LogNum>> = [[half, zero, zero], [zero, half, zero], [zero, zero, half]]
  skipped = List.filled(3, power(-2))
  expect likeliest_way([0, 1, 1, 2], [0, 1, 2], matched, skipped, 3)
    == Way { beginning: 0, skips: [1], likelihood: power(-5) }
  expect likeliest_way([0, 1, 1, 2], [0, 1, 2], matched, skipped, each(0, 1, 2)) is none
}

test "a way for one item begins at its ending" {
  expect likeliest_way([0, 1, 0], [0], [[half], [power(-3)]], [power(-2), power(-2)], 1)
    == Way { beginning: 1, skips: [], likelihood: power(-3) }
}

test "ways are told apart below the range" {
  matched: List<List<LogNum>> = [[power(-20_000)], [power(-20_002)]]
  expect likeliest_way([0, 0, 1, 0], [0, 0, 0], matched, [power(-3), half], 3)
    == Way { beginning: 0, skips: [2], likelihood: smallest }
}

test "a way's likelihood is exact if it's only beyond the range partway" {
  matched: List<List<LogNum>> = [[power(20_000), power(-20_000)]]
  expect likeliest_way([0, 0, 0], [0, 0, 1], matched, [zero], 2)
    == Way { beginning: 0, skips: [], likelihood: power(20_000) }
  expect likeliest_way([0, 0, 0], [0, 0], matched, [zero], 2)
    == Way { beginning: 1, skips: [], likelihood: largest }
}

test "odds have a likeliest way on a long track" {
  set_time_limit(120s)
  odds = from_f64(3.6)
  expect likeliest_way(zeros(300_000), zeros(10), [[odds]], [from_f64(0.01)], 299_999)
    == Way { beginning: 299_990, skips: [], likelihood: product(List.filled(10, odds)) }
}

test "a way can skip nearly all of a long track" {
  matched: List<List<LogNum>> = [[zero, half], [half, zero]]
  expect likeliest_way([u8(1)] + zeros(5000), [0, 1], matched, [smallest, zero], 5000)
    == Way { beginning: 0, skips: List.filled_by(4999, i => i + 1), likelihood: smallest }
}

// Chances are a few multiples of one unit, so many ways tie. The largest units leave the range.
test "the likeliest way is the best and latest of all the ways" (seed: u32, scale: u8, size: u8) {
  Input { track, pattern, matched, skipped } =
    draw_small_input(seed, size, low: -3, high: 2, unit: 1 << (scale % 30))
  for ending in 0..track.size {
    ways = plain.possible_ways(track, pattern, matched, skipped, ending)
    found = likeliest_way(track, pattern, matched, skipped, ending)
    tied = ways.filter(way => ways.all(other => other.steps <= way.steps))
    if tied.last() is some(best) {
      likelihood = from_steps(best.steps.clamp(-max_steps, max_steps))
      expect found == Way { beginning: best.matches[0], skips: best.skips, likelihood }
      for way in tied {
        for item, at in way.matches { expect at <= best.matches[item] }
      }
    } else {
      expect found is none
    }
  }
}

test "both questions panic at an ending outside the track, or input without its chances" {
  (is_way, mistake, ending) = (each(true, false), each(Mistake.all), each(-1, 2, 4))
  Input { track, pattern, matched, skipped } = input_with(mistake)
  has_panicked = panics(() => {
    if is_way {
      _ = likeliest_way(track, pattern, matched, skipped, ending)
    } else {
      _ = shares(track, pattern, matched, skipped, ending) catch _ { return }
    }
  })

  expect has_panicked == (mistake != :no_mistake or ending != 2)
}
