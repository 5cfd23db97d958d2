test "a year that the way skips is always listed, and another only from 10% up" {
  way = Way { beginning: 1, skips: [2, 3], likelihood: lognum.one }
  skips = [0.0, 0.1001, 1e-9, 0.996, 0.0999, 0.5, 0.0].map(share => lognum.from_f64(share))
  beginnings = [lognum.one, lognum.smallest] + List.filled(5, lognum.zero)
  expect Explanation(way, Shares { skips, beginnings }).lines(7) == [
    "Timber 7 grew from 2 (0%) to 7.",
    "  missing 3 (0%), after ring 1",
    "  missing 4 (100%), after ring 1",
    "  also possible: 2 (10%), 6 (50%)",
  ]
}
