import system { FakeEnv, FakeLog, FakeStdout }

// Returns the exit code and what was printed. The arguments aren't damaged, because an extra digit
// just asks for a run that's too long for a test.
fn run_with(line: Text) -> (u8, Text) {
  var stdout = FakeStdout.new()
  env = FakeEnv { arguments: line.words().map(word => Text(word)), trusts_arguments: true }
  code = with Console = edit stdout, Log = FakeLog.new(), Env = env { main() }
  (code, stdout.out.utf8_lossy())
}

test "each timber gets a row with its three likeliest dates" {
  (code, printed) = run_with("--years 600 --rings 300 --samples 2")
  expect code == 0
  expect printed == """
    Dating the last of 300 rings, in years 1 to 600

    timber  missing  true year  likelihood   first         second        third
         1        1        312  9.7884e-339  311 (81.46%)  312 (15.45%)  313 (1.69%)
         2        2        588  1.9338e-338  588 (99.27%)  587 (0.50%)   589 (0.21%)

    The true year came first for 1 of 2 timbers.

    """
}

test "--explain adds the likeliest missing rings, and the other years that may be" {
  set_time_limit(120s)
  (code, printed) = run_with("--samples 1 --explain")
  expect code == 0
  expect printed == run_with("--samples 1").1 + """

    Timber 1 grew from 3395 (100%) to 4398.
      missing 3506 (59%), after ring 111
      missing 3559 (29%), after ring 163
      missing 3624 (32%), after ring 227
      missing 4241 (48%), after ring 843
      also possible: 3505 (15%), 3509 (13%), 3562 (29%), 3564 (21%), 3625 (11%), 3626 (19%), 4242 (23%)

    """
}

// The first timber truly ends in 312.
test "each timber's first date is explained in order, even if it has no missing rings" {
  options = "--years 600 --rings 300 --samples 2"
  expect run_with("{options} --explain").1 == run_with(options).1 + """

    Timber 1 grew from 12 (100%) to 311.
    Timber 2 grew from 287 (97%) to 588.
      missing 438 (77%), after ring 151
      missing 570 (26%), after ring 282
      also possible: 571 (11%), 572 (17%)

    """
}

test "a master that's too short, or a timber with no rings, is refused" {
  expect run_with("--years 10") == (1, "")
  expect run_with("--rings 0") == (2, "")
}

test "a probability too small for a float is still shown" {
  expect describe(lognum.from_log2(-1.0)) == "50.00%"
  expect describe(lognum.from_log2(-5000.0)) == "1e-1505"
}
