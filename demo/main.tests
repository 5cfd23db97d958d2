import system { FakeEnv, FakeLog, FakeStdout }

// Returns the exit code and what was printed. The arguments aren't damaged, because an extra digit
// just asks for a run that's too long for a test.
fn run_with(line: Text) -> (u8, Text) {
  var stdout = FakeStdout.new()
  env = FakeEnv { arguments: line.words().map(word => Text(word)), trusts_arguments: true }
  code = with Console = edit stdout, Log = FakeLog.new(), Env = env { main() }
  (code, stdout.out.utf8_lossy())
}

test "each timber gets a row with its three likeliest dates" {
  (code, printed) = run_with("--years 600 --rings 300 --samples 2")
  expect code == 0
  expect printed == """
    Dating the last of 300 rings, in years 1 to 600

    timber  missing  true year  likelihood   first         second        third
         1        1        312  9.7884e-339  311 (81.46%)  312 (15.45%)  313 (1.69%)
         2        2        588  1.9338e-338  588 (99.27%)  587 (0.50%)   589 (0.21%)

    The true year came first for 1 of 2 timbers.

    """
}

test "a master that's too short, or a timber with no rings, is refused" {
  expect run_with("--years 10") == (1, "")
  expect run_with("--rings 0") == (2, "")
}

test "a probability too small for a float is still shown" {
  expect describe(lognum.from_log2(-1.0)) == "50.00%"
  expect describe(lognum.from_log2(-5000.0)) == "1e-1505"
}
