import system { FakeEnv, FakeLog, FakeStdout }

data Run { code: u8, printed: Text, logged: Text }

// The arguments aren't damaged, because an extra digit just asks for a run that's too long for a
// test.
fn run_with(line: Text) -> Run {
  var stdout = FakeStdout.new()
  env = FakeEnv { arguments: line.words().map(word => Text(word)), trusts_arguments: true }
  (code, logged) = with Console = edit stdout, Log = FakeLog.new(), Env = env {
    (main(), Log.lines.join("\n"))
  }

  Run { code, printed: stdout.out.utf8_lossy(), logged }
}

// Returns what's printed for options that have to work.
fn output_of(line: Text) -> Text {
  run = run_with(line)
  expect run.code == 0
  run.printed
}

// Returns what's logged for options that have to exit with this code, and print nothing.
fn refusal_of(line: Text, code: u8) -> Text {
  run = run_with(line)
  expect run.code == code and run.printed == ""
  run.logged
}

test "each timber gets a row with its three likeliest dates" {
  expect output_of("--years 600 --rings 300 --samples 2") == """
    Dating the last of 300 rings, in years 1 to 600

    timber  missing  true year  likelihood   first         second        third
         1        1        312  9.7884e-339  311 (81.46%)  312 (15.45%)  313 (1.69%)
         2        2        588  1.9338e-338  588 (99.27%)  587 (0.50%)   589 (0.21%)

    The true year came first for 1 of 2 timbers.

    """
}

test "--explain adds the likeliest missing rings, and the other years that may be" {
  set_time_limit(120s)
  expect output_of("--samples 1 --explain") == output_of("--samples 1") + """

    Timber 1 grew from 3395 (100%) to 4398.
      missing 3506 (59%), after ring 111
      missing 3559 (29%), after ring 163
      missing 3624 (32%), after ring 227
      missing 4241 (48%), after ring 843
      also possible: 3505 (15%), 3509 (13%), 3562 (29%), 3564 (21%), 3625 (11%), 3626 (19%), 4242 (23%)

    """
}

// The first timber truly ends in 312.
test "each timber's first date is explained in order, even if it has no missing rings" {
  options = "--years 600 --rings 300 --samples 2"
  expect output_of("{options} --explain") == output_of(options) + """

    Timber 1 grew from 12 (100%) to 311.
    Timber 2 grew from 287 (97%) to 588.
      missing 438 (77%), after ring 151
      missing 570 (26%), after ring 282
      also possible: 571 (11%), 572 (17%)

    """
}

test "--margin adds the doubt of each first date" {
  expect output_of("--samples 3 --rings 30 --margin 2") == """
    Dating the last of 30 rings, in years 1 to 5000

    timber  missing  true year  likelihood  doubt   first          second        third
         1        1       4252  1.7696e-36  87.34%  3063 (12.51%)  4251 (9.77%)  3035 (9.62%)
         2        0       1875  4.1107e-33  2.53%   1875 (95.88%)  1876 (1.57%)  304 (1.44%)
         3        0       4251  5.8574e-36  1.95%   4251 (92.80%)  4252 (4.87%)  2254 (1.30%)

    The true year came first for 2 of 3 timbers.

    """
}

fn doubts_with(margin: Int) -> List<Text> {
  printed = output_of("--samples 3 --rings 30 --margin {margin}")
  printed.lines()[3..6].map(line => Text(line.words().list()[4]))
}

test "a margin of 0 is the date alone, and one that covers the master leaves no doubt" {
  expect doubts_with(0) == ["87.49%", "4.12%", "7.20%"]
  expect doubts_with(each(5000, Int.max_value())) == ["0", "0", "0"]
}

// test/full_size.sh has more margins, and a longer master.
test "a doubt that comes from years too faint to trust is printed as a bound" {
  set_time_limit(120s)
  (margin, expected) = each((100, "1e-175"), (1000, "<1e-196"))
  printed = output_of("--years 10000 --rings 8500 --samples 1 --margin {margin}")
  expect printed.lines()[3].words().get(4) == expected
}

test "one table can have both a bound and a value" {
  set_time_limit(120s)
  printed = output_of("--seed 2 --years 12000 --rings 8550 --samples 2 --margin 40")
  expect printed.lines()[3].words().list()[4..6] == ["<1e-143", "11995"]
  expect printed.lines()[4].words().list()[4..6] == ["1e-70", "10921"]
}

test "--margin leaves the blocks of --explain as they are" {
  options = "--years 600 --rings 300 --samples 2"
  explained = output_of("{options} --explain")
  blocks = explained.trim_prefix(output_of(options))
  expect blocks.starts_with("\nTimber 1 grew")
  expect output_of("{options} --margin 1 --explain") == output_of("{options} --margin 1") + blocks
}

test "a master of one year gives one date, with no doubt and no missing rings" {
  expect output_of("--years 1 --rings 1 --samples 1 --margin 0 --explain") == """
    Dating the last of 1 rings, in years 1 to 1

    timber  missing  true year  likelihood  doubt  first        second  third
         1        0          1  9.8053e-2   0      1 (100.00%)

    The true year came first for 1 of 1 timbers.

    Timber 1 grew from 1 (100%) to 1.

    """
}

test "a timber that can't be dated is reported, even with --explain and --margin" {
  set_time_limit(120s)
  expect refusal_of("--years 10 --explain --margin 2", code: 1)
    == "a tree didn't make 1000 rings in 10 years, so raise --years"
  expect refusal_of("--rings 9000 --years 10000 --samples 1 --explain --margin 2", code: 1)
    == "the likelihood of 9000 rings is beyond the range, so lower --rings"
}

test "a bad margin is refused" {
  expect refusal_of("--margin {each("-1", "1.5", "two", "")}", code: 2).contains("--margin")
}

test "a master that's too short, or a timber with no rings, is refused" {
  expect refusal_of("--years 10", code: 1).contains("--years")
  expect refusal_of("--rings 0", code: 2).contains("--rings")
}

test "a count that's out of range is refused by name, with its true range" {
  option = each("--years", "--rings", "--samples")
  expect refusal_of("{option} {each(-1, 0, 4_294_967_296)}", code: 2)
    == "timber: {option} must be 1 to 4294967295 (see --help)"
}

fn is_accepted(option: Str, value: i128) -> Bool {
  _ = cli.parse<Options>("timber", [option, "{value}"]) catch _ { return false }
  true
}

test "each limit in a refusal is accepted, and the next value isn't" (near: i8, bits: u8) {
  value = i128(near) * (i128(1) << (bits % 70))
  for option in ["--years", "--rings", "--samples", "--seed", "--margin"] {
    if is_accepted(option, value) { continue }
    message = refusal_of("{option} {value}", code: 2)
    expect message.contains(option)
    for limit in message.words().filter_map(word => word.to_int()) {
      expect is_accepted(option, limit)
      expect not (is_accepted(option, i128(limit) - 1) and is_accepted(option, i128(limit) + 1))
    }
  }
}
