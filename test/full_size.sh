#!/bin/sh
# Runs the built demo and benchmark at full size, which is 300 million operations or more each.
set -e
dir=$(mktemp -d)
trap 'rm -r "$dir"' EXIT

stet build demo/main.stet -o "$dir/timber"
timeout 20 "$dir/timber" > "$dir/dates"
grep -Fx '     1        4       4398  1.7538e-1128  4398 (98.70%)  4399 (1.29%)   4400 (1e-4)' "$dir/dates"
grep -Fx 'The true year came first for 19 of 20 timbers.' "$dir/dates"

code=0
"$dir/timber" --margin -1 2> "$dir/log" || code=$?
test "$code" = 2
head -1 "$dir/log" | grep -F -e '--margin'

# A doubt is printed as a bound just where untrusted years give over a hundredth of it.
while read -r years rings margin doubt; do
  timeout 60 "$dir/timber" --years "$years" --rings "$rings" --samples 1 --margin "$margin" > "$dir/dates"
  awk 'NR == 4 { print $5 }' "$dir/dates" | grep -Fx -e "$doubt"
done << 'END'
10000 8500 2 1e-8
10000 8500 20 1e-40
10000 8500 100 1e-175
10000 8500 200 <1e-196
10000 8500 1000 <1e-196
10000 8500 10000 0
20000 8650 0 1.79%
20000 8650 50 <1e-49
20000 8000 2000 <1e-780
END

# So long a timber still has its shares.
timeout 60 "$dir/timber" --years 10000 --rings 8500 --samples 1 --margin 1000 --explain > "$dir/dates"
test "$(sed -n '/^Timber 1 grew/,$p' "$dir/dates" | cksum)" = '95700119 3182'

# A likelihood that saturates is refused, and doesn't turn into a wrong date.
code=0
"$dir/timber" --rings 9000 --years 10000 --samples 1 2> "$dir/log" || code=$?
test "$code" = 1
grep -F 'beyond the range' "$dir/log"

stet build bench/main.stet -o "$dir/bench"
timeout 60 "$dir/bench"

stet build bench/slide.stet -o "$dir/slide"
timeout 60 "$dir/slide"

stet build bench/trust.stet -o "$dir/trust"
timeout 60 "$dir/trust"

stet build bench/questions.stet -o "$dir/questions"
timeout 120 "$dir/questions"

stet build bench/doubt.stet -o "$dir/doubt"
timeout 60 "$dir/doubt"

stet build bench/memory.stet -o "$dir/memory"
timeout 120 "$dir/memory"

# These checksums, and the season's dates, are from the plain version of the package.
stet build bench/caller.stet -o "$dir/caller"
timeout 60 "$dir/caller" > "$dir/times"
grep -F 'checksum 3995993453: converting' "$dir/times"
grep -F 'checksum 47939: one number' "$dir/times"

# Tests run one timber at a time, so this is where several are dated at once.
for cores in 1 4; do
  STET_CORES=$cores timeout 60 "$dir/timber" --years 8000 --samples 400 > "$dir/season"
  test "$(cksum < "$dir/season")" = '3887282275 34468'
done

for cores in 1 4; do
  STET_CORES=$cores timeout 60 "$dir/timber" --explain > "$dir/explained$cores"
done
cmp "$dir/explained1" "$dir/explained4"
grep -Fx '  missing 3559 (29%), after ring 163' "$dir/explained4"

# The first timber is beyond the range, and the master is found to be too short for the second while
# the first is still being dated.
for cores in 1 4; do
  code=0
  STET_CORES=$cores "$dir/timber" --rings 9000 --years 9040 --samples 8 2> "$dir/log" || code=$?
  test "$code" = 1
  grep -F 'beyond the range' "$dir/log"
done

# Most machines have no AVX-512, and run other instructions.
stet build demo/main.stet --no-avx512 -o "$dir/narrow"
timeout 60 "$dir/narrow" --years 8000 --samples 400 | cmp - "$dir/season"
timeout 60 "$dir/narrow" --explain | cmp - "$dir/explained4"
