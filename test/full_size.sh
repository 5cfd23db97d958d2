#!/bin/sh
# Checks what only built programs show, at full size. It runs each benchmark in bench/, and then the
# demo: its output, its refusals, and that neither the cores nor the instructions change anything.
set -e
dir=$(mktemp -d)
trap 'rm -r "$dir"' EXIT

# build NAME SOURCE [FLAG]
build() {
  name=$1
  shift
  stet build "$@" -o "$dir/$name"
}

# run SECONDS NAME [OPTION...] leaves what the program printed in $dir/out.
run() {
  seconds=$1 name=$2
  shift 2
  echo "running $name $*"
  timeout "$seconds" "$dir/$name" "$@" > "$dir/out" || { cat "$dir/out"; exit 1; }
}

# bench SECONDS NAME
bench() {
  build "$2" "bench/$2.stet"
  run "$1" "$2"
  cat "$dir/out"
}

# refuses CODE WORDS OPTION... checks the demo's exit code, and the first line that it logs.
refuses() {
  expected=$1 words=$2 code=0
  shift 2
  echo "running timber $*"
  "$dir/timber" "$@" 2> "$dir/log" || code=$?
  test "$code" = "$expected"
  head -1 "$dir/log" | grep -F -e "$words"
}

# The benchmarks check themselves, apart from the caller's program.
bench 60 main
bench 60 slide
bench 60 trust
bench 120 questions
bench 60 doubt
bench 120 memory

# These checksums are from the plain version of the package.
bench 60 caller
grep -F 'checksum 3995993453: converting' "$dir/out"
grep -F 'checksum 47939: one number' "$dir/out"

# The demo dates its timbers.
build timber demo/main.stet
run 20 timber
grep -Fx '     1        4       4398  1.7538e-1128  4398 (98.70%)  4399 (1.29%)   4400 (1e-4)' "$dir/out"
grep -Fx 'The true year came first for 19 of 20 timbers.' "$dir/out"

# A doubt is printed as a bound just where untrusted years give over a hundredth of it.
while read -r years rings margin doubt; do
  run 60 timber --years "$years" --rings "$rings" --samples 1 --margin "$margin"
  awk 'NR == 4 { print $5 }' "$dir/out" | grep -Fx -e "$doubt"
done << 'END'
10000 8500 2 1e-8
10000 8500 20 1e-40
10000 8500 100 1e-175
10000 8500 200 <1e-196
10000 8500 1000 <1e-196
10000 8500 10000 0
20000 8650 0 1.79%
20000 8650 50 <1e-49
20000 8000 2000 <1e-780
END

# So long a timber still has its shares.
run 60 timber --years 10000 --rings 8500 --samples 1 --margin 1000 --explain
test "$(sed -n '/^Timber 1 grew/,$p' "$dir/out" | cksum)" = '95700119 3182'

# A bad option is refused, and so is a likelihood that saturates, which could give a wrong date.
refuses 2 '--margin' --margin -1
refuses 1 'beyond the range' --rings 9000 --years 10000 --samples 1

# Tests run one timber at a time, so this is where several are dated at once.
for cores in 1 4; do
  export STET_CORES=$cores

  # These dates are from the plain version of the package.
  run 60 timber --years 8000 --samples 400
  test "$(cksum < "$dir/out")" = '3887282275 34468'
  mv "$dir/out" "$dir/season"

  run 60 timber --explain
  mv "$dir/out" "$dir/explained$cores"

  # The first timber is beyond the range, and the master is found to be too short for the second
  # while the first is still being dated.
  refuses 1 'beyond the range' --rings 9000 --years 9040 --samples 8
done
unset STET_CORES
cmp "$dir/explained1" "$dir/explained4"
grep -Fx '  missing 3559 (29%), after ring 163' "$dir/explained4"

# Most machines have no AVX-512, and run other instructions.
build narrow demo/main.stet --no-avx512
run 60 narrow --years 8000 --samples 400
cmp "$dir/out" "$dir/season"
run 60 narrow --explain
cmp "$dir/out" "$dir/explained4"
