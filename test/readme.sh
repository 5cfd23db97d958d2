#!/bin/sh
# Runs each program in README.md as a new user would, and compares what it prints with the text
# block that follows it.
set -e
package=$PWD
dir=$(mktemp -d)
trap 'rm -rf "$dir"' EXIT
cd "$dir"
stet new . tool empty
stet add "$package" me/lognum

mkdir examples
awk '
  /^```stet$/ { file = "examples/" (++count) ".stet"; next }
  /^```text$/ { file = "examples/" count ".expected"; next }
  /^```/ { file = "" }
  file { print > file }
' "$package/README.md"

for example in examples/*.stet; do
  cp "$example" src/main.stet
  stet run > printed
  diff "${example%.stet}.expected" printed
done
