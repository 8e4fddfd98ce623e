#!/bin/sh
# Runs each of README.md's examples in a project that adds this package, as a user's would, and
# compares what it prints with the block that follows it.
set -eu

package=$PWD
work=$(mktemp -d)
trap 'rm -rf "$work"' EXIT
cd "$work"

awk '
  /^```stet/ { file = "example" ++count ".stet"; next }
  /^```text/ { file = "example" count ".out"; next }
  /^```/ { file = ""; next }
  file { print > file }
' "$package/README.md"

stet new user tool empty
cd user
stet add "$package" dsp/multirate
for example in ../example*.stet; do
  cp "$example" src/main.stet
  stet run src/main.stet > ../printed
  diff "${example%.stet}.out" ../printed
done
