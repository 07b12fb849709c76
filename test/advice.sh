#!/bin/sh
# Runs a station that's made from the code in README.md, so that its advice is tested as it's given.
set -eu

# Prints the C++ in the section that has this heading.
code_under() {
  sed -n "/^## $1\$/,/^## /p" README.md | sed -n '/^```cpp$/,/^```$/p' | grep -v '^```'
}

mkdir -p dist/advice
code_under 'Go on after a long outage' > dist/advice/outage.inc
code_under 'Replay a pass from files' > dist/advice/replay.inc
hosts/cpp/build.sh dist/advice advice_test
dist/advice/advice_test
