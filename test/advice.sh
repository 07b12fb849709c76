#!/bin/sh
# Runs a station that's made from the code in README.md, so that its advice is tested as it's given.
# hosts.sh runs at the same time, so this builds in a folder of its own.
set -eu

# Prints the C++ in the section that has this heading.
code_under() {
  sed -n "/^## $1\$/,/^## /p" README.md | sed -n '/^```cpp$/,/^```$/p' | grep -v '^```'
}

stet build tiler.stet --lib c -o dist/advice/c
code_under 'Go on after a long outage' > dist/advice/outage.inc
code_under 'Replay a pass from files' > dist/advice/replay.inc
c++ -std=c++17 -O2 -Wall -Wextra -Werror -Idist/advice -Idist/advice/c hosts/cpp/advice_test.cpp \
  dist/advice/c/libtiler.a -pthread -o dist/advice/advice_test
dist/advice/advice_test
