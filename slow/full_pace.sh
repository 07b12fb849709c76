#!/bin/sh
# Times the full-size passes, in a few minutes and about 3 GB. Run it from the project's top.
set -eu

stet build tiler.stet --lib c -o dist/slow/c
c++ -std=c++17 -O2 -Wall -Wextra -Werror -Idist/slow/c hosts/cpp/pace_test.cpp \
  dist/slow/c/libtiler.a -pthread -o dist/slow/pace_test
dist/slow/pace_test full
