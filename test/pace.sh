#!/bin/sh
# Times passes from C++. hosts.sh runs at the same time, so this builds in a folder of its own.
set -eu

stet build tiler.stet --lib c -o dist/pace/c
c++ -std=c++17 -O2 -Wall -Wextra -Werror -Idist/pace/c hosts/cpp/pace_test.cpp \
  dist/pace/c/libtiler.a -pthread -o dist/pace/pace_test
dist/pace/pace_test
