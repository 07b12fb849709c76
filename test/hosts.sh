#!/bin/sh
# Builds the library for C++, and runs its callers. It runs in the package's folder.
set -eu

stet build tiler.stet --lib c -o dist/c
for name in tiler_test long_pass_test backlog_test ground_station; do
  c++ -std=c++17 -O2 -Wall -Wextra -Werror -Idist/c "hosts/cpp/$name.cpp" dist/c/libtiler.a \
    -pthread -o "dist/$name"
done

dist/tiler_test
dist/long_pass_test
dist/long_pass_test 256 30000  # About half of the pass is saturated.
dist/backlog_test

dist/ground_station dist > dist/ground_station.log
grep -qx '30 tiles, 0 rows refused' dist/ground_station.log
