#!/bin/sh
# Builds the library for C++, and runs its callers. It runs in the package's folder.
set -eu

stet build tiler.stet --lib c -o dist/c
for name in tiler_test long_pass_test backlog_test ground_station; do
  c++ -std=c++17 -O2 -Wall -Wextra -Werror -Idist/c "hosts/cpp/$name.cpp" dist/c/libtiler.a \
    -pthread -o "dist/$name"
done

dist/tiler_test

# The full-size passes run side by side, to save time. About half of the first two is saturated.
dist/long_pass_test 256 30000 shifted &
shifted_pass=$!
dist/long_pass_test 256 30000 &
saturated_pass=$!
dist/long_pass_test
wait "$saturated_pass"
wait "$shifted_pass"

dist/backlog_test

dist/ground_station dist > dist/ground_station.log
grep -qx '30 tiles, 0 rows refused' dist/ground_station.log

# The mask's picture shows the middle of the cloud as saturated in every band. It has a header of 15
# bytes, and is 768 pixels wide.
test "$(od -An -tu1 -j $((15 + 3 * (190 * 768 + 250))) -N 3 dist/mask.ppm | tr -d ' ')" = 220220220
