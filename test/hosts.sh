#!/bin/sh
# Builds the library for C++, and runs its callers. It runs in the package's folder.
set -eu

hosts/cpp/build.sh dist/hosts tiler_test vector_test long_pass_test backlog_test ground_station
dist/hosts/tiler_test
dist/hosts/vector_test

# The full-size passes run side by side, to save time. About half of the first two is saturated.
dist/hosts/long_pass_test 256 30000 shifted &
shifted_pass=$!
dist/hosts/long_pass_test 256 30000 &
saturated_pass=$!
dist/hosts/long_pass_test
wait "$saturated_pass"
wait "$shifted_pass"

dist/hosts/backlog_test

dist/hosts/ground_station dist/hosts > dist/hosts/ground_station.log
grep -qx '30 tiles, 0 rows refused' dist/hosts/ground_station.log

# The mask's picture shows the middle of the cloud as saturated in every band. It has a header of 15
# bytes, and is 768 pixels wide.
middle=$(od -An -tu1 -j $((15 + 3 * (190 * 768 + 250))) -N 3 dist/hosts/mask.ppm | tr -d ' ')
test "$middle" = 220220220
