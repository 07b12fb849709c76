#!/bin/sh
# Runs the full-size pass from C++ with its overlaps cut, and about half of it saturated.
# hosts.sh runs at the same time, so this builds in a folder of its own.
set -eu

stet build tiler.stet --lib c -o dist/cut/c
c++ -std=c++17 -O2 -Wall -Wextra -Werror -Idist/cut/c hosts/cpp/long_pass_test.cpp \
  dist/cut/c/libtiler.a -pthread -o dist/cut/long_pass_test
dist/cut/long_pass_test 256 30000 cut
