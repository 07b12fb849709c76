#!/bin/sh
# Builds the library for C++, and runs its callers. It runs in the package's folder.
set -eu

stet build tiler.stet --lib c -o dist/c

compile() {
  name=$1
  shift
  c++ -std=c++17 -O2 -Wall -Wextra -Werror "$@" -Idist/c "hosts/cpp/$name.cpp" dist/c/libtiler.a \
    -pthread -o "dist/$name"
}

compile tiler_test
dist/tiler_test

compile long_pass_test
dist/long_pass_test
