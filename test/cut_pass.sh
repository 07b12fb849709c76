#!/bin/sh
# Runs the full-size pass from C++ with its overlaps cut, and about half of it saturated.
set -eu

hosts/cpp/build.sh dist/cut long_pass_test
dist/cut/long_pass_test 256 30000 cut
