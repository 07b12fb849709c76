#!/bin/sh
# Times the full-size passes, in a few minutes and about 3 GB. Run it from the project's top.
set -eu

hosts/cpp/build.sh dist/slow pace_test
dist/slow/pace_test full
