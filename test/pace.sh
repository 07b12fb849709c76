#!/bin/sh
# Times passes from C++.
set -eu

hosts/cpp/build.sh dist/pace pace_test
dist/pace/pace_test
