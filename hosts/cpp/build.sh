#!/bin/sh
# Usage, from the project's top: hosts/cpp/build.sh FOLDER NAME...
# Builds the library in FOLDER/c, and each hosts/cpp/NAME.cpp as FOLDER/NAME. A program can include
# the files that are in FOLDER. The scripts in test/ run at the same time, so each needs its own.
set -eu

folder=$1
shift

stet build tiler.stet --lib c -o "$folder/c"
for name in "$@"; do
  c++ -std=c++17 -O2 -Wall -Wextra -Werror -I"$folder" -I"$folder/c" "hosts/cpp/$name.cpp" \
    "$folder/c/libtiler.a" -pthread -o "$folder/$name"
done
