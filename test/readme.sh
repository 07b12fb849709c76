#!/bin/sh
# Runs the code and the commands in README.md, so that they're tested as they're given.
set -eu

# Prints the blocks of this language, in the section that has this heading.
code_under() {
  sed -n "/^## $2\$/,/^## /p" README.md | sed -n '/^```'"$1"'$/,/^```$/p' | grep -v '^```'
}

folder=dist/readme
mkdir -p $folder

# The first example is shown in full, and its commands print what's shown.
code_under cpp 'Run a first pass' | diff - hosts/cpp/first_pass.cpp
code_under sh 'Run a first pass' > $folder/first_pass.sh
sh -e $folder/first_pass.sh > $folder/first_pass.log
code_under text 'Run a first pass' | diff - $folder/first_pass.log

# A station that's made from the advice gets through outages and replays.
code_under cpp 'Go on after a long outage' > $folder/outage.inc
code_under cpp 'Replay a pass from files' > $folder/replay.inc
hosts/cpp/build.sh $folder advice_test
$folder/advice_test
