#!/bin/sh
# Runs the built program, $PROGRAM, in an empty folder.
set -eu

echo 'The quick brown fox jumps over the lazy dog.' > pangram
"$PROGRAM" pangram > out
grep -q '35 letters' out
