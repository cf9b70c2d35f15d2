#!/bin/sh
# Tries the built program, $PROGRAM. It runs in an empty folder.
set -eu

"$PROGRAM" --help | grep -q usage
"$PROGRAM" --seed 1 > first
"$PROGRAM" --seed 1 > second
cmp first second
