#!/bin/sh
# Plays the built program, $PROGRAM. It runs in an empty folder.
set -eu

"$PROGRAM" --help | grep -q usage

# The largest table plays to the end, and the same seed gives the same game.
for _ in $(seq 100); do printf 'yes\n1\n2\ns\n'; done > moves
"$PROGRAM" --suspects 6 --seed 1 < moves > first
"$PROGRAM" --suspects 6 --seed 1 < moves > second
"$PROGRAM" --suspects 6 --seed 2 < moves > other
grep -q ' won, with ' first
cmp first second
if cmp -s first other; then echo 'two seeds gave one game'; exit 1; fi

# A game with no seed says which it chose, and can be replayed.
"$PROGRAM" < moves > first
seed=$(sed -n '1s/.*(game \(.*\))/\1/p' first)
"$PROGRAM" --seed "$seed" < moves | cmp - first

# A line of ten million bytes that aren't text is just a wrong answer.
{ echo; head -c 10000000 /dev/zero | tr '\0' '\377'; echo; cat moves; } | "$PROGRAM" --seed 1 > long
grep -q 'not one of your choices' long
grep -q ' won, with ' long
