#!/bin/sh
# Old seeds replay, with blackmail or without. Change a checksum only for a change that README.md
# lists under "Old seeds", and only after comparing these games with the previous program's.
set -eu

for _ in $(seq 100); do printf 's\nno\n'; done > quiet
for _ in $(seq 100); do
  printf 'yes\nblackmail a 3\nb c 1\npact b\nwarn d\nwarn e\n2\ntable\nno\nhelp\nwarn a\ns\n'
done > busy

play() { "$PROGRAM" --no-blackmail --suspects "$1" --seed "$2" < "$3"; }
play_with_blackmail() { "$PROGRAM" --suspects "$1" --seed "$2" < "$3"; }

play_many() {
  for suspects in 3 4 5 6; do
    for seed in $(seq 0 49); do "$1" "$suspects" "$seed" "$2"; done
  done
}

check() {
  sum=$(cksum)
  if [ "$sum" != "$2" ]; then echo "$1 changed: the checksum is now $sum"; exit 1; fi
}

play 3 18 quiet | check 'the quiet game with seed 18' '634598351 25988'
play_many play quiet | check 'the quiet games' '282022017 6413539'
play_many play busy | check 'the busy games' '1915930859 11690947'
play_many play_with_blackmail quiet | check 'the quiet games with blackmail' '3901111155 8626337'
play_many play_with_blackmail busy | check 'the busy games with blackmail' '3125422188 15483309'
