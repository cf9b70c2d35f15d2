#!/bin/sh
# How the computer suspects blackmail and pay, over seeds 0 to 999 at four seats.
set -eu

# Whichever line is out of place is refused, which costs nothing.
for _ in $(seq 100); do printf 's\nno\n'; done > quiet
for _ in $(seq 100); do printf 'no\nb a 3\nb b 3\nb c 3\nb d 3\nb e 3\ns\n'; done > greedy

play_all() { for seed in $(seq 0 999); do "$PROGRAM" --seed "$seed" < "$1"; done; }

# A blackmailer held nothing on the player if they neither filed nor kept such a clue that night.
play_all quiet | awk '
  /^WHO CRACKS FIRST/ { is_counted = 0 }
  /^=== Night/ { split("", asked); split("", informed) }
  / won, with / { finished++ }
  / leaned toward you: / { asked[$1] = 1; if (!is_counted++) games++ }
  /, and got .* off\.$/ { speaker = $1 }
  /^  Crumb filed your / { informed[speaker] = 1 }
  / was holding nothing on you/ && ($1 in asked) && !($1 in informed) { empty++ }
  / PAID / && $1 != "You" { paid++ }
  / refused to pay/ && $1 != "You" { refused++ }
  END {
    print "blackmailed in " games " games, " empty " times with nothing held"
    print "among themselves, " paid " paid and " refused " refused"
    fifth = (paid + refused) / 5
    is_mixed = fifth > 0 && paid >= fifth && refused >= fifth
    exit !(finished == 1000 && games > 500 && empty > 0 && is_mixed)
  }'

play_all greedy | awk '
  /^=== Night/ { night = $3 }
  / won, with / { finished++ }
  /^  You leaned toward / { asked[night]++ }
  / PAID you / { paid[night]++ }
  END {
    print "paid " paid[1] " of " asked[1] " on night 1, and " paid[3] " of " asked[3] " on night 3"
    exit !(finished == 1000 && paid[3] / asked[3] < paid[1] / asked[1])
  }'
