# Reviews

The owner has decided all six of the questions below. The guide's figure in 2 stays, since its
bounds are about many demands. The other five were changed, as README.md says under "Old seeds".

## 2027-01-09, at 7ee779b: no bug found

### What was tried
- 18,000 whole games through the built program, at 3 to 6 seats, with quiet, talkative, careful and
  random players. A separate tally, kept from the printed lines, checked the case files, accounts,
  deals, convictions, payments, bluffs, turns, winners, the guide's names and the 79 columns.
- About 110,000 demands in those games. The guide's price was paid 87% of the time, and a day more
  27%. Both bounds held when split by seats, suspect, figure, night, turn, clues on file or style.
- 600 games of mixed good and bad input, some cut short, with negative and very large seeds. They
  match the program from before the guide, apart from the guide. With `--no-blackmail`, they match
  the one from before blackmail.
- Bad options, odd text, a folder as input, the game piped into itself, and 40,000 lines at one
  question.

### For the owner to decide
No written rule forbids these, but a player could notice each. Changing 1 would change how old seeds
play, and changing 3 would change what they print.

1. **A computer suspect pays for a silence that can't help them.** Run `--seed 0`, and type Enter,
   `no`, `b Dudley 2`, `s`, `b Agatha 1`, `s`, `s`, `no`, `no`, `b Clem 5`. Clem pays 5 days. But
   nobody has a turn left, and only one clue is on file against him. At worst you add a second, he
   stays silent, and the night ends. In 1,000 games at four seats, a silent player who followed the
   guide made 45 such demands, and 36 were paid. NOTES.md rules out a confession that's as
   needless as this. Should it rule out the payment too?
2. **At one common opening, the guide's price isn't paid two times in three.** Run
   `--suspects 3 --seed 18`, and type Enter and `b a 3`. The guide says `Agatha 3`, and she refuses.
   Over seeds 0 to 5,999 at three seats, 573 games open by accusing you with that figure shown. She
   pays 3 days in 325 of them (57%), and 2 days in all. So no figure meets both of the ticket's
   bounds, which is the gap that NOTES.md names. Since a refusal is dear, should the guide show the
   lower figure there?
3. **Between nights, `table` shows the night that hasn't begun.** Run `--suspects 3 --seed 10`, and
   type Enter, `s`, `no`, `no`, `s`, `no`, `s`, `no`, `s`, `table`. The accounts have just given
   totals of 7, 5 and 7. The table directly below has empty files, and totals of 14, 12 and 14,
   before night 2 or its 7 days have been announced. The score isn't affected. Should it show the
   night that has just ended?

## 2027-01-09, at ba7e171: no bug found

This review looked where the one above didn't.

### What was tried
- The game in a pseudo-terminal: prompts, Ctrl-C, Ctrl-D in the middle of a line, stopping and
  resuming, resizing, pasting, arrow keys and 75 idle seconds. Also capitals, CRLF, non-blocking or
  closed input, and full or closed output.
- How the computer suspects behave, over 18,000 games at 3 to 6 seats, against quiet, treacherous,
  threatening and mixed players. They kept to NOTES.md on asking prices, empty hands, new pacts and
  payments, and when they may confess. Agatha never broke her word.
- In those games, the reveal after each night against the clues left and the player's hand, and the
  longest menu rows. A seed dealt the player the same hands whatever the moves, with or without
  blackmail, and hands didn't carry over to the next night or the next seed.
- The guide, over about 65,000 demands, after a bluff, a broken word, a warning, a betrayal either
  way or paying the target, and with a closed case or one clue left. Both bounds held in each, at
  every size of table.
- Whether the game can be won, or won by a trick. A simple player who follows the guide wins 20% to
  37% of games, by seats, and 7% to 19% without blackmailing. Always confessing wins under 5%.

### For the owner to decide
These follow NOTES.md as it's written, and the three above are still open. Changing 4 or 5 would
change how old seeds play, and changing 6 would change what they print.

4. **Making a pact with your betrayer, and keeping it, counts as a bluff.** Run
   `--suspects 6 --seed 862`, and type Enter, `w Clem`, `4`, `no`, `no`, `p Clem`, `s`. You warned
   Clem, he informed on you, and he has now shaken on a pact. Silence is told as a bluff, though you
   hold his motive, and the only other way out is to break the pact. Both stay on your record, and
   the menu doesn't mention the bluff. Had he paid you instead, silence would have been excused.
   Computer suspects can't avoid it, because of rule 9: at `--seed 310`, type Enter, `p Basil`, `s`,
   and watch Elspeth. Should a new pact excuse the warning, as a payment does?
5. **Clem can still confess when silence is sure to be safe.** Run `--suspects 3 --seed 6816`, and
   type Enter, `s`, `no`, `no`, `no`, `s`, `s`. He confesses for 8 days, with one clue on file.
   Conviction takes two more, but the others have just one turn left between them, and his silence
   would end any run of betrayals. NOTES.md rules this out only when they have no turn left. It's
   rare: 6 of 57,729 confessions, in 40,000 more games with a silent player, all at three seats.
   Should the rule count the turns left against the clues still needed?
6. **A suspect can be "100% sure" and wrong.** Run `--suspects 3 --seed 128`, and type Enter, `yes`,
   `w Clem`, `s`, `w Elspeth`, `s`, `s`. Clem "was 100% sure you could hit back", but all four of
   your clues are about Elspeth. That happened in 18 of about 2,200 such lines, and might make a
   player doubt the reveal. The score isn't affected. Should a mere guess stop at 99%?
