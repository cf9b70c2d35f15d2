# Reviews

## 2027-01-09, at 7ee779b: no bug found

### What was tried
- 18,000 whole games through the built program, at 3 to 6 seats, with quiet, talkative, careful and
  random players. A separate tally, kept from the printed lines, checked the case files, accounts,
  deals, convictions, payments, bluffs, turns, winners, the guide's names and the 79 columns.
- About 110,000 demands in those games. The guide's price was paid 87% of the time, and a day more
  27%. Both bounds held when split by seats, suspect, figure, night, turn, clues on file or style.
- 600 games of mixed good and bad input, some cut short, with negative and very large seeds. They
  match the program from before the guide, apart from the guide. With `--no-blackmail`, they match
  the one from before blackmail.
- Bad options, odd text, a folder as input, the game piped into itself, and 40,000 lines at one
  question.

### For the owner to decide
No written rule forbids these, but a player could notice each. Changing 1 would change how old seeds
play, and changing 3 would change what they print.

1. **A computer suspect pays for a silence that can't help them.** Run `--seed 0`, and type Enter,
   `no`, `b Dudley 2`, `s`, `b Agatha 1`, `s`, `s`, `no`, `no`, `b Clem 5`. Clem pays 5 days. But
   nobody has a turn left, and only one clue is on file against him. At worst you add a second, he
   stays silent, and the night ends. In 1,000 games at four seats, a silent player who followed the
   guide made 45 such demands, and 36 were paid. NOTES.md rules out a confession that's as
   needless as this. Should it rule out the payment too?
2. **At one common opening, the guide's price isn't paid two times in three.** Run
   `--suspects 3 --seed 18`, and type Enter and `b a 3`. The guide says `Agatha 3`, and she refuses.
   Over seeds 0 to 5,999 at three seats, 573 games open by accusing you with that figure shown. She
   pays 3 days in 325 of them (57%), and 2 days in all. So no figure meets both of the ticket's
   bounds, which is the gap that NOTES.md names. Since a refusal is dear, should the guide show the
   lower figure there?
3. **Between nights, `table` shows the night that hasn't begun.** Run `--suspects 3 --seed 10`, and
   type Enter, `s`, `no`, `no`, `s`, `no`, `s`, `no`, `s`, `table`. The accounts have just given
   totals of 7, 5 and 7. The table directly below has empty files, and totals of 14, 12 and 14,
   before night 2 or its 7 days have been announced. The score isn't affected. Should it show the
   night that has just ended?
