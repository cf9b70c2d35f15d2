# Notes

## Open questions about the spec
None.

## Rules that must always hold
1. Nobody is convicted unless they confessed, or a motive, a means and an opportunity have all been
   surrendered against them. Nobody is sentenced twice for one pie.
2. A deal gives exactly what was offered, whether it's days off for a clue or a plea for confessing.
3. A clue earns leniency once, and only for the suspect who held it.
4. Computer suspects never see the clues in other hands. Given the same moves, nothing that they
   decide with depends on those hands, and that includes their random numbers.
5. Whoever is betrayed is freed from the oath of silence, and gets the next answer.
6. Within a night, the detective never makes the same offer twice running.
7. The fewest days of washing dishes, over all three nights, wins.
8. The player is shown nothing of another hand until the night is over.
9. No computer suspect informs on a partner at the question where they made the pact.
10. The ending never speaks of a negative number of days, and nobody's total is changed to suit it.
11. A bluff is told once, after all the lines of the answer that shows it, including any conviction,
    and before Crumb's next question or the end of the night. That goes for the player's bluffs too.
12. Blackmail only moves days between its two suspects, so the Hush column always adds up to zero.
13. Nobody pays a blackmailer without saying yes, and then they pay exactly the price asked.
14. A blackmailer who informs on somebody whose payment still stands repays exactly double, once.
15. A computer suspect who would pay a price would pay any lower one at that moment. None pays
    somebody who has no clues left, or informs on a payer at the question where they were paid.
16. With `--no-blackmail`, a game prints exactly what it did before there was blackmail, until one
    of the changes under "Old seeds" in README.md comes up. A seed deals the same hands either way.
17. The guide to prices changes nothing in the game. The same seed and moves bring the same replies,
    answers and totals as they did before there was a guide, until one of those changes comes up.
18. The guide names exactly the suspects whom the player can blackmail at that moment.
19. No computer suspect pays or confesses while safe, as README.md defines it.
20. Nobody is caught bluffing for not informing on their partner.

## Other rules that a player would notice
- Two different clues prove each point against a suspect. Once one is on file, the other is no use.
- Nobody is dealt a clue about themselves.
- Crumb pays nothing for a clue about somebody who has confessed or been convicted, and they can't
  be warned or blackmailed. They're still accused in their turn, and can still sell clues and
  blackmail others.
- A betrayed suspect's answer is an extra turn, and doesn't use up their turn in the round.
- A night ends after three rounds, or at the first silence or confession that leaves no case open.
- The oath is forfeited at most once a night, and is sworn again for each pie.
- The gang's forfeit for a broken oath or pact is apart from Crumb's leniency, and is shown before
  you answer.
- A total may go below zero, since a floor would shorten a deal.
- A plea is 9 days, plus 1 for each clue on file against the accused, give or take 2.
- A suspect has one pact at a time. It lasts until the night ends or either side breaks it.
- A computer suspect whose offer of a pact is accepted may still stay silent, confess or inform on
  somebody else, and may break the pact from their next question on. The player may break a new pact
  at once.
- The whole table overhears every pact offer, warning and demand. Each suspect can warn another once
  a night, and blackmail them once, whether or not they pay.
- A warning counts as a bluff each time that its target betrays you afterward and you don't answer
  with a clue about them, unless you've already given one that night, their case is closed or they
  have paid you or made a pact with you at this question. An offer that's refused excuses nothing,
  and nor does a pact with somebody else.
- A refused demand is a bluff unless the answer to that question is a clue about the refuser, even
  if the blackmailer gave one earlier. An answer is one bluff at most, and the warning's line wins.
- Neither asking nor paying lifts an oath. A suspect may pay, or be paid by, several others at once,
  and a payer and their blackmailer may still make a pact.
- If two suspects have paid each other, whoever informs first repays double, and the other keeps
  what they were paid.
- A confession or a conviction refunds nothing, and the silence stays bought. A blackmailer whose
  own clue convicts the payer still repays double.
- Breaking your word means informing on a partner, or on somebody whose payment stands. Breaking the
  oath doesn't count. The case files count that, and bluffs of both kinds, over the whole game.
- A clue that breaks both a pact and a bought silence costs both prices, and is one broken word.
- The guide is worked out from what the player can see, because of rule 8, and uses no chance. It
  gives 0 for everybody once the player has no clues left.
- Over many demands, the guide's price is paid at least two times in three, and one day more is paid
  less than half the time. At a single question, there may be no figure of which both are true.
- A computer suspect blackmails only when no pact or warning is worth its whisper, and never with an
  empty hand. It asks 1 to 3 days, by character, plus 1 for each clue on file against its target.
- Being safe changes nothing else. A safe suspect may still whisper or inform, and may be warned or
  blackmailed by anybody. Their refusal counts as any other does.
- After each night, the player is shown what the others still held against them. The computer
  suspects are not.
- Between nights, `table` shows the night that has just ended as it stood at the end, including its
  pacts and bought silences. Before the first night, it shows that night's empty files.
- Suspects who tie for the fewest days share the win.
- A winning total below zero is announced as days off, and any other as days of dishes. A player who
  loses with zero or less is told that they have no dishes to wash. The tables keep their minus
  signs.
- The seed is printed first. A player who looks ahead with it spoils only their own game.
- A line that isn't understood, or a move that's refused, doesn't use up the turn. The end of the
  input counts as `quit`, which exits with 0.
