# Notes

## Open questions about the spec
None.

## Rules that must always hold
1. Nobody is convicted unless they confessed, or a motive, a means and an opportunity have all been
   surrendered against them. Nobody is sentenced twice for one pie.
2. A deal gives exactly what was offered, whether it's days off for a clue or a plea for confessing.
3. A clue earns leniency once, and only for the suspect who held it.
4. Computer suspects never see the clues in other hands. Given the same moves, nothing that they
   decide with depends on those hands, and that includes their random numbers.
5. The player is shown nothing of another hand until the night is over.
6. Whoever is betrayed is freed from the oath of silence, and gets the next answer.
7. Within a night, the detective never makes the same offer twice running.
8. The fewest days of washing dishes, over all three nights, wins.
9. The ending never speaks of a negative number of days, and nobody's total is changed to suit it.
10. Anybody's bluff is told once, after all the lines of the answer that shows it, including any
    conviction, and before Crumb's next question or the end of the night.
11. Nobody is caught bluffing for not informing on their partner.
12. Nobody pays a blackmailer without saying yes, and then they pay exactly the price asked. Days
    only move between those two, so the Hush column always adds up to zero.
13. A blackmailer who informs on somebody whose payment still stands repays exactly double, once.
14. No computer suspect informs on a partner or a payer at the question where they made the pact or
    were paid.
15. A computer suspect who would pay a price would pay any lower one at that moment. None pays
    somebody who has no clues left.
16. No computer suspect pays or confesses while safe, as README.md defines it.
17. The guide to prices names exactly the suspects whom the player can blackmail at that moment, and
    changes nothing in the game.
18. Old seeds replay, as README.md promises under "Old seeds". A seed deals the same hands with
    blackmail or without.

## Other rules that a player would notice
Clues and turns:
- Two different clues prove each point against a suspect. Once one is on file, the other is no use.
- Crumb pays nothing for a clue about somebody whose case is closed. They're still accused in their
  turn, and can sell clues and blackmail others.
- A betrayed suspect's answer is an extra turn, and doesn't use up their turn in the round.
- A night ends early at the first silence or confession that leaves no case open.
- The oath is forfeited at most once a night. The gang's price for a broken oath or pact is apart
  from Crumb's leniency, and is shown before you answer.

Pacts and hush money:
- The whole table overhears every whisper.
- The player may break a new pact at once, and a computer suspect from their next question on.
- Neither asking nor paying lifts an oath. A suspect may pay, or be paid by, several others at once,
  and a payer and their blackmailer may make a pact.
- If two suspects have paid each other, whoever informs first repays double, and the other keeps
  what they were paid.
- A confession or a conviction refunds nothing, and the silence stays bought. A blackmailer whose
  own clue convicts the payer repays double too.
- A computer suspect blackmails only when no pact or warning is worth its whisper, and never with an
  empty hand. It asks 1 to 3 days, by character, plus 1 for each clue on file against its target.
- The guide uses no chance. Over many demands, its price is paid at least two times in three, and
  one day more is paid less than half the time. At a single question, there may be no figure of
  which both are true.

Bluffs and broken words:
- A warning counts as a bluff each time that its target betrays you afterward and you don't answer
  with a clue about them, unless you've already given one that night, their case is closed or they
  have paid you or made a pact with you at this question. An offer that's refused excuses nothing,
  and nor does a pact with somebody else.
- An earlier clue about the refuser doesn't make good on a demand.
- An answer is one bluff at most. If it drops both a warning and a demand, it's told as the warning.
- Breaking your word means informing on a partner, or on somebody whose payment stands. A clue that
  does both costs both prices, and is one broken word. Breaking the oath doesn't count.
- The case files count broken words, and bluffs of both kinds, over the whole game.

The screen and the score:
- After each night, the player is shown what the others still held against them. The computer
  suspects are not.
- Between nights, `table` includes the last night's pacts and bought silences. Before the first
  night, it shows that night's empty files.
- A total may go below zero, since a floor would shorten a deal, and a table shows its minus sign.
- A winning total below zero is announced as days off, and any other as days of dishes. A player who
  loses with zero or less is told that they have no dishes to wash.
- A line that isn't understood, or a move that's refused, doesn't use up the turn or the whisper.
- The end of the input counts as `quit`, which exits with 0.
