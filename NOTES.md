# Notes

## Open questions about the spec
- **What does "frees its victim to talk" mean?** Taken here as two things. Every suspect starts a
  night under an oath of silence, which it costs days to break, and being betrayed lifts it. The
  victim is also accused next, out of turn, and so can answer at once.
- **Can leniency take a total below zero?** Yes, since a floor would shorten a deal that has to be
  honored exactly. A negative total is days off.
- **May the gang punish somebody who takes a deal?** Yes. The forfeit for a broken oath or pact is
  separate from the detective's leniency, and is shown before you answer.

## Rules that must always hold
1. Nobody is convicted unless they confessed, or a motive, a means and an opportunity have all been
   surrendered against them. Nobody is sentenced twice for one pie.
2. A deal gives exactly what was offered, whether it's days off for a clue or a plea for confessing.
3. A clue earns leniency once, and only for the suspect who held it.
4. Computer suspects never see the clues in other hands.
5. Whoever is betrayed is free to talk, and is asked next.
6. The detective never makes the same offer twice running.
7. The fewest days of washing dishes wins.
