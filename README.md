# Who Cracks First

A game of nerve, played a line at a time in a terminal. You and two to five computer suspects stole
the pie, each of you holds clues against the others, and Inspector Crumb accuses you one after
another. After three pies, the fewest days of washing dishes wins.

    stet build
    tmp/main                         # four suspects, and a new game each time
    tmp/main --suspects 6 --seed 7   # 3 to 6 suspects. The same seed and moves replay a game

## How to play
Each pie costs everybody 7 days to begin with, and is three rounds of accusations. Crumb's offer is
1 to 6 days off for a clue. It tends to rise while nobody talks, and to fall when somebody does.

| Type | To |
|-|-|
| `s` | Stay silent. |
| `c` | Confess, for the 7 to 13 days that he names. Nobody can convict you after that. |
| `1` to `4` | Surrender that clue, for the days off that he names. |
| `pact NAME` | Offer to keep quiet about each other tonight. Answer an offer with `yes` or `no`. |
| `warn NAME` | Threaten to hit back if they talk. You may be bluffing. |
| `table`, `help`, `quit` | See the case files, read the rules, or leave. |

- A motive, a means and an opportunity on file convict a suspect, for 20 days. You hold four clues,
  and a third of the deck is never dealt, so the case against you may be impossible to complete.
- Everybody has sworn silence, and the gang charges 4 days for cracking. Whoever is betrayed is
  freed from that oath, and answers next. Breaking a pact costs 3 days.
- You get one pact offer or one warning before each answer. A name's first letter is enough.
- Computer suspects count the clues, and read your warnings and silences, to estimate what you hold.
  They remember betrayals, broken pacts and called bluffs from one night to the next.

## What's proved, and what's tested
Proved, for every move that the rules engine completes:
- A suspect who hasn't confessed is convicted exactly when all three kinds of clue have been
  surrendered against them. Nobody confesses but by their own move, and a verdict never changes.
- Surrendering a clue takes off exactly the days offered, and adds only the gang's forfeit.
  Confessing adds exactly the plea. Nobody else's days change, unless the move convicts them.
- A clue is paid for at most once a night, and only to its holder, who is never refused if it adds
  to an open case. A refused move changes nothing.
- Whoever is betrayed is freed from the oath and from any pact with the betrayer, and is asked next.
- Within a night, the days offered for a clue change after every answer.
- A computer suspect decides from its own view of the table, and that view is the same whatever the
  other hands hold, given the same moves.
- Of a list of totals, the winners are exactly those with the fewest days.

Only tested: the deal, the order of turns, the size of each forfeit, adding up the three nights,
reading commands, and that the printed offers, deals and totals agree. So are the computer suspects'
estimates and judgment, and that a game always ends without a crash.
