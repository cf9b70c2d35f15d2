# Who Cracks First

A game of nerve, played a line at a time in a terminal. You and two to five computer suspects stole
the pie, each of you holds clues against the others, and Inspector Crumb accuses you one after
another. After three pies, the fewest days of washing dishes wins.

    stet build
    tmp/main                         # four suspects, and a new game each time
    tmp/main --suspects 6 --seed 7   # 3 to 6 suspects. The same seed and moves replay a game
    tmp/main --no-blackmail          # the game as it was before blackmail, so old seeds replay

## How to play
Each pie costs everybody 7 days to begin with, and is three rounds of accusations. Crumb's offer is
1 to 6 days off for a clue. It tends to rise while nobody talks, and to fall when somebody does.

| Type | To |
|-|-|
| `s` | Stay silent. |
| `c` | Confess, for the 7 to 13 days that he names. Nobody can convict you after that. |
| `1` to `4` | Surrender that clue, for the days off that he names. |
| `pact NAME` | Offer to keep quiet about each other tonight. Answer an offer with `yes` or `no`. |
| `warn NAME` | Threaten to hit back if they talk. You may be bluffing. |
| `blackmail NAME DAYS` | Ask them to wash 1 to 6 days of your dishes, or you talk. `b` will do. |
| `table`, `help`, `quit` | See the case files, read the rules, or leave. |

- A motive, a means and an opportunity on file convict a suspect, for 20 days. You hold four clues,
  and a third of the deck is never dealt, so the case against you may be impossible to complete.
- Everybody has sworn silence, and the gang charges 4 days for cracking. Whoever is betrayed is
  freed from that oath, and answers next. Breaking a pact costs 3 days.
- You get one pact offer, warning or demand before each answer. A name's first letter is enough.
- Computer suspects count the clues, and read your threats and silences, to estimate what you hold.
  They remember betrayals, broken words and called bluffs from one night to the next. The case files
  show how often each suspect has been caught bluffing or breaking their word.

### Blackmail
You can try it on each suspect once a night, if their case is open and they aren't your partner. You
needn't hold anything on them. They reply at once, and then you answer Crumb. The computer suspects
blackmail too, and you answer them with `yes` or `no`.

- If they pay, those days move from you to them, in the Hush column. Your silence is then bought
  until the night ends, or until one of you informs on the other.
- If you inform on them first, twice the days move back, which the menu shows as `repay +6`, and
  it's remembered like a broken pact. If they inform on you first, you keep the days and may talk.
- If they refuse, any answer but a clue about them is a bluff.
- Computer suspects pay more when they're close to conviction and think that you hold something, and
  less if you've bluffed or broken your word.

Whenever you can blackmail somebody, the menu has a guide to prices:

    Or whisper a price: blackmail Clem/Elspeth DAYS (1 to 6)
    Likely to pay, at most: Clem 3, Elspeth 2.

Each figure is the highest price that the suspect is likely to pay if you ask now, or 0 if even 1
day is unlikely. It follows who they are, how close they are to conviction and your own record, and
uses only what you can see. It's no promise, and you can still ask any price. Over 1,000 games at
four seats, asking for the highest figure was paid 86% of the time, and asking for a day more 26%.

## What's proved, and what's tested
The proofs cover the calls that return. That a game always ends, without a crash, is only tested.

Proved of every move:
- The move that's played is the one that was chosen.
- A suspect who hasn't confessed is convicted exactly when all three kinds of clue have been
  surrendered against them. Nobody confesses but by their own move, and a verdict never changes.
- Surrendering a clue takes off exactly the days offered, and adds only the gang's forfeit, which is
  4 days for the oath and 3 for a pact, and any repayment. Confessing adds exactly the plea. Nobody
  else's days change, unless the move convicts them or moves hush money.
- Hush money moves only between a blackmailer and their target, and always adds up to zero. It moves
  when the target says yes, by exactly the price asked. It moves back, doubled, when the blackmailer
  informs on somebody whose payment stands. A payment stands until either informs on the other, so
  it's repaid once at most. That the Hush column prints these numbers is only tested.
- A clue is paid for at most once a night, and only to its holder, who is never refused if it adds
  to an open case. No clue leaves a hand in any other way. A refused move changes nothing.
- Whoever is due to answer may stay silent, and may confess if their case is open. The plea is 9
  days, plus 1 for each clue on file against them, give or take 2.
- Whoever is betrayed is freed from the oath and from any pact with the betrayer, and is asked next.
  Within a night, only a betrayal ends an oath or a pact. A pact takes a yes from the suspect who
  was offered it.
- Whoever is due to answer may whisper once to another suspect: a pact exactly when neither has one,
  a warning exactly when it's their first to that suspect tonight and that case is open, or a demand
  on the same terms, if the game has blackmail and they aren't partners. Whoever is asked may always
  say no. A bluff is recorded exactly when NOTES.md says, once, and after the answer that shows it.
  That it's printed there is only tested.
- Within a night, the days offered for a clue change after every answer.

Proved of the hidden hands:
- Nobody is dealt a clue about themselves, or one that's in another hand. That each hand has four
  different clues is only tested.
- A computer suspect chooses a legal move, from its own view and in its own character. Given the
  same moves so far, it chooses the same one whatever the others hold or held.
- When a computer suspect's offer of a pact is accepted, its answer to that question isn't a clue
  about that partner. That it may still break the pact later is only tested.
- When a computer suspect is paid, its answer to that question isn't a clue about the payer. One
  that would pay a price would pay any lower one at that moment. None pays a blackmailer whom the
  case files show holding no clues. That this count is right, and that they ever pay, is only
  tested.
- The deal, the detective and each computer decision ask for different streams of the seed. That
  they get different numbers is only tested, and their independence is left to the generator.
- The terminal's code can't ask for another hand until the night is over. It could still work one
  out, from the seed or by trying moves on a copy of the night. That it shows none is only tested.

Proved of the guide to prices:
- It names exactly the suspects whom you can blackmail at that moment, each with a figure from 0 to
  6, which is 0 if the case files show you holding no clues. That the menu prints those names and
  figures, and how often they come true, is only tested.
- Given the same moves and your own hand, it's the same whatever the others hold.
- However often it's shown, your move is made in the game as it stood before. That a seed brings the
  same replies, answers and totals as before there was a guide is only tested.

Proved of a whole game:
- Each night's case files and events are carried into the next, which starts with everybody sworn,
  no pacts, no hush money and nothing on file. What the computer suspects make of those events is
  only tested.
- The ending is given each suspect's days over all three nights, and the winners of a list of totals
  are exactly those with the fewest. That it prints their names is only tested.
- The function that puts a number of days into words is never given a negative one. That the ending
  uses it, and gives the true totals as days off or days of dishes, is only tested.

Also only tested: the order of turns and when a night ends, the 7 days for a pie and the 20 for a
conviction, the record of events other than warnings, demands and bluffs, reading commands, all the
printed text, the computer suspects' estimates and judgment, and that `--no-blackmail` replays old
games.

Checked as the game runs, which would stop if one failed: that the player and the computer suspects
move only in their turn, that nobody pays for a silence that they've already bought, and that a
night is over before the next begins.
