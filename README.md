# Who Cracks First

A game of nerve, played a line at a time in a terminal. You and two to five computer suspects stole
the pie, each of you holds clues against the others, and Inspector Crumb accuses you one after
another. After three pies, the fewest days of washing dishes wins.

    stet build
    tmp/main                         # four suspects, and a new game each time
    tmp/main --suspects 6 --seed 7   # 3 to 6 suspects. The same seed and moves replay a game
    tmp/main --no-blackmail          # the game as it was before blackmail, for "Old seeds" below

## How to play
Each pie costs everybody 7 days to begin with, and is three rounds of accusations. Crumb's offer is
1 to 6 days off for a clue. It tends to rise while nobody talks, and to fall when somebody does.

| Type | To |
|-|-|
| `s` | Stay silent. |
| `c` | Confess, for the 7 to 13 days that he names. Nobody can convict you after that. |
| `1` to `4` | Surrender that clue, for the days off that he names. |
| `pact NAME` | Offer to keep quiet about each other tonight. Answer an offer with `yes` or `no`. |
| `warn NAME` | Threaten to hit back if they talk. You may be bluffing. |
| `blackmail NAME DAYS` | Ask them to wash 1 to 6 days of your dishes, or you talk. `b` will do. |
| `table`, `help`, `quit` | See the case files, read the rules, or leave. |

- A motive, a means and an opportunity on file convict a suspect, for 20 days. You hold four clues,
  and a third of the deck is never dealt, so the case against you may be impossible to complete.
- Everybody has sworn silence, and the gang charges 4 days for cracking. Whoever is betrayed is
  freed from that oath, and answers next. Breaking a pact costs 3 days.
- You get one pact offer, warning or demand before each answer. A name's first letter is enough.
- Computer suspects count the clues, and read your threats and silences, to estimate what you hold.
  They remember betrayals, broken words and called bluffs from one night to the next. The case files
  show how often each suspect has been caught bluffing or breaking their word.
- A suspect is safe when silence is sure to see them through. Count each other suspect's turns left
  tonight, including the question now being put, but no more turns than they hold clues. Safe means
  that these add up to fewer than the clues still needed for a conviction. A computer suspect who's
  safe neither confesses nor pays a blackmailer. You still may.

### Blackmail
You can try it on each suspect once a night, if their case is open and they aren't your partner. You
needn't hold anything on them. They reply at once, and then you answer Crumb. The computer suspects
blackmail too, and you answer them with `yes` or `no`.

- If they pay, those days move from you to them, in the Hush column. Your silence is then bought
  until the night ends, or until one of you informs on the other.
- If you inform on them first, twice the days move back, which the menu shows as `repay +6`, and
  it's remembered like a broken pact. If they inform on you first, you keep the days and may talk.
- If they refuse, any answer but a clue about them is a bluff.
- Computer suspects pay more when they're close to conviction and think that you hold something, and
  less if you've bluffed or broken your word.

Whenever you can blackmail somebody, the menu has a guide to prices:

    Or whisper a price: blackmail Clem/Elspeth DAYS (1 to 6)
    Likely to pay, at most: Clem 3, Elspeth 2.

Each figure is the highest price that the suspect is likely to pay if you ask now, or 0 if even 1
day is unlikely, as it is when they're safe. It follows who they are, how close they are to
conviction and your own record, and uses only what you can see. It's no promise, and you can still
ask any price. Over 1,000 games at four seats, asking for the highest figure was paid 86% of the
time, and asking for a day more 26%.

## Old seeds
A seed and moves play as they did before there was a guide to prices, or with `--no-blackmail`, as
they did before there was blackmail. Either way there are these five exceptions and no others, and a
game is the same until one of them comes up:
1. A computer suspect who's safe neither pays nor confesses, and the guide shows 0 for them.
2. Whoever is betrayed after a warning, and then makes a pact with the betrayer, isn't caught
   bluffing for that answer.
3. Between nights, `table` shows the night that has just ended.
4. After a night, a suspect is at most 99% sure that you could hit back.
5. After a night, three clues are listed as "your motive, means and opportunity". After a refused
   move, "What do you do?" has a line of its own if it doesn't fit after the reason.

## What's proved, and what's tested
The proofs are about the game's own record of what happens. These are only tested, for every rule
below:
- What's printed, including the story, the menu, the tables, the guide and the ending.
- That the move you type is the one that's handed to the game.
- Whose turn it is, and when a night ends. That includes putting a pact or a demand to the right
  suspect for their yes or no. Only that a betrayed suspect answers next is proved.
- That a game always ends, without a crash.

Proved of every move:
- The game plays the move that it's handed. A refused move changes nothing.
- Whoever is accused may stay silent, and may confess if their case is open. The plea is 9 days,
  plus 1 for each clue on file against them, give or take 2.
- A suspect who hasn't confessed is convicted exactly when all three kinds of clue have been
  surrendered against them. Nobody confesses but by their own move, and a verdict never changes.
- Surrendering a clue takes off exactly the days offered. All that it can add is 4 days for breaking
  the oath, 3 for breaking a pact, and any hush money to repay. Confessing adds exactly the plea.
  Nobody else's days change, unless the move convicts them or moves hush money.
- A clue earns days off at most once a night, and only for its holder. Crumb always takes one that
  adds to an open case, and no clue leaves a hand in any other way.
- Within a night, the days offered for a clue change after every answer.
- Whoever is betrayed is freed from the oath and from any pact with the betrayer, and answers next.
  Within a night, only a betrayal ends an oath or a pact.

Proved of whispers:
- The accused may whisper once before answering, to another suspect, on just these terms:
  - A pact, if neither of them has one.
  - A warning, if that suspect's case is open, and it's their first warning to them tonight.
  - A demand, if the game has blackmail, that suspect's case is open, they aren't partners, and
    it's their first demand of them tonight.
- A pact or a payment takes a yes, and no is always allowed.
- Hush money moves only between a blackmailer and their target, so it always adds up to zero. A yes
  moves exactly the price asked.
- A payment stands until either of the two informs on the other, or the night ends. A blackmailer
  who informs on the payer while it stands repays exactly double, once.
- A bluff is recorded once, after the answer that shows it. Just what counts as one is in NOTES.md,
  and that's proved too. Nobody is caught bluffing for not informing on their partner.

Proved of the computer suspects:
- Each chooses a legal move, in its own character, from its own hand and what the whole table has
  seen. Given the same moves so far, it chooses the same one whatever the others hold or held.
- One whose offer of a pact is accepted, or who is paid, doesn't inform on that partner or payer at
  the same question. That it may do so later is only tested.
- One that would pay a price would pay any lower one at that moment. None pays a blackmailer whom
  the case files show holding no clues. That this count is right, and that they ever pay, is only
  tested.
- None pays or confesses when the game counts them as safe. That this count is right, and that
  silence does see them through, is only tested.

Proved of the hidden hands:
- Nobody is dealt a clue about themselves, or one that's in another hand. That each hand has four
  different clues is only tested.
- The deal, Crumb and each computer decision ask for separate runs of random numbers. That the runs
  differ is only tested, and the generator is trusted to keep one from hinting at another.
- The code that talks to you can't ask for another hand until the night is over. It could still work
  one out, from the seed or by trying out moves, so that you're never shown one is only tested.

Proved of the guide to prices:
- It names exactly the suspects whom you can blackmail at that moment, each with a figure from 0 to
  6, which is 0 if the case files show you holding no clues, or if the game counts that suspect as
  safe. How often the figures come true is only tested.
- Given the same moves and your own hand, it's the same whatever the others hold.
- Showing it, however often, changes nothing in the game.

Proved of a whole game:
- Each night's case files and events are kept for the nights after. A new night starts with
  everybody sworn, no pacts, no hush money and nothing on file.
- The final totals are each suspect's days over all three nights, and a suspect counts as a winner
  exactly when nobody has fewer.
- The code that words a number of days, as in "3 days", is never given a negative one. That the
  ending uses it is only tested.

Also only tested:
- The 7 days for a pie, and the 20 for a conviction.
- The computer suspects' estimates and judgment, and what they make of earlier nights.
- The record of events other than warnings, demands and bluffs.
- That old seeds replay, with the exceptions above.

Checked as the game runs, which would stop if one failed: that the player and the computer suspects
move only in their turn, that nobody pays for a silence that they've already bought, and that a
night is over before the next begins.
